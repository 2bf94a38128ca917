source 1: stuck at one value
[5000, 5000]
not enough random bytes were ready in time
