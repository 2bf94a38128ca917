retired [1]
nothing was retired: the board has no source 2
discarded 256 bytes
not enough random bytes were ready in time
got 32 bytes
out of service: no noise source is healthy
sent 10000 bytes
out of service: no noise source is healthy
