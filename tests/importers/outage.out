4096 available
reader 2: 32 bytes
reader 1: timed_out
4064 available
