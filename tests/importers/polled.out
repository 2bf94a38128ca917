7 polls: 0 bytes, [healthy, healthy]
the eighth: 846 bytes
