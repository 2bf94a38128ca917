// A driver for a board of noise sources, which tests their bits and shares out the good ones.

pub module
