# origins
Tracks where every node came from across a series of tree rewrites, so that a late error can be blamed on the right piece of the original.
