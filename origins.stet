// Tracks where every node came from across a series of tree rewrites, so that a late error can be
// blamed on the right piece of the original.

pub module

import ./core/trees

pub type Tree<T: Owned> = trees.Tree<T>
