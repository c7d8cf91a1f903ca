// How a step ended for one of its input nodes: the number of the last tree in which anything was
// left of it, and whether its fate in the step is a guess. A history has one for each node of each
// tree, so the two share a number.

pub type Ending { packed: Int }

pub fn Ending.new(last_tree: Int, is_doubtful: Bool) -> Ending {
  claim result.last_tree() == last_tree and result.is_doubtful() == is_doubtful

  Ending { packed: 2 * last_tree + if is_doubtful { 1 } else { 0 } }
}

pub fn Ending.last_tree(self) -> Int { @packed.floor_div(2) }

pub fn Ending.is_doubtful(self) -> Bool { @packed.floor_mod(2) == 1 }

// Returns the ending of a node that went on as another, or of two nodes taken together.
pub fn Ending.extended_by(self, other: Ending) -> Ending {
  Ending.new(max(@last_tree(), other.last_tree()), @is_doubtful() or other.is_doubtful())
}
