// A list of positions that's cheap to make and to copy. Most nodes have one source, which needs no
// memory of its own, and all the uses of a merge share one list.

pub type Positions = one([Int; 1]) | several(Frozen<List<Int>>)

pub fn Positions.of(take positions: List<Int>) -> Positions {
  claim result.list() == old positions

  if positions is [only] { :one([only]) } else { :several(Frozen.of(positions)) }
}

pub fn Positions.list(self) -> [Int] {
  match self {
    :one(only) => only[..]
    :several(shared) => shared.value[..]
  }
}
