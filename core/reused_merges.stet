// The merges that one pass uses more than once. Going through a merge's parts for each use would
// take their product in time or space, so whatever reads the parts does it once, from this list.

import ./positions { Positions }

// The uses are output nodes, in document order.
pub data ReusedMerge { parts: Positions, uses: List<Int> }

// `by_node` ends at the last use, so it's empty in a pass that reuses nothing.
pub type ReusedMerges { pub readonly list: List<ReusedMerge> = [], by_node: List<Int?> = [] }

pub fn ReusedMerges.new() -> ReusedMerges {
  claim every node: Int { result.used_by(node) is none }

  ReusedMerges {}
}

// Returns the position in `list` of the merge that an output node is a use of.
pub fn ReusedMerges.used_by(self, node: Int) -> Int? { try @by_node.get(node) }

// Notes that an output node is a use of the same merge as an earlier one, which has these parts.
pub fn ReusedMerges.add_use(edit self, node: Int, earlier: Int, parts: Positions) {
  require 0 <= earlier < node

  @by_node.grow_to(node + 1, none)
  if @by_node[earlier] is none {
    @by_node[earlier] = @list.size
    @list.push(ReusedMerge { parts, uses: [earlier] })
  }

  at = @by_node[earlier] else panic("the merge is in the list")
  @by_node[node] = at
  @list[at].uses.push(node)
}

// Whether an output node has its merge's parts as its sources, if it's a use of one. The sources
// are none while they have yet to be inferred.
pub spec fn ReusedMerges.agrees_with(self, node: Int, sources: Positions?) -> Bool {
  if @used_by(node) is some(at) { 0 <= at < @list.size and sources == @list[at].parts }
}
