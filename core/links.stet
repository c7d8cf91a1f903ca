// Where each output node of one pass came from, before that's packed into a step.

import ./positions { Positions }
import ./reused_merges { ReusedMerges }

// How a node was made. It's `inferred` if the pass left it, or a part of it, unmarked. Across
// squashed passes, it's whichever of these comes last in the list, of all that happened to the node
// on its way.
pub type How = kept | copied | invented | merged | inferred

// Where one output node of a pass came from. The sources are in ascending order.
pub data Link {
  how: How,
  sources: Positions,
  is_invented: Bool = false,
  has_unmarked_part: Bool = false,
}

// A merge with an unmarked part is reported as a guess. Its own `how` stays as it was marked, since
// inference places its neighbors by that.
pub fn Link.reported_how(self) -> How {
  if @has_unmarked_part { :inferred } else { @how }
}

// A link for each output node, and which of them are uses of the same merge.
pub type Links { pub readonly list: List<Link>, pub readonly merges: ReusedMerges }
  claim every node, link in @list { @merges.agrees_with(node, link.sources) }

pub fn Links.new(take list: List<Link>, take merges: ReusedMerges = ReusedMerges.new()) -> Links {
  proved require every node, link in list { merges.agrees_with(node, link.sources) }

  Links { list, merges }
}
