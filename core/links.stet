// Where each output node of one pass came from, before that's packed into a step.

import ./positions { Positions }

// How a node was made. It's `inferred` if the pass left it, or a part of it, unmarked. Across
// squashed passes, it's whichever of these comes last in the list, of all that happened to the node
// on its way.
pub type How = kept | copied | invented | merged | inferred

// Where one output node of a pass came from. The sources are in ascending order.
pub data Link {
  how: How,
  sources: Positions,
  // If the node is a merge that's been used before, this is the output node that first used it. The
  // two share one list of sources.
  first_use: Int? = none,
  is_invented: Bool = false,
  has_unmarked_part: Bool = false,
}

// A merge with an unmarked part is reported as a guess. Its own `how` stays as it was marked, since
// inference places its neighbors by that.
pub fn Link.reported_how(self) -> How {
  if @has_unmarked_part { :inferred } else { @how }
}

// Whether each link that repeats a merge has the sources of its first use.
pub spec fn repeats_share_sources(links: [Link]) -> Bool {
  every link in links {
    if link.first_use is some(first) {
      0 <= first < links.size and links[first].sources == link.sources
    }
  }
}
