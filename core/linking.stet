// Turns the marks that a pass left on its output into links to its input.

import ./ids { Id, Problem }
import ./steps { Link }
import ./trees { Mark }

// Returns a link for each mark. The input is the tree with that number and size.
pub fn link(marks: [Mark], input: Int, input_size: Size) -> List<Link> fails Problem {
  marks.map(mark => match mark {
    :kept(id) | :copied(id) => Link {
      sources: [position_in(input, input_size, id)],
      is_invented: false,
    }
    :merged(parts) => Link {
      sources: parts.sources.map(id => position_in(input, input_size, id)).sorted(),
      is_invented: parts.has_invented_part,
    }
    :invented => Link { sources: [], is_invented: true }
    // All that's known of an unmarked node is that it came from somewhere under the root.
    :unmarked => Link { sources: [0], is_invented: false }
  })
}

fn position_in(tree: Int, size: Size, id: Id) -> Int fails Problem {
  if id.tree != tree or not 0 <= id.position < size { fail :not_in_latest_tree(id) }
  id.position
}
