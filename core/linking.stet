// Turns the marks that a pass left on its output into links to its input.

import ./ids { Id, Problem }
import ./steps { Link }
import ./trees { Mark }

// Returns a link for each node that's marked. The input is the tree with that number and size.
pub fn link(marks: [Mark], input: Int, input_size: Size) -> List<Link?> fails Problem {
  marks.map(mark => match mark {
    :unmarked => none
    :kept(id) => Link { how: :kept, sources: [position_in(input, input_size, id)] }
    :copied(id) => Link { how: :copied, sources: [position_in(input, input_size, id)] }
    :merged(parts) => Link {
      how: :merged,
      sources: parts.sources.map(id => position_in(input, input_size, id)).sorted(),
      is_invented: parts.has_invented_part,
    }
    :invented => Link { how: :invented, sources: [], is_invented: true }
  })
}

fn position_in(tree: Int, size: Size, id: Id) -> Int fails Problem {
  if id.tree != tree or not 0 <= id.position < size { fail :not_in_latest_tree(id) }
  id.position
}
