// Turns the marks that a pass left on its output into links to its input.

import ./id_sets { IdSet }
import ./ids { HistoryName, Id, Problem }
import ./names { Names }
import ./steps { Link }
import ./trees { Mark, Parts }

// The trees that a pass may build on, end to end: its own history's, and then those that it
// includes.
pub type Input {
  pub readonly names: Names,
  pub readonly trees: List<InputTree>,
  pub readonly size: Size,
}
  claim @trees.size == @names.list.size
  claim every at, tree in @trees {
    tree.start + tree.size <= @size
      and every before in 0..at { @trees[before].start + @trees[before].size <= tree.start }
  }

pub data InputTree { number: Int, start: Size, size: Size }

pub fn Input.new(history: HistoryName, number: Int, size: Size) -> Input {
  Input { names: Names.new(history), trees: [InputTree { number, start: 0, size }], size }
}

pub fn Input.add(edit self, history: HistoryName, number: Int, size: Size) {
  proved require not @names.list.has(history)

  @names.push(history)
  @trees.push(InputTree { number, start: @size, size })
  @size += size
}

// Returns a link for each node that's marked.
pub fn read_marks(marks: [Mark], input: Input) -> List<Link?> fails Problem {
  claim fails == any mark in marks {
    any id: Id { mark.names(id) and not input.has(id) }
  }

  claim if succeeds {
    result.size == marks.size and every node, mark in marks {
      if result[node] is some(link) { says_the_same(link, mark, input) } else { mark is :unmarked }
    }
  }

  var links = List<Link?>(), merges = Merges()
  for node, mark in marks {
    links.push(match mark {
      :unmarked => none
      :kept(id) => Link { how: :kept, sources: Frozen.of([input.position_of(id)]) }
      :copied(id) => Link { how: :copied, sources: Frozen.of([input.position_of(id)]) }
      :merged(parts) => merge_link(edit merges, node, parts, input)
      :invented => Link { how: :invented, sources: Frozen.of([]), is_invented: true }
    })
  }

  links
}

// The merges that a pass has used so far, by the digest of their parts' ids.
type Merges = Map<u64, List<Merge>>

data Merge { ids: IdSet, sources: Frozen<List<Int>>, first_use: Int }

// Only a merge's first use goes through its parts.
fn merge_link(edit merges: Merges, node: Int, parts: Parts, input: Input) -> Link fails Problem {
  var link = Link {
    how: if parts.sources.is_empty() { :invented } else { :merged },
    sources: Frozen.of([]),
    is_invented: parts.has_invented_part,
    has_unmarked_part: parts.has_unmarked_part,
  }

  edit alike = merges.get_or_insert(parts.sources.digest, [])
  if edit alike.first_where(merge => merge.ids == parts.sources) is some(merge) {
    // An equal set that was built separately is slow to compare, but its own copies won't be.
    merge.ids = parts.sources
    link.sources = merge.sources
    link.first_use = merge.first_use
  } else {
    link.sources = Frozen.of(input.positions_of(parts.sources.list()))
    alike.push(Merge { ids: parts.sources, sources: link.sources, first_use: node })
  }

  link
}

// A pass can put one node in its output twice without saying so. The first in document order is
// then the one that's kept, and the others are copies.
pub fn mark_repeats_as_copies(edit links: [Link], input_size: Size) {
  claim every node, link in old links {
    links[node].sources == link.sources
      and links[node].is_invented == link.is_invented
      and links[node].has_unmarked_part == link.has_unmarked_part
      and (links[node].how == link.how or (link.how == :kept and links[node].how == :copied))
  }

  var is_kept = List.filled(input_size, false)
  for edit link in links {
    if link.how != :kept { continue }
    if is_kept[link.sources[0]] { link.how = :copied }
    is_kept[link.sources[0]] = true
  }
}

// Returns the nodes' positions in ascending order.
fn Input.positions_of(self, nodes: [Id]) -> List<Int> fails Problem {
  claim fails == any id in nodes { not @has(id) }
  claim if succeeds {
    every position: Int {
      result.has(position) == any id in nodes { @has_at(id, position) }
    }
  }

  var positions = nodes.map(id => @position_of(id))
  positions.sort()
  positions
}

fn Input.position_of(self, id: Id) -> Int fails Problem {
  claim fails == not @has(id)
  claim if succeeds {
    every position: Int { @has_at(id, position) == (position == result) }
  }

  tree = @trees[@names.find(id.history) else fail :other_history(id)]
  if id.tree != tree.number or not 0 <= id.position < tree.size { fail :not_in_latest_tree(id) }
  tree.start + id.position
}

pub spec fn Input.has(self, id: Id) -> Bool {
  any at in 0..@trees.size { @tree_has(at, id) }
}

// Whether a node is in the input, at that position.
pub spec fn Input.has_at(self, id: Id, position: Int) -> Bool {
  any at in 0..@trees.size {
    @tree_has(at, id) and position == @trees[at].start + id.position
  }
}

pub spec fn Input.tree_has(self, at: Int, id: Id) -> Bool {
  0 <= at < @trees.size
    and id.history == @names.list[at]
    and id.tree == @trees[at].number
    and 0 <= id.position < @trees[at].size
}

// Whether a link says just what a mark does.
pub spec fn says_the_same(link: Link, mark: Mark, input: Input) -> Bool {
  mark is not :unmarked
    and link.how != :inferred
    and link.is_invented == mark.invents()
    and link.has_unmarked_part == mark.is_guess()
    and every position: Int {
      link.sources.has(position) == any id: Id { mark.names(id) and input.has_at(id, position) }
    }
}
