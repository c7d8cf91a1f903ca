// Turns the marks that a pass left on its output into links to its input.

import ./id_sets { IdSet }
import ./ids { HistoryName, Id, Problem }
import ./names { Names }
import ./positions { Positions }
import ./reused_merges { ReusedMerges }
import ./links { Link }
import ./trees { Mark, Parts }

// The trees that a pass may build on, end to end: its own history's, and then those that it
// includes.
pub type Input {
  pub readonly names: Names,
  pub readonly trees: List<InputTree>,
  pub readonly size: Size,
}
  claim @trees.size == @names.list.size
  claim every at, tree in @trees {
    tree.start + tree.size <= @size
      and every before in 0..at { @trees[before].start + @trees[before].size <= tree.start }
  }

pub data InputTree { number: Int, start: Size, size: Size }

pub fn Input.new(history: HistoryName, number: Int, size: Size) -> Input {
  Input { names: Names.new(history), trees: [InputTree { number, start: 0, size }], size }
}

pub fn Input.add(edit self, history: HistoryName, number: Int, size: Size) {
  proved require not @names.list.has(history)

  @names.push(history)
  @trees.push(InputTree { number, start: @size, size })
  @size += size
}

// A link for each output node that's marked, and the merges that several of them use.
pub data Marked { links: List<Link?>, merges: ReusedMerges }

pub fn read_marks(marks: [Mark], input: Input) -> Marked fails Problem {
  claim fails == any mark in marks {
    any id: Id { mark.names(id) and not input.has(id) }
  }

  claim if succeeds {
    result.links.size == marks.size and every node, mark in marks {
      if result.links[node] is some(link) {
        says_the_same(link, mark, input)
      } else {
        mark is :unmarked
      }
    }
  }

  claim if succeeds {
    every node, link in result.links { result.merges.agrees_with(node, link?.sources) }
  }

  var links = List<Link?>(), merges = ReusedMerges.new(), last_uses = Map<u64, Int>()
  links.reserve(marks.size)
  for node, mark in marks {
    invariant every later in node..marks.size { merges.used_by(later) is none }
    invariant links.size == node and every done in 0..node {
      merges.agrees_with(done, links[done]?.sources)
        and (every id: Id {
          if marks[done].names(id) { input.has(id) }
        })
        and if links[done] is some(link) {
          says_the_same(link, marks[done], input)
        } else {
          marks[done] is :unmarked
        }
    }

    links.push(match mark {
      :unmarked => none
      :kept(id) => Link { how: :kept, sources: :one([input.position_of(id)]) }
      :copied(id) => Link { how: :copied, sources: :one([input.position_of(id)]) }
      :merged(parts) => if note_use(edit last_uses, marks, node, parts.sources) is some(earlier) {
        link = links[earlier] else panic("a merge has a link")
        merges.add_use(node, earlier, link.sources)
        merge_link(parts.value, link.sources)
      } else {
        merge_link(parts.value, Positions.of(input.positions_of(parts.sources.list())))
      }
      :invented => Link { how: :invented, sources: Positions.of([]), is_invented: true }
    })
  }

  Marked { links, merges }
}

// Notes that a node is a merge of these ids, and returns the last one before it that was. That one
// is the likeliest to share its memory, which makes it quick to compare.
fn note_use(edit last_uses: Map<u64, Int>, marks: [Mark], node: Int, ids: IdSet) -> Int? {
  claim if result is some(earlier) {
    0 <= earlier < marks.size and marks[earlier] is :merged(parts) and parts.sources == ids
  }

  var key = ids.digest
  loop {
    edit last = last_uses.get_or_insert(key, node)
    if last == node { return none }
    if marks[last] is :merged(parts) and parts.sources == ids { return replace(edit last, node) }

    // Another merge has this digest.
    key +%= 1
  }
}

fn merge_link(parts: Parts, take sources: Positions) -> Link {
  Link {
    how: if parts.sources.is_empty() { :invented } else { :merged },
    sources,
    is_invented: parts.has_invented_part,
    has_unmarked_part: parts.has_unmarked_part,
  }
}

// A pass can put one node in its output twice without saying so. The first in document order is
// then the one that's kept, and the others are copies.
pub fn mark_duplicates_as_copies(edit links: [Link], input_size: Size) {
  claim every node, link in old links {
    links[node].sources == link.sources
      and links[node].is_invented == link.is_invented
      and links[node].has_unmarked_part == link.has_unmarked_part
      and (links[node].how == link.how or (link.how == :kept and links[node].how == :copied))
  }

  var is_kept = List.filled(input_size, false)
  for edit link in links {
    if link.how != :kept { continue }
    source = link.sources.list()[0]
    if is_kept[source] { link.how = :copied }
    is_kept[source] = true
  }
}

// Returns the nodes' positions in ascending order.
fn Input.positions_of(self, nodes: [Id]) -> List<Int> fails Problem {
  claim fails == any id in nodes { not @has(id) }
  claim if succeeds {
    every position: Int {
      result.has(position) == any id in nodes { @has_at(id, position) }
    }
  }

  var found = nodes.map(id => @position_of(id))
  found.sort()
  found
}

fn Input.position_of(self, id: Id) -> Int fails Problem {
  claim fails == not @has(id)
  claim if succeeds {
    every position: Int { @has_at(id, position) == (position == result) }
  }

  tree = @trees[@names.find(id.history) else fail :other_history(id)]
  if id.tree != tree.number or not 0 <= id.position < tree.size { fail :not_in_latest_tree(id) }
  tree.start + id.position
}

pub spec fn Input.has(self, id: Id) -> Bool {
  any at in 0..@trees.size { @tree_has(at, id) }
}

// Whether a node is in the input, at that position.
pub spec fn Input.has_at(self, id: Id, position: Int) -> Bool {
  any at in 0..@trees.size {
    @tree_has(at, id) and position == @trees[at].start + id.position
  }
}

pub spec fn Input.tree_has(self, at: Int, id: Id) -> Bool {
  0 <= at < @trees.size
    and id.history == @names.list[at]
    and id.tree == @trees[at].number
    and 0 <= id.position < @trees[at].size
}

// Whether a link says just what a mark does.
pub spec fn says_the_same(link: Link, mark: Mark, input: Input) -> Bool {
  mark is not :unmarked
    and link.how != :inferred
    and link.is_invented == mark.invents()
    and link.has_unmarked_part == mark.is_guess()
    and every position: Int {
      link.sources.list().has(position)
        == any id: Id { mark.names(id) and input.has_at(id, position) }
    }
}
