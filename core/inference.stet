// Infers the origins of the nodes that a pass left unmarked, from where they sit among the others.
// README.md has the rules. "Before" is the pass's input, which is the old tree and then any that it
// includes, and "after" is its output.

import ./positions { Positions }
import ./reused_merges { ReusedMerges }
import ./rows { Rows }
import ./shapes { Shape }
import ./links { Link }

// What's known so far of an output node.
type Placement {
  link: Link? = none,
  // The input node whose position this one carries into the output. A copy has none, since it says
  // nothing about what happened around its source.
  anchor: Int? = none,
  // The node was added beside or around its sources, and doesn't replace them. So its children
  // don't replace theirs.
  is_extra: Bool = false,
}

// Returns a link for each output node. Those that the pass gave are returned as they are.
pub fn complete(
  before: Shape,
  after: Shape,
  take marked: List<Link?>,
  merges: ReusedMerges,
) -> List<Link> {
  claim result.size == old marked.size
  claim every node, given in old marked {
    if given is some(link) { result[node] == link } else { result[node].how == :inferred }
  }

  var placements = List<Placement>()
  placements.reserve(marked.size)
  for done, link in take marked {
    invariant every node in 0..done { placements[node].link == (old marked)[node] }

    placements.push(Placement { link })
  }

  infer_from_children(before, after, merges, edit placements)
  infer_from_parents(before, after, merges, edit placements)

  var links = List<Link>()
  links.reserve(placements.size)
  spec placed = placements
  for done, placement in take placements {
    invariant links.size == done and every node in 0..done { placed[node].link == links[node] }

    links.push(take placement.link else panic("every node was given a link"))
  }

  links
}

// Goes up the output, and places each node that has something kept or merged below it.
fn infer_from_children(
  before: Shape,
  after: Shape,
  merges: ReusedMerges,
  edit placements: [Placement],
) {
  claim only_adds_guesses(old placements, placements)

  is_missing = missing_nodes(before, merges, placements)
  for node in reverse 0..after.size() {
    children = after.children_of(node)
    match placements[node].link?.how {
      :kept | :merged | :inferred =>
        placements[node].anchor = placements[node].link?.sources.list().first()
      :copied => {}
      :invented => placements[node].anchor = anchors(placements, children).min()
      none => {
        replaced = if node == 0 and is_missing[0] {
          [0].list()
        } else {
          lost_parents(before, is_missing, placements, children)
        }

        is_extra = replaced.is_empty()
        sources = if is_extra { anchors(placements, children) } else { replaced }
        if sources.min() is some(anchor) {
          placements[node] = Placement { link: inferred(sources), anchor, is_extra }
        }
      }
    }
  }
}

// Returns the parents that these children have lost. A child that the pass marked is better
// evidence than one that was inferred, so those are asked first.
fn lost_parents(
  before: Shape,
  is_missing: [Bool],
  placements: [Placement],
  children: [Int],
) -> List<Int> {
  marked = children.filter(child => placements[child].link?.how != :inferred)
  for evidence in [marked[..], children] {
    parents = anchors(placements, evidence).filter_map(anchor => before.parent_of(anchor))
    lost = parents.filter(parent => is_missing[parent])
    if not lost.is_empty() { return lost }
  }

  []
}

// Goes down the output. A node that's still unplaced comes from the missing node whose place it
// took, or else from its parent's first origin.
fn infer_from_parents(
  before: Shape,
  after: Shape,
  merges: ReusedMerges,
  edit placements: [Placement],
) {
  claim only_adds_guesses(old placements, placements)

  if placements[0].link is none { placements[0].link = inferred([0]) }
  lost_children = missing_children(before, missing_nodes(before, merges, placements))

  // A merge's uses are marked, so they needn't wait for their parents, and can be taken together.
  for merge in merges.list {
    parents = merge.uses.filter(node => has_unplaced_child(after, placements, node))
    if not parents.is_empty() {
      place_children(before, after, lost_children, parents, edit placements)
    }
  }

  for node in 0..after.size() {
    if has_unplaced_child(after, placements, node) {
      place_children(before, after, lost_children, [node], edit placements)
    }
  }
}

fn has_unplaced_child(after: Shape, placements: [Placement], node: Int) -> Bool {
  after.children_of(node).any(child => placements[child].link is none)
}

// Places the children of output nodes that all have the same sources.
fn place_children(
  before: Shape,
  after: Shape,
  lost_children: Rows,
  parents: [Int],
  edit placements: [Placement],
) {
  claim only_adds_guesses(old placements, placements)

  first = placements[parents[0]]
  sources = copy (first.link?.sources else panic("a parent is placed before its children"))
  if not first.is_extra {
    child_count = parents.sum(parent => after.children_of(parent).size)
    lost = lost_under(sources.list(), lost_children, child_count)
    for parent in parents {
      children = after.children_of(parent)
      fill_gaps(before, lost_children, lost, sources.list(), children, edit placements)
    }
  }

  for parent in parents {
    for child in after.children_of(parent) {
      if placements[child].link is none {
        placements[child] = Placement { link: inherited(sources.list().first()), is_extra: true }
      }
    }
  }
}

// The lost children of some old parents. Gathering a long row of them would be quadratic if many
// nodes shared that origin, and searching every short row for each gap would be if many nodes were
// joined. So only the short ones are gathered.
data Lost { gathered: List<Int>, other_parents: List<Int> }

// A row is short if it has no more than the new children that it's to be matched with.
fn lost_under(old_parents: [Int], lost_children: Rows, child_count: Int) -> Lost {
  Lost {
    gathered: lost_children.gather(
      old_parents.filter(at => lost_children.row(at).size <= child_count)
    ),
    other_parents: old_parents.filter(at => lost_children.row(at).size > child_count),
  }
}

// The children that were already under one of their parent's origins divide the others into gaps,
// and divide those origins' lost children in the same way. This matches each gap with what was lost
// there.
fn fill_gaps(
  before: Shape,
  lost_children: Rows,
  lost: Lost,
  old_parents: [Int],
  children: [Int],
  edit placements: [Placement],
) {
  claim only_adds_guesses(old placements, placements)

  var rows = lost.other_parents.map(at => lost_children.row(at))
  rows.push(lost.gathered[..])

  var gap_start = 0, left = -1
  for at, child in children {
    right = placements[child].anchor else continue
    old_parent = before.parent_of(right) else continue
    if not has_sorted(old_parents, old_parent) { continue }
    fill_gap(rows.map(row => between(row, left, right)), children[gap_start..at], edit placements)
    gap_start = at + 1
    left = right
  }

  fill_gap(
    rows.map(row => between(row, left, before.size())),
    children[gap_start..],
    edit placements,
  )
}

// Pairs the lost nodes with all of the gap, or else with its unplaced nodes. If neither has the
// right size it does nothing, since the parent is a safer guess than the wrong sibling.
fn fill_gap(lost_rows: [[Int]], gap: [Int], edit placements: [Placement]) {
  claim only_adds_guesses(old placements, placements)

  lost_count = lost_rows.sum(row => row.size)
  successors = gap.filter(node => gap.size == lost_count or placements[node].link is none)
  if successors.size != lost_count { return }
  lost = lost_rows.flat_map(row => row).sorted()
  for at, node in successors {
    if placements[node].link is none { placements[node].link = inferred([lost[at]]) }
  }
}

// Returns the part of an ascending list that's between two nodes. If the children were reordered,
// those can cross, and then nothing is between them.
fn between(nodes: [Int], left: Int, right: Int) -> [Int] {
  later = nodes[nodes.partition_point(node => node <= left)..]
  later[..later.partition_point(node => node < right)]
}

fn has_sorted(nodes: [Int], wanted: Int) -> Bool {
  nodes.get(nodes.partition_point(node => node < wanted)) == wanted
}

fn missing_children(before: Shape, is_missing: [Bool]) -> Rows {
  var rows = Rows.new()
  for node in 0..before.size() {
    rows.push(before.children_of(node).filter(child => is_missing[child]))
  }

  rows
}

// Says which input nodes nothing in the output carries on. Being copied doesn't count.
fn missing_nodes(before: Shape, merges: ReusedMerges, placements: [Placement]) -> List<Bool> {
  var is_missing = List.filled(before.size(), true)
  for merge in merges.list {
    for part in merge.parts.list() { is_missing[part] = false }
  }

  for node, placement in placements {
    // A reused merge's parts were gone through above, once for all its uses.
    if merges.used_by(node) is not none { continue }
    if placement.link is some(link) and link.how != :copied {
      for source in link.sources.list() { is_missing[source] = false }
    }
  }

  is_missing
}

fn anchors(placements: [Placement], nodes: [Int]) -> List<Int> {
  nodes.filter_map(node => placements[node].anchor)
}

fn inferred(take sources: List<Int>) -> Link {
  var ordered = sources.sorted()
  ordered.dedup()
  Link { how: :inferred, sources: Positions.of(ordered) }
}

// A parent with no source was invented, and so is what's inside it.
fn inherited(source: Int?) -> Link {
  position = source
    else return Link { how: :inferred, sources: Positions.of([]), is_invented: true }
  inferred([position])
}

// Whether every link that was there is as it was, and every new one says that it's a guess.
spec fn only_adds_guesses(earlier: [Placement], later: [Placement]) -> Bool {
  later.size == earlier.size and every node in 0..later.size {
    if earlier[node].link is none {
      if later[node].link is some(link) { link.how == :inferred }
    } else {
      later[node].link == earlier[node].link
    }
  }
}
