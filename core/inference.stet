// Infers the origins of the nodes that a pass left unmarked, from where they sit among the others.
// README.md has the rules. "Before" is the pass's input and "after" its output.

import ./rows { Rows }
import ./shapes { Shape }
import ./steps { Link }

// What's known so far of an output node.
type Placement {
  link: Link? = none,
  // The input node whose position this one carries into the output. A copy has none, since it says
  // nothing about what happened around its source.
  anchor: Int? = none,
  // The node was added beside or around its sources, and doesn't replace them. So its children
  // don't replace theirs.
  is_extra: Bool = false,
}

// Returns a link for each output node. Those that the pass gave are returned as they are.
pub fn complete(before: Shape, after: Shape, take marked: List<Link?>) -> List<Link> {
  claim result.size == old marked.size
  claim every node, given in old marked {
    if given is some(link) { result[node] == link } else { result[node].how == :inferred }
  }

  var placements = List<Placement>()
  for done, link in take marked {
    invariant placements.size == done
    invariant every node in 0..done { placements[node].link == (old marked)[node] }

    placements.push(Placement { link })
  }

  infer_from_children(before, after, edit placements)
  infer_from_parents(before, after, edit placements)

  var links = List<Link>()
  spec placed = placements
  for done, placement in take placements {
    invariant links.size == done and every node in 0..done { placed[node].link == links[node] }

    links.push(take placement.link else panic("every node was given a link"))
  }

  links
}

// Goes up the output, and places each node that has something kept or merged below it.
fn infer_from_children(before: Shape, after: Shape, edit placements: [Placement]) {
  claim only_adds_guesses(old placements, placements)

  is_missing = missing_nodes(before, placements)
  for node in reverse 0..after.size() {
    children = after.children_of(node)
    match placements[node].link?.how {
      :kept | :merged | :inferred =>
        placements[node].anchor = placements[node].link?.sources.first()
      :copied => {}
      :invented => placements[node].anchor = anchors(placements, children).min()
      none => {
        replaced = if node == 0 and is_missing[0] {
          [0].list()
        } else {
          lost_parents(before, is_missing, placements, children)
        }

        is_extra = replaced.is_empty()
        sources = if is_extra { anchors(placements, children) } else { replaced }
        if sources.min() is some(anchor) {
          placements[node] = Placement { link: inferred(sources), anchor, is_extra }
        }
      }
    }
  }
}

// Returns the parents that these children have lost. A child that the pass marked is better
// evidence than one that was inferred, so those are asked first.
fn lost_parents(
  before: Shape,
  is_missing: [Bool],
  placements: [Placement],
  children: [Int],
) -> List<Int> {
  marked = children.filter(child => placements[child].link?.how != :inferred)
  for evidence in [marked[..], children] {
    parents = anchors(placements, evidence).filter_map(anchor => before.parent_of(anchor))
    lost = parents.filter(parent => is_missing[parent])
    if not lost.is_empty() { return lost }
  }

  []
}

// Goes down the output. A node that's still unplaced comes from the missing node whose place it
// took, or else from its parent's first origin.
fn infer_from_parents(before: Shape, after: Shape, edit placements: [Placement]) {
  claim only_adds_guesses(old placements, placements)

  if placements[0].link is none { placements[0].link = inferred([0]) }
  lost_children = missing_children(before, missing_nodes(before, placements))
  for parent in 0..after.size() {
    children = after.children_of(parent)
    source = placements[parent].link?.sources.first()
    if source is some(old_parent) and not placements[parent].is_extra {
      fill_gaps(before, old_parent, lost_children.row(old_parent), children, edit placements)
    }

    for child in children {
      if placements[child].link is none {
        placements[child] = Placement { link: inherited(source), is_extra: true }
      }
    }
  }
}

// The children that still have the same parent divide the others into gaps, and divide the lost
// children in the same way. This matches each gap with what was lost there.
fn fill_gaps(
  before: Shape,
  old_parent: Int,
  lost: [Int],
  children: [Int],
  edit placements: [Placement],
) {
  claim only_adds_guesses(old placements, placements)

  var gap_start = 0, lost_start = 0
  for at, child in children {
    anchor = placements[child].anchor else continue
    if before.parent_of(anchor) != old_parent { continue }

    // If the children were reordered, the ends can cross, and then nothing was lost between them.
    lost_end = lost.partition_point(node => node < anchor)
    if lost_start < lost_end {
      fill_gap(lost[lost_start..lost_end], children[gap_start..at], edit placements)
    }

    gap_start = at + 1
    lost_start = lost_end
  }

  fill_gap(lost[lost_start..], children[gap_start..], edit placements)
}

// Pairs the lost nodes with all of the gap, or else with its unplaced nodes. If neither has the
// right size it does nothing, since the parent is a safer guess than the wrong sibling.
fn fill_gap(lost: [Int], gap: [Int], edit placements: [Placement]) {
  claim only_adds_guesses(old placements, placements)

  successors = gap.filter(node => gap.size == lost.size or placements[node].link is none)
  if successors.size != lost.size { return }
  for at, node in successors {
    if placements[node].link is none { placements[node].link = inferred([lost[at]]) }
  }
}

fn missing_children(before: Shape, is_missing: [Bool]) -> Rows {
  var rows = Rows.new()
  for node in 0..before.size() {
    rows.push(before.children_of(node).filter(child => is_missing[child]))
  }

  rows
}

// Says which input nodes nothing in the output carries on. Being copied doesn't count.
fn missing_nodes(before: Shape, placements: [Placement]) -> List<Bool> {
  var is_missing = List.filled(before.size(), true)
  for placement in placements {
    if placement.link is some(link) and link.how != :copied {
      for source in link.sources { is_missing[source] = false }
    }
  }

  is_missing
}

fn anchors(placements: [Placement], nodes: [Int]) -> List<Int> {
  nodes.filter_map(node => placements[node].anchor)
}

fn inferred(take sources: List<Int>) -> Link {
  var ordered = sources.sorted()
  ordered.dedup()
  Link { how: :inferred, sources: ordered }
}

// A parent with no source was invented, and so is what's inside it.
fn inherited(source: Int?) -> Link {
  position = source else return Link { how: :inferred, sources: [], is_invented: true }
  inferred([position])
}

// Whether every link that was there is as it was, and every new one says that it's a guess.
spec fn only_adds_guesses(earlier: [Placement], later: [Placement]) -> Bool {
  later.size == earlier.size and every node in 0..later.size {
    if earlier[node].link is none {
      if later[node].link is some(link) { link.how == :inferred }
    } else {
      later[node].link == earlier[node].link
    }
  }
}
