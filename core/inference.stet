// Infers the origins of the nodes that a pass left unmarked, from where they sit among the others.
// README.md has the rules. "Before" is the pass's input and "after" its output.

import ./shapes { Shape }
import ./steps { Link }

// What's known so far of an output node.
type Placement {
  link: Link? = none,
  // The input node whose position this one carries into the output. A copy has none, since it says
  // nothing about what happened around its source.
  anchor: Int? = none,
}

// Returns a link for each output node. Those that the pass gave are returned as they are.
pub fn complete(before: Shape, after: Shape, take marked: List<Link?>) -> List<Link> {
  var placements = List<Placement>()
  for link in take marked { placements.push(Placement { link }) }
  infer_from_children(before, after, edit placements)
  infer_from_parents(after, edit placements)

  var links = List<Link>()
  for placement in take placements {
    links.push(take placement.link else panic("every node was given a link"))
  }

  links
}

// Goes up the output, and places each node that has something kept or merged below it.
fn infer_from_children(before: Shape, after: Shape, edit placements: [Placement]) {
  is_missing = missing_nodes(before, placements)
  for node in reverse 0..after.size() {
    children = after.children_of(node)
    match placements[node].link?.how {
      :kept | :merged | :inferred =>
        placements[node].anchor = placements[node].link?.sources.first()
      :copied => {}
      :invented => placements[node].anchor = anchors(placements, children).min()
      none => {
        sources = if node == 0 and is_missing[0] {
          [0].list()
        } else {
          sources_around(before, is_missing, placements, children)
        }

        if sources.min() is some(anchor) {
          placements[node] = Placement { link: inferred(sources), anchor }
        }
      }
    }
  }
}

// Returns the parents that these children have lost, or if they've lost none, the children's own
// anchors. A child that the pass marked is better evidence than one that was inferred.
fn sources_around(
  before: Shape,
  is_missing: [Bool],
  placements: [Placement],
  children: [Int],
) -> List<Int> {
  marked = children.filter(child => placements[child].link?.how != :inferred)
  for evidence in [marked[..], children] {
    lost = anchors(placements, evidence)
      .filter_map(anchor => before.parent_of(anchor))
      .filter(parent => is_missing[parent])
    if not lost.is_empty() { return lost }
  }

  anchors(placements, children)
}

// Goes down the output, and gives each node that's still unplaced its parent's first origin.
fn infer_from_parents(after: Shape, edit placements: [Placement]) {
  if placements[0].link is none { placements[0].link = inferred([0]) }
  for parent in 0..after.size() {
    source = placements[parent].link?.sources.first()
    for child in after.children_of(parent) {
      if placements[child].link is none { placements[child].link = inherited(source) }
    }
  }
}

// Says which input nodes nothing in the output carries on. Being copied doesn't count.
fn missing_nodes(before: Shape, placements: [Placement]) -> List<Bool> {
  var is_missing = List.filled(before.size(), true)
  for placement in placements {
    if placement.link is some(link) and link.how != :copied {
      for source in link.sources { is_missing[source] = false }
    }
  }

  is_missing
}

fn anchors(placements: [Placement], nodes: [Int]) -> List<Int> {
  nodes.filter_map(node => placements[node].anchor)
}

fn inferred(take sources: List<Int>) -> Link {
  var ordered = sources.sorted()
  ordered.dedup()
  Link { how: :inferred, sources: ordered }
}

// A parent with no source was invented, and so is what's inside it.
fn inherited(source: Int?) -> Link {
  position = source else return Link { how: :inferred, sources: [], is_invented: true }
  inferred([position])
}
