// Which of a step's input nodes each output node came from, stored in both directions.
//
// If many nodes have the same sources, each is linked to a *bundle*, and that's linked to the
// sources. Bundles have negative positions, so their rows come before those of the nodes.

import ./endings { Ending }
import ./rows { Rows }
import ./steps { Link }

pub type Sources { backward: Rows, forward: Rows, bundle_count: Size }
  claim @bundle_count <= @backward.size() and @bundle_count <= @forward.size()

  // The links are the same in both directions.
  claim every node: Int, source: Int {
    @backward.has(node + @bundle_count, source) == @forward.has(source + @bundle_count, node)
  }

  claim is_bundled_once(@backward, @bundle_count)

// Takes a row for each bundle, and then one for each output node.
pub fn Sources.new(take backward: Rows, input_size: Size, bundle_count: Size = 0) -> Sources {
  proved require bundle_count <= backward.size() and is_bundled_once(backward, bundle_count)

  forward = backward.inverted(input_size, bundle_count)
  Sources { backward, forward, bundle_count }
}

// Gives a merge a bundle if that saves space.
pub fn Sources.of_links(links: [Link], input_size: Size) -> Sources {
  var repeat_counts = Map<Int, Int>()
  for link in links {
    if link.first_use is some(first) { repeat_counts.increment(first) }
  }

  // A bundle takes a row in each direction, which is as much as one more link.
  first_uses = repeat_counts.keys().filter(first => {
    parts = links[first].sources.list().size
    uses = 1 + repeat_counts[first]
    parts + uses + 1 < parts * uses
  })

  var rows = Rows.new(), bundles = Map<Int, Int>()
  for at, first in first_uses {
    push_sources(edit rows, links[first].sources.list())
    bundles[first] = at - first_uses.size
  }

  for node, link in links {
    if bundles.get(link.first_use else node) is some(bundle) {
      rows.push([bundle])
    } else {
      push_sources(edit rows, link.sources.list())
    }
  }

  Sources.new(rows, input_size, first_uses.size)
}

fn push_sources(edit rows: Rows, sources: [Int]) {
  if sources.any(source => source < 0) { panic("only a bundle has a negative position") }
  rows.push(sources)
}

// Adds an input node, and an output node that comes from it.
pub fn Sources.keep_one_more(edit self) {
  source = @input_size()
  node = @output_size()
  @backward.push([source])
  @forward.push([node])
}

pub fn Sources.input_size(self) -> Size { @forward.size() - @bundle_count }

pub fn Sources.output_size(self) -> Size { @backward.size() - @bundle_count }

// Counts the numbers that are stored.
pub fn Sources.size(self) -> Int {
  @backward.size() + @forward.size() + 2 * @backward.item_count()
}

// Returns an output node's sources.
pub fn Sources.row(self, node: Int) -> [Int] {
  require 0 <= node < @output_size()

  @backward.row((@bundle_of(node) else node) + @bundle_count)
}

fn Sources.bundle_of(self, node: Int) -> Int? {
  first = try @backward.row(node + @bundle_count).first()
  if first < 0 { first } else { none }
}

// Returns the sources of all these output nodes, in ascending order and without repeats.
pub fn Sources.gather(self, nodes: [Int]) -> List<Int> {
  require every node in nodes { 0 <= node < @output_size() }

  var found = List<Int>(), opened = Set<Int>()
  for node in nodes {
    if @bundle_of(node) is some(bundle) and not opened.add(bundle) { continue }
    found.extend(@row(node))
  }

  found.sort()
  found.dedup()
  found
}

// Returns the output nodes that came from any of these, in ascending order and without repeats.
pub fn Sources.successors(self, sources: [Int]) -> List<Int> {
  require every source in sources { 0 <= source < @input_size() }

  var found = List<Int>(), opened = Set<Int>()
  for source in sources {
    for next in @forward.row(source + @bundle_count) {
      if next >= 0 {
        found.push(next)
      } else if opened.add(next) {
        found.extend(@forward.row(next + @bundle_count))
      }
    }
  }

  found.sort()
  found.dedup()
  found
}

// Takes an ending for each input node, and extends it by those of the output nodes that came from
// it.
pub fn Sources.extend_endings(self, edit endings: [Ending], later: [Ending]) {
  require endings.size == @input_size() and later.size == @output_size()

  of_bundles = List.filled_by(@bundle_count, at => combined(@forward.row(at), later))
  for source, edit ending in endings {
    for next in @forward.row(source + @bundle_count) {
      further = if next >= 0 { later[next] } else { of_bundles[next + @bundle_count] else continue }
      ending = ending.extended_by(further)
    }
  }
}

fn combined(nodes: [Int], endings: [Ending]) -> Ending? {
  var all = endings[try nodes.first()]
  for node in nodes { all = all.extended_by(endings[node]) }
  all
}

// Whether there's such an output node, and it came from that input node.
pub spec fn Sources.has(self, node: Int, source: Int) -> Bool {
  opaque

  claim if result { 0 <= node < @output_size() and 0 <= source < @input_size() }

  0 <= node < @output_size() and @row(node).has(source)
}

// How many sources these output nodes have, with their repeats.
pub spec fn Sources.total_size(self, nodes: [Int]) -> Int {
  nodes.sum(node => if 0 <= node < @output_size() { @row(node).size } else { 0 })
}

// Whether only nodes are linked to bundles, and one that is has no other link.
pub spec fn is_bundled_once(backward: Rows, bundle_count: Int) -> Bool {
  every at: Int, item: Int {
    if backward.has(at, item) and item < 0 { at >= bundle_count and backward.row(at).size == 1 }
  }
}
