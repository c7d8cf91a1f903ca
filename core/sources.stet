// Which of a step's input nodes each output node came from, stored in both directions.
//
// If many nodes have the same sources, each is linked to a *bundle*, and that's linked to the
// sources. Bundles have negative positions, so their rows come before those of the nodes.

import ./endings { Ending }
import ./reused_merges { ReusedMerge }
import ./rows { Rows }
import ./links { Links }

pub type Sources { backward: Rows, forward: Rows, bundle_count: Size }
  claim @bundle_count <= @backward.size() and @bundle_count <= @forward.size()

  // The links are the same in both directions.
  claim every node: Int, source: Int {
    @backward.has(node + @bundle_count, source) == @forward.has(source + @bundle_count, node)
  }

  claim is_bundled_once(@backward, @bundle_count)

// Takes a row for each output node.
pub fn Sources.new(take rows: Rows, input_size: Size) -> Sources {
  proved require every node: Int, source: Int {
    if rows.has(node, source) { source >= 0 }
  }

  claim result.input_size() == input_size and result.output_size() == (old rows).size()
  claim result.size() == (old rows).size() + input_size + 2 * (old rows).item_count()
  claim every node: Int, source: Int { result.has(node, source) == (old rows).has(node, source) }
  claim every node in 0..result.output_size() { result.row(node) == (old rows).row(node) }

  Sources.with_bundles(rows, input_size, 0)
}

// Takes a row for each bundle, and then one for each output node.
fn Sources.with_bundles(take backward: Rows, input_size: Size, bundle_count: Size) -> Sources {
  proved require bundle_count <= backward.size() and is_bundled_once(backward, bundle_count)

  claim result.input_size() == input_size
    and result.output_size() == (old backward).size() - bundle_count
  claim result.bundle_count == bundle_count and identical(result.backward, old backward)

  forward = backward.inverted(input_size, bundle_count)
  Sources { backward, forward, bundle_count }
}

// Gives a reused merge a bundle if that saves space.
pub fn Sources.of_links(links: Links, input_size: Size) -> Sources {
  claim result.input_size() == input_size and result.output_size() == links.list.size
  claim every node, link in links.list { result.row(node) == link.sources.list() }

  merges = links.merges.list
  count = merges.count(is_worth_bundling)
  var rows = Rows.new(), bundles = List<Int?>()
  for merge in merges {
    if is_worth_bundling(merge) {
      bundles.push(rows.size() - count)
      push_sources(edit rows, merge.parts.list())
    } else {
      bundles.push(none)
    }
  }

  for node, link in links.list {
    if links.merges.used_by(node) is some(at) and bundles[at] is some(bundle) {
      rows.push([bundle])
    } else {
      push_sources(edit rows, link.sources.list())
    }
  }

  Sources.with_bundles(rows, input_size, count)
}

// A bundle takes a row in each direction, which is as much as one more link.
fn is_worth_bundling(merge: ReusedMerge) -> Bool {
  parts = merge.parts.list().size
  parts + merge.uses.size + 1 < parts * merge.uses.size
}

fn push_sources(edit rows: Rows, sources: [Int]) {
  if sources.any(source => source < 0) { panic("only a bundle has a negative position") }
  rows.push(sources)
}

// Adds an input node, and an output node that comes from it.
pub fn Sources.keep_one_more(edit self) {
  spec before = old self
  claim @input_size() == before.input_size() + 1 and @output_size() == before.output_size() + 1
  claim every node in 0..before.output_size() { @row(node) == before.row(node) }
  claim @row(before.output_size()) == [before.input_size()]
  claim every node: Int, source: Int {
    @has(node, source)
      == (before.has(node, source)
        or (node == before.output_size() and source == before.input_size()))
  }

  source = @input_size()
  node = @output_size()
  @backward.push([source])
  @forward.push([node])
}

pub fn Sources.input_size(self) -> Size { @forward.size() - @bundle_count }

pub fn Sources.output_size(self) -> Size { @backward.size() - @bundle_count }

// Counts the numbers that are stored.
pub fn Sources.size(self) -> Int {
  @backward.size() + @forward.size() + 2 * @backward.item_count()
}

// Returns an output node's sources.
pub fn Sources.row(self, node: Int) -> [Int] {
  require 0 <= node < @output_size()

  @backward.row((@bundle_of(node) else node) + @bundle_count)
}

fn Sources.bundle_of(self, node: Int) -> Int? {
  first = try @backward.row(node + @bundle_count).first()
  if first < 0 { first } else { none }
}

// Returns the sources of all these output nodes, in ascending order and without repeats.
pub fn Sources.gather(self, nodes: [Int]) -> List<Int> {
  require every node in nodes { 0 <= node < @output_size() }

  claim every source: Int {
    result.has(source) == any node in nodes { @has(node, source) }
  }

  claim every node in nodes { @row(node).is_empty() or result.size > 0 }
  claim result.size <= @total_size(nodes)

  var found = List<Int>(), opened = Set<Int>()
  for done, node in nodes {
    invariant found.size <= @total_size(nodes[..done])
    invariant every source: Int {
      found.has(source) == any earlier in nodes[..done] { @has(earlier, source) }
    }

    invariant every bundle in opened {
      0 <= bundle + @bundle_count < @bundle_count
        and every source in @backward.row(bundle + @bundle_count) { found.has(source) }
    }

    if @bundle_of(node) is some(bundle) and not opened.add(bundle) { continue }
    found.extend(@row(node))
  }

  prove every node in nodes { @row(node).is_empty() or @has(node, @row(node)[0]) }
  found.sort()
  found.dedup()
  found
}

// Returns the output nodes that came from any of these, in ascending order and without repeats.
pub fn Sources.successors(self, sources: [Int]) -> List<Int> {
  require every source in sources { 0 <= source < @input_size() }

  claim every node: Int {
    result.has(node) == any source in sources { @has(node, source) }
  }

  var found = List<Int>(), opened = Set<Int>()
  for done, source in sources {
    invariant every node: Int {
      found.has(node) == any earlier in sources[..done] { @has(node, earlier) }
    }

    row = @forward.row(source + @bundle_count)
    proof forward_row_leads_on(self, source)
    for count, next in row {
      invariant @has_opened(found, opened)
      invariant every node: Int {
        found.has(node)
          == ((any earlier in sources[..done] { @has(node, earlier) })
            or any other in row[..count] { @leads_on(other, node) })
      }

      if next >= 0 {
        found.push(next)
      } else if opened.add(next) {
        found.extend(@forward.row(next + @bundle_count))
      }
    }
  }

  found.sort()
  found.dedup()
  found
}

// Takes an ending for each input node, and extends it by those of the output nodes that came from
// it.
pub fn Sources.extend_endings(self, edit endings: [Ending], later: [Ending]) {
  require endings.size == @input_size() and later.size == @output_size()

  claim endings.size == old endings.size
  claim every source in 0..endings.size {
    @extends(source, (old endings)[source], endings[source], later)
  }

  of_bundles = List.filled_by(@bundle_count, at => combined(@forward.row(at), later))
  for source in 0..endings.size {
    invariant every done in 0..source { @extends(done, (old endings)[done], endings[done], later) }

    var ending = endings[source]
    row = @forward.row(source + @bundle_count)
    proof forward_row_leads_on(self, source)
    for count, next in row {
      invariant every tree: Int {
        (tree <= ending.last_tree())
          == (tree <= endings[source].last_tree() or any other in row[..count] {
            any node in 0..later.size { @leads_on(other, node) and tree <= later[node].last_tree() }
          })
      }

      invariant ending.is_doubtful()
        == (endings[source].is_doubtful() or any other in row[..count] {
          any node in 0..later.size { @leads_on(other, node) and later[node].is_doubtful() }
        })

      further = if next >= 0 { later[next] } else { of_bundles[next + @bundle_count] else continue }
      ending = ending.extended_by(further)
    }

    endings[source] = ending
  }
}

fn combined(nodes: [Int], endings: [Ending]) -> Ending? {
  claim (result is none) == nodes.is_empty()
  claim if result is some(all) {
    (every node in nodes { 0 <= node < endings.size })
      and all.is_doubtful() == (any node in nodes { endings[node].is_doubtful() })
      and every tree: Int {
        (tree <= all.last_tree()) == any node in nodes { tree <= endings[node].last_tree() }
      }
  }

  var all = endings[try nodes.first()]
  for node in nodes { all = all.extended_by(endings[node]) }
  all
}

// Whether there's such an output node, and it came from that input node.
pub spec fn Sources.has(self, node: Int, source: Int) -> Bool {
  opaque

  claim if result { 0 <= node < @output_size() and 0 <= source < @input_size() }

  0 <= node < @output_size() and @row(node).has(source)
}

// How many sources these output nodes have, with their repeats.
pub spec fn Sources.total_size(self, nodes: [Int]) -> Int {
  nodes.sum(node => if 0 <= node < @output_size() { @row(node).size } else { 0 })
}

// Whether only nodes are linked to bundles, and one that is has no other link.
pub spec fn is_bundled_once(backward: Rows, bundle_count: Int) -> Bool {
  every at: Int, item: Int {
    if backward.has(at, item) and item < 0 { at >= bundle_count and backward.row(at).size == 1 }
  }
}

// Whether an output node's row has these sources, or its bundle's does.
spec fn has_row(backward: Rows, bundle_count: Int, node: Int, sources: [Int]) -> Bool {
  if not 0 <= bundle_count <= node + bundle_count < backward.size() { return false }
  row = backward.row(node + bundle_count)
  if row.size > 0 and row[0] < 0 {
    row[0] + bundle_count >= 0 and backward.row(row[0] + bundle_count) == sources
  } else {
    row == sources
  }
}

// Whether an item of a forward row is this output node, or its bundle.
spec fn Sources.leads_on(self, next: Int, node: Int) -> Bool {
  if next >= 0 { next == node } else { @forward.has(next + @bundle_count, node) }
}

spec fn Sources.has_opened(self, found: [Int], opened: Set<Int>) -> Bool {
  every bundle in opened {
    every node: Int {
      if @leads_on(bundle, node) { found.has(node) }
    }
  }
}

// Whether an input node's ending is the one that it had, taken together with its successors'.
pub spec fn Sources.extends(
  self,
  source: Int,
  before: Ending,
  after: Ending,
  later: [Ending],
) -> Bool {
  after.is_doubtful()
      == (before.is_doubtful()
        or any node in 0..later.size { @has(node, source) and later[node].is_doubtful() })
    and every tree: Int {
      (tree <= after.last_tree())
        == (tree <= before.last_tree()
          or any node in 0..later.size { @has(node, source) and tree <= later[node].last_tree() })
    }
}

proof fn forward_row_leads_on(sources: Sources, source: Int) {
  require 0 <= source < sources.input_size()

  claim every node: Int {
    sources.has(node, source) == any next in sources.forward.row(source + sources.bundle_count) {
      sources.leads_on(next, node)
    }
  }
}
