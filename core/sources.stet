// Which of a step's input nodes each output node came from, stored in both directions. A merge
// that many nodes use is a bundle in each: of its parts going backward, and of its uses going
// forward.

import ./bundled_rows { BundledRows, Item }
import ./endings { Ending }
import ./links { Links }
import ./reused_merges { ReusedMerge }
import ./rows { Rows }

pub type Sources { backward: BundledRows, forward: BundledRows }
  claim @backward.is_unmixed()

  // The links are the same in both directions.
  claim every node: Int, source: Int { @backward.has(node, source) == @forward.has(source, node) }

// Takes a row for each output node.
pub fn Sources.new(take rows: Rows, input_size: Size) -> Sources {
  proved require every node: Int, source: Int {
    if rows.has(node, source) { source >= 0 }
  }

  claim result.input_size() == input_size and result.output_size() == (old rows).size()
  claim result.size() == (old rows).size() + input_size + 2 * (old rows).item_count()
  claim every node: Int, source: Int { result.has(node, source) == (old rows).has(node, source) }
  claim every node in 0..result.output_size() { result.row(node) == (old rows).row(node) }

  Sources.both_ways(BundledRows.new(rows), input_size)
}

fn Sources.both_ways(take backward: BundledRows, input_size: Size) -> Sources {
  proved require backward.is_unmixed()

  claim result.input_size() == input_size and identical(result.backward, old backward)
  claim result.forward.bundles.size() == result.backward.bundles.size()

  forward = backward.inverted(input_size)
  Sources { backward, forward }
}

// Gives a reused merge a bundle if that saves space.
pub fn Sources.of_links(links: Links, input_size: Size) -> Sources {
  claim result.input_size() == input_size and result.output_size() == links.list.size
  claim every node, link in links.list { result.row(node) == link.sources.list() }

  var bundles = Rows.new(), bundle_of = List<Size?>()
  for done, merge in links.merges.list {
    invariant bundle_of.size == done and every at in 0..done {
      if bundle_of[at] is some(bundle) {
        bundle < bundles.size() and bundles.row(bundle) == links.merges.list[at].parts.list()
      }
    }

    if is_worth_bundling(merge) {
      bundle_of.push(bundles.size())
      bundles.push(merge.parts.list())
    } else {
      bundle_of.push(none)
    }
  }

  var backward = BundledRows.with_bundles(bundles)
  for node, link in links.list {
    invariant backward.size() == node and backward.is_unmixed()
    invariant every done in 0..node { backward.row(done) == links.list[done].sources.list() }

    if links.merges.used_by(node) is some(at) and bundle_of[at] is some(bundle) {
      backward.push_bundle(bundle)
    } else {
      backward.push(link.sources.list())
    }
  }

  Sources.both_ways(backward, input_size)
}

// A bundle takes a row in each direction, which is as much as one more link.
fn is_worth_bundling(merge: ReusedMerge) -> Bool {
  parts = merge.parts.list().size
  parts + merge.uses.size + 1 < parts * merge.uses.size
}

// Adds an input node, and an output node that comes from it.
pub fn Sources.keep_one_more(edit self) {
  spec before = old self
  claim @input_size() == before.input_size() + 1 and @output_size() == before.output_size() + 1
  claim every node in 0..before.output_size() { @row(node) == before.row(node) }
  claim @row(before.output_size()) == [before.input_size()]
  claim every node: Int, source: Int {
    @has(node, source)
      == (before.has(node, source)
        or (node == before.output_size() and source == before.input_size()))
  }

  source = @input_size()
  node = @output_size()
  @backward.push([source])
  @forward.push([node])
}

pub fn Sources.input_size(self) -> Size { @forward.size() }

pub fn Sources.output_size(self) -> Size { @backward.size() }

// Counts the numbers that are stored. The two directions have as many items as each other.
pub fn Sources.size(self) -> Int {
  @backward.size()
    + @backward.bundles.size()
    + @forward.size()
    + @forward.bundles.size()
    + 2 * @backward.item_count()
}

// Returns an output node's sources.
pub fn Sources.row(self, node: Int) -> [Int] {
  require 0 <= node < @output_size()

  @backward.row(node)
}

// Returns the sources of all these output nodes, in ascending order and without repeats.
pub fn Sources.gather(self, nodes: [Int]) -> List<Int> {
  require every node in nodes { 0 <= node < @output_size() }

  claim every source: Int {
    result.has(source) == any node in nodes { @has(node, source) }
  }

  claim every node in nodes { @row(node).is_empty() or result.size > 0 }
  claim result.size <= @total_size(nodes)

  prove every node in nodes { @row(node).is_empty() or @has(node, @row(node)[0]) }
  @backward.gather(nodes)
}

// Returns the output nodes that came from any of these, in ascending order and without repeats.
pub fn Sources.successors(self, sources: [Int]) -> List<Int> {
  require every source in sources { 0 <= source < @input_size() }

  claim every node: Int {
    result.has(node) == any source in sources { @has(node, source) }
  }

  @forward.gather(sources)
}

// Takes an ending for each input node, and extends it by those of the output nodes that came from
// it.
pub fn Sources.extend_endings(self, edit endings: [Ending], later: [Ending]) {
  require endings.size == @input_size() and later.size == @output_size()

  claim endings.size == old endings.size
  claim every source in 0..endings.size {
    @extends(source, (old endings)[source], endings[source], later)
  }

  of_bundles =
    List.filled_by(@forward.bundles.size(), at => combined(@forward.bundles.row(at), later))
  for source in 0..endings.size {
    // Each input node so far has its final ending.
    invariant every done in 0..source { @extends(done, (old endings)[done], endings[done], later) }

    var ending = endings[source]
    row = @forward.rows.row(source)
    proof forward_row_leads_on(self, source)
    for count, next in row {
      invariant every tree: Int {
        (tree <= ending.last_tree())
          == (tree <= endings[source].last_tree() or any other in row[..count] {
            any node in 0..later.size {
              @forward.stands_for(other, node) and tree <= later[node].last_tree()
            }
          })
      }

      invariant ending.is_doubtful()
        == (endings[source].is_doubtful() or any other in row[..count] {
          any node in 0..later.size {
            @forward.stands_for(other, node) and later[node].is_doubtful()
          }
        })

      further = match Item.of(next) {
        :position(node) => later[node]
        :bundle(bundle) => of_bundles[bundle] else continue
      }

      ending = ending.extended_by(further)
    }

    endings[source] = ending
  }
}

fn combined(nodes: [Int], endings: [Ending]) -> Ending? {
  claim (result is none) == nodes.is_empty()
  claim if result is some(all) {
    (every node in nodes { 0 <= node < endings.size })
      and all.is_doubtful() == (any node in nodes { endings[node].is_doubtful() })
      and every tree: Int {
        (tree <= all.last_tree()) == any node in nodes { tree <= endings[node].last_tree() }
      }
  }

  var all = endings[try nodes.first()]
  for node in nodes { all = all.extended_by(endings[node]) }
  all
}

// Whether there's such an output node, and it came from that input node.
pub spec fn Sources.has(self, node: Int, source: Int) -> Bool {
  opaque

  claim if result { 0 <= node < @output_size() and 0 <= source < @input_size() }

  0 <= node < @output_size() and @row(node).has(source)
}

// How many sources these output nodes have, with their repeats.
pub spec fn Sources.total_size(self, nodes: [Int]) -> Int { @backward.total_size(nodes) }

// Whether an input node's ending is the one that it had, taken together with its successors'.
pub spec fn Sources.extends(
  self,
  source: Int,
  before: Ending,
  after: Ending,
  later: [Ending],
) -> Bool {
  after.is_doubtful()
      == (before.is_doubtful()
        or any node in 0..later.size { @has(node, source) and later[node].is_doubtful() })
    and every tree: Int {
      (tree <= after.last_tree())
        == (tree <= before.last_tree()
          or any node in 0..later.size { @has(node, source) and tree <= later[node].last_tree() })
    }
}

proof fn forward_row_leads_on(sources: Sources, source: Int) {
  require 0 <= source < sources.input_size()

  claim every node: Int {
    sources.has(node, source)
      == any next in sources.forward.rows.row(source) { sources.forward.stands_for(next, node) }
  }
}
