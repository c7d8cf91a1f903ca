// A merge that one pass uses many times. speed.tests checks the time that it takes.

import origins { History, Id, Tree }
import random
import ./support/helpers { Run, Use, flat, used }

test "each use of a merge comes from its parts, and a larger merge from more" {
  var run = Run.new("code(a b c)")
  merge = Tree<Text>.merged([run.node("a"), run.node("b")], "itself")
  var twin = Tree.copy_of(merge)
  twin.value = "twin"
  uses: List<Tree<Text>> = [
    Tree.kept(merge, "token"),
    twin,
    merge,
    Tree.merged([merge, run.node("c")], "larger"),
  ]
  run.record("highlight", Tree.kept(run.tree, "code", uses))
  expect run.origin(each("token", "twin", "itself")) == "a, b" and run.origin("larger") == "a, b, c"
  expect run.fate("a") == "token, twin, itself, larger" and run.fate("c") == "larger"
}

// The merges may overlap, and their parts may be from files whose nodes have the same numbers.
test "merges take space for their parts plus their uses, however they're used" (seed: u64) {
  var rng = random.new(seed), files = List.filled_by(1 + rng.below(3), _ => flat(100))
  var histories = List<History>()

  // Long names that differ only in the middle give different merges the same digest.
  padding = "x".repeat(each(0, 200))
  for at, edit file in files {
    histories.push(History.new("{padding}{at}{padding}", edit file))
  }

  var merges = List<Tree<Int>>(), part_ids = List<List<Id>>()
  for _ in 0..=rng.below(4) {
    parts = files[rng.below(files.size)].children[rng.below(3)..]
    part_ids.push(parts.map(part => part.id()))
    merges.push(Tree.merged(copy parts, 0))
  }

  var nodes = List<Tree<Int>>()
  for _ in 0..300 {
    which = rng.below(merges.size)
    var node = used(merges[which], Use.all[rng.below(Use.all.size)])
    node.value = which
    if rng.below(4) == 0 { node.children.push(nodes.pop() else Tree.new(0)) }
    nodes.push(node)
  }

  var history = histories.remove(0), tree = Tree.kept(files[0], 0, nodes)
  history.record("split", edit tree, histories)
  for node in tree.children {
    expect history.origin(node.id()).originals == part_ids[node.value]
  }

  // A pass stores 2 numbers for an input node or a link, and under 10 for an output node.
  part_count = part_ids.sum(ids => ids.size)
  expect history.size() <= 2 * 101 * files.size + 2 * part_count + 10 * tree.nodes().size
}

test "a squash keeps the trees beside a reused merge, unless forgetting them saves space" {
  (token_count, sizes, trees) =
    each((100, (2323, 2323), [3, 2, 1].list()), (1, (1828, 410), [3].list()))
  var tree = flat(100)
  var history = History.new("main.md", edit tree)
  lines = tree.children.map(line => line.id())
  history.record("before", edit tree)
  merge = Tree<Int>.merged(tree.children.take(), 0)
  tree.children = List.filled(100, Tree.kept(merge, 0))
  history.record("highlight", edit tree)
  tree.children.truncate(token_count)
  history.record("after", edit tree)

  size = history.size()
  history.squash()
  expect (size, history.size()) == sizes
  expect history.trail(tree.id()).map(hop => hop.node.tree) == trees
  expect history.origin(tree.children[0].id()).originals == lines
}
