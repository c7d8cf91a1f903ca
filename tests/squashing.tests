// Which trees a squash forgets, and that the answers stay the same.

import origins { History, Tree }
import ./support/helpers { Run, chain, visible_trees }

fn four_passes() -> Run {
  var run = Run.new("doc(a b c d)")
  run.pass("copy", "=doc(=a *a =b =c D)")
  run.pass("invent", "=doc(=*a =b =c =D +x)")
  merge = Tree<Text>.merged([run.node("b"), run.node("x")], "bx")
  run.record("merge", Tree.kept(run.tree, "doc", [run.node("*a"), merge, run.node("D")]))
  run.pass("prune", "=doc(=bx =D)")
  run
}

test "origins and fates are the same after a squash, which saves space" {
  var run = four_passes()
  size = run.history.size()
  if each(false, true) {
    run.history.squash()
    expect run.history.size() < size / 3
  }

  expect run.origin("bx") == "b, invented by invent" and run.origin("D") == "d (inferred)"
  expect run.fate("a") == "removed by prune" and run.fate("c") == "removed by merge"
  expect run.fate("b") == "bx"
}

test "a squashed trail has one hop" {
  var run = four_passes()
  run.history.squash()
  [hop] = run.history.trail(run.node("bx").id()) else panic("expected one hop")
  expect hop.first_pass.name == "copy" and hop.last_pass.name == "prune"
  expect hop.how == :merged and hop.sources == [run.history.id(0, 2)]
}

test "only the trees between the chosen passes are forgotten" {
  var run = four_passes()
  run.history.squash_passes(2, 3)
  expect run.history.origin(run.history.id(2, 0)) fails :squashed_away(_)
  expect run.history.fate(run.history.id(2, 0)) fails :squashed_away(_)
  expect run.history.trail(run.tree.id()).map(hop => hop.node.tree) == [4, 3, 1]
}

test "passes that don't exist can't be squashed" {
  var run = four_passes()
  size = run.history.size()
  (first, last) = each((0, 2), (3, 5), (3, 2))
  expect run.history.squash_passes(first, last) fails :unknown_passes(_, _)
  expect run.history.size() == size
}

test "passes can be recorded after a squash, even of no passes" {
  var run = Run.new("doc(p(x) y)")
  run.history.squash()
  run.pass("first", "=doc(=y =p(=x))")
  run.pass("second", "=doc(=p(=x))")
  run.history.squash()
  run.pass("third", "=doc(P(=x))")
  expect run.origin("P") == "p (inferred)" and run.fate("y") == "removed by second"
}

test "a large merge that's copied many times doesn't make a squashed history larger" {
  var tree = chain(1000)
  var history = History.new("main.md", edit tree)
  history.record("before", edit tree)
  tree = Tree.merged([tree], 0)
  history.record("fold", edit tree)
  tree = Tree.invented(0, List.filled(1000, Tree.copy_of(tree)))
  history.record("inline", edit tree)
  history.record("after", edit tree)

  size = history.size()
  history.squash()
  expect history.size() < size / 2
  leaf = tree.children[999].id()
  expect history.origin(leaf).originals.size == 1000
  expect history.trail(leaf).map(hop => hop.node.tree) == [4, 2]
}

test "a squash forgets every tree that it's asked to, even beside an earlier squash" {
  var run = Run.new("a(b)"), expected: List<Int> = [1, 2, 3, 4, 5]
  for _ in expected { run.pass("nothing", "=a(=b)") }
  for _ in 0..2 {
    first = each(1..=5)
    last = each(first..=5)
    run.history.squash_passes(first, last)
    expected.retain(tree => not first <= tree < last)
    expect visible_trees(run.history) == expected
  }
}

test "a tree that had to stay is forgotten once the copies that held it are removed" {
  var tree = chain(100)
  var history = History.new("main.md", edit tree)
  tree = Tree.merged([tree], 0)
  history.record("fold", edit tree)
  tree.children = List.filled(100, Tree.copy_of(tree))
  history.record("inline", edit tree)
  if each(false, true) {
    history.squash()
    expect visible_trees(history) == [1, 2]
  }

  tree.children.clear()
  history.record("prune", edit tree)
  history.squash()
  expect visible_trees(history) == [3]
}
