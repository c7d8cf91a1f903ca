// The origins of copied, merged and invented nodes.

import origins { Tree }
import ./support/helpers { Run }

test "each node of a copy is traced to the node that it copies" {
  var run = Run.new("a(b(c))")
  var twin = Tree.copy_of(run.node("b"))
  twin.value = "b2"
  twin.children[0].value = "c2"
  run.record("unroll", Tree.kept(run.tree, "a", [run.node("b"), twin]))
  expect run.origin("b2") == "b" and run.origin("c2") == "c" and run.origin("c") == "c"
}

test "a merge stands for its parts and what's below them, in document order" {
  var run = Run.new("a(b(c) d e)")
  run.record("fold", Tree.merged([run.node("e"), run.node("b")], "x"))
  expect run.origin("x") == "b, c, e"
}

test "children that were taken out aren't part of a merge" {
  var run = Run.new("doc(list1(a) list2(b))")
  var first = run.node("list1"), second = run.node("list2")
  items = first.children.take() + second.children.take()
  run.record("join", Tree.merged([first, second], "list", items))
  expect run.origin("list") == "list1, list2" and run.origin("b") == "b"
}

test "a merge takes in what the same pass has merged, copied and invented" {
  var run = Run.new("a(b c d)")
  inner = Tree<Text>.merged([run.node("b"), Tree.invented("zero")], "inner")
  run.record("fold", Tree.merged([inner, Tree.copy_of(run.node("d")), Tree.new("extra")], "x"))
  expect run.origin("x") == "b, d, invented by fold (inferred)"
}

test "a merge with an unmarked node anywhere in its parts is a guess" {
  var run = Run.new("doc(a b)")
  beside: List<Tree<Text>> = [Tree.new("A"), run.node("b")]
  below: List<Tree<Text>> = [Tree.kept(run.node("b"), "b", [Tree.new("A")])]
  inner: List<Tree<Text>> = [Tree.merged(beside, "inner")]
  merge = Tree<Text>.merged(each(beside, below, inner), "x")
  run.record("join", Tree.kept(run.tree, "doc", [merge]))
  expect run.origin("x") == "b (inferred)"
  expect run.history.trail(run.node("x").id()).map(hop => hop.how) == [:inferred]
  expect run.fate("a") == "removed by join (inferred)" and run.fate("b") == "x (inferred)"
}

test "a merge whose parts are all marked is certain" {
  var run = Run.new("doc(a b)")
  (part, expected) = each(
    (Tree<Text>.kept(run.node("a"), "A"), "a, b"),
    (Tree<Text>.invented("A"), "b, invented by join"),
  )

  run.record("join", Tree.kept(run.tree, "doc", [Tree.merged([part, run.node("b")], "x")]))
  expect run.origin("x") == expected
}

test "a merge of an unmarked node and an invented one was invented, as a guess" {
  var run = Run.new("doc(a b)")
  merge = Tree<Text>.merged([Tree<Text>.new("A"), Tree.invented("y")], "x")
  run.record("join", Tree.kept(run.tree, "doc", [merge, run.node("b")]))
  expect run.origin("x") == "invented by join (inferred)"
}

test "a merge of invented nodes names each pass" {
  var run = Run.new("a")
  run.record("first", Tree.invented("x"))
  run.record("second", Tree.invented("y", [run.tree]))
  run.record("fold", Tree.merged([run.tree], "z"))
  expect run.origin("z") == "invented by first, invented by second"
}

test "a merge with no marked part is unmarked" {
  var run = Run.new("a")
  run.record("fold", Tree.merged(List.filled(each(0, 2), Tree<Text>.new("y")), "x"))
  expect run.origin("x") == "a (inferred)"
}

test "a merge with a node of an older tree is refused" {
  var run = Run.new("a")
  run.record("nothing", run.tree)
  expect run.record("fold", Tree.merged([run.tree, run.original], "x")) fails :not_in_latest_tree(_)
}
