// What became of a node, and when that answer is a guess.

import origins { Tree }
import ./support/helpers { Run, removed_by }

test "before any pass, an original is still itself" { expect Run.new("a(b)").fate("b") == "b" }

test "an original becomes each of its copies, and what it's merged into" {
  var run = Run.new("a(b c)")
  twin = Tree<Text>.kept(Tree.copy_of(run.node("b")), "b2")
  run.record("copy", Tree.kept(run.tree, "a", [twin, run.node("b"), run.node("c")]))
  merge = Tree<Text>.merged([run.node("b"), run.node("c")], "bc")
  run.record("merge", Tree.kept(run.tree, "a", [run.node("b2"), merge]))
  expect run.fate("b") == "b2, bc" and run.fate("c") == "bc"
}

test "a removal names its pass, whatever runs later" {
  var run = Run.new("a(b c)")
  run.record("before", run.tree)
  run.record("prune", Tree.kept(run.tree, "a", [run.node("c")]))
  run.record("after", run.tree)
  expect run.history.fate(run.history.id(0, 1)) == removed_by("main.md", 2, "prune")
}

test "an original isn't removed until its last copy is" {
  var run = Run.new("a(b)")
  twin = Tree<Text>.kept(Tree.copy_of(run.node("b")), "b2")
  run.record("copy", Tree.kept(run.tree, "a", [run.node("b"), twin]))
  run.record("first", Tree.kept(run.tree, "a", [run.node("b2")]))
  expect run.fate("b") == "b2"
  run.record("second", Tree.kept(run.tree, "a"))
  expect run.fate("b") == "removed by second"
}

test "an invented node has a fate too" {
  var run = Run.new("a")
  run.record("wrap", Tree.invented("x", [run.tree]))
  wrapper = run.tree.id()
  run.record("unwrap", run.node("a"))
  expect run.history.fate(wrapper) == removed_by("main.md", 2, "unwrap")
}

test "a removal that rests on a guess says so" {
  var run = Run.new("doc(comment p q)")
  run.pass("strip", "doc(p q)")
  expect run.fate(each("comment", "p", "q")) == "removed by strip (inferred)"
  expect run.fate("doc") == "doc, p, q (inferred)"
}

test "a removal is certain in a pass that marks every node" {
  var run = Run.new("doc(comment p q)")
  run.pass("strip", each("=doc(=p =q)", "=doc(=p =q +footer)"))
  expect run.fate("comment") == "removed by strip"
  for name in ["doc", "p", "q"] { expect run.fate(name) == name }
}

test "an unmarked node anywhere puts a removal in doubt, but not what was kept" {
  var run = Run.new("doc(comment p q)")
  run.pass("strip", "=doc(=p =q footer)")
  expect run.fate("comment") == "removed by strip (inferred)"
  expect run.fate("doc") == "doc, footer (inferred)"
  expect run.fate("p") == "p" and run.fate("q") == "q"
}

test "a removal is a guess if the way to it was" {
  var run = Run.new("doc(a b)")
  run.pass("rebuild", "=doc(A =b)")
  rebuilt = run.node("A").id()
  run.pass("prune", "=doc")
  expect run.history.fate(rebuilt) == removed_by("main.md", 2, "prune")

  if each(false, true) { run.history.squash() }
  expect run.fate("a") == "removed by prune (inferred)" and run.fate("b") == "removed by prune"
}

test "a fate is a guess if a copy was dropped in doubt, though what's left is certain" {
  var run = Run.new("doc(a)")
  run.pass("twice", "=doc(=a *a)")
  (note, expected) = each(("note", "a (inferred)"), ("+note", "a"))
  run.pass("trim", "=doc({note} =a)")
  if each(false, true) { run.history.squash() }
  expect run.fate("a") == expected and run.origin("a") == "a"
}

test "being merged with an earlier guess doesn't put a fate in doubt" {
  var run = Run.new("doc(a b)")
  run.pass("rebuild", "=doc(A =b)")
  run.pass("join", "=doc(&A&b)")
  if each(false, true) { run.history.squash() }
  expect run.fate("a") == "A&b (inferred)" and run.fate("b") == "A&b"
}

test "a node that waits under an invented holder keeps its origin" {
  var run = Run.new("doc(p(note) q)")
  run.pass("collect", "=doc(=p =q +holder(=note))")
  holder = run.node("holder").id()
  run.pass("place", "=doc(=p =q(=note))")
  expect run.origin("note") == "note"
  expect run.history.fate(holder) == removed_by("main.md", 2, "place")
}

test "a child that wasn't taken out of a merge's parts lives on in the merge" {
  var run = Run.new("doc(l1(a) l2(b))")
  list = Tree<Text>.merged(run.tree.children, "list", [run.node("a"), run.node("b")])
  run.record("join", Tree.kept(run.tree, "doc", [list]))
  run.pass("prune", "=doc(=list(=b))")
  expect run.origin("list") == "l1, a, l2, b" and run.fate("a") == "list"
}
