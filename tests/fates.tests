import origins { Id, Pass, Tree }
import ./helpers { Run }

test "before any pass, an original is still itself" { expect Run.new("a(b)").fate("b") == "b" }

test "an original becomes each of its copies, and what it's merged into" {
  var run = Run.new("a(b c)")
  twin = Tree<Text>.kept(Tree.copy_of(run.node("b")), "b2")
  run.record("copy", Tree.kept(run.tree, "a", [twin, run.node("b"), run.node("c")]))
  merge = Tree<Text>.merged([run.node("b"), run.node("c")], "bc")
  run.record("merge", Tree.kept(run.tree, "a", [run.node("b2"), merge]))
  expect run.fate("b") == "b2, bc" and run.fate("c") == "bc"
}

test "a removal names its pass, whatever runs later" {
  var run = Run.new("a(b c)")
  run.record("before", run.tree)
  run.record("prune", Tree.kept(run.tree, "a", [run.node("c")]))
  run.record("after", run.tree)
  expect run.history.fate(run.history.id(0, 1)) == :removed_by(Pass { number: 2, name: "prune" })
}

test "an original isn't removed until its last copy is" {
  var run = Run.new("a(b)")
  twin = Tree<Text>.kept(Tree.copy_of(run.node("b")), "b2")
  run.record("copy", Tree.kept(run.tree, "a", [run.node("b"), twin]))
  run.record("first", Tree.kept(run.tree, "a", [run.node("b2")]))
  expect run.fate("b") == "b2"
  run.record("second", Tree.kept(run.tree, "a"))
  expect run.fate("b") == "removed by second"
}

test "an invented node has a fate too" {
  var run = Run.new("a")
  run.record("wrap", Tree.invented("x", [run.tree]))
  wrapper = run.tree.id()
  run.record("unwrap", run.node("a"))
  expect run.history.fate(wrapper) == :removed_by(Pass { number: 2, name: "unwrap" })
}

test "a removal that rests on a guess says so" {
  var run = Run.new("doc(comment p q)")
  run.pass("strip", "doc(p q)")
  expect run.fate(each("comment", "p", "q")) == "removed by strip (inferred)"
  expect run.fate("doc") == "doc, p, q (inferred)"
}
