// Recording a pass, and refusing a node of an older tree.

import origins { History, Tree }
import ./support/helpers { Run, Use, chain, parse, pass_of, used }

test "an original is its own origin" { expect Run.new("a(b c)").origin("c") == "c" }

test "a node that's moved or edited is kept" {
  var run = Run.new("a(b(c) d)")
  var tree = copy run.tree
  tree.children.reverse()
  tree.children[0].value = "D"
  run.record("swap", tree)
  run.record("hoist", Tree.kept(run.tree, "A", [run.node("c"), run.node("D")]))
  expect run.origin("A") == "a" and run.origin("c") == "c" and run.origin("D") == "d"
}

test "a pass can change the type of the values" {
  var words = parse("a(bb ccc)")
  var history = History.new("main.md", edit words)
  var sizes = words.map(word => word.size)
  history.record("measure", edit sizes)
  expect history.origin(sizes.children[1].id()).originals == [words.children[1].id()]
}

test "an invented node leads back to the run of the pass that invented it" {
  var run = Run.new("a")
  run.record("wrap", Tree.invented("inner", [run.tree]))
  run.record("wrap", Tree.invented("outer", [run.tree]))
  expect run.origin("inner") == "invented by wrap" and run.origin("a") == "a"
  expect run.history.origin(run.node("inner").id()).invented_by == [pass_of("main.md", 1, "wrap")]
  expect run.history.origin(run.node("outer").id()).invented_by == [pass_of("main.md", 2, "wrap")]
}

test "an id that was saved earlier can still be asked about" {
  var run = Run.new("a(b)")
  run.record("hoist", run.node("b"))
  saved = run.tree.id()
  run.record("replace", Tree.invented("x"))
  expect run.history.origin(saved).originals == [run.history.id(0, 1)]
}

test "a node from an older tree is refused, and nothing changes" {
  var run = Run.new("a(b)")
  stale = run.node("b")
  run.record("first", run.tree)
  var output = Tree<Text>.invented("x", [run.tree, stale])
  expect run.history.record("second", edit output) fails :not_in_latest_tree(id)
    and id == stale.id()

  expect run.history.pass_count() == 1
  expect output.id() fails :not_recorded

  output.children.pop()
  run.record("second", output)
  expect run.origin("b") == "b"
}

test "a node from an older tree is refused however it's used, though its position fits" {
  var run = Run.new("a(b)")
  run.record("first", run.tree)
  middle = run.node("b")
  run.record("second", run.tree)
  if each(false, true) { run.history.squash() }

  stale = each(run.original.children[0], middle)
  use = each(Use.all)
  var output = Tree<Text>.kept(run.tree, "a", [used(stale, use)])
  expect run.history.record("third", edit output) fails :not_in_latest_tree(id) and id == stale.id()

  // Neither the history nor the tree has changed, so the pass can be mended and recorded.
  expect run.history.pass_count() == 2 and output.id() == run.tree.id()
  output.children = [used(run.node("b"), use)]
  run.record("third", output)
  expect run.history.origin(run.tree.children[0].id()).originals == [run.history.id(0, 1)]
}

test "a node from a history with the same name is refused if the latest tree has no such id" {
  var run = Run.new("a(b)"), other = Run.new("a(b c)")
  is_later = each(false, true)
  if is_later { other.record("nothing", other.tree) }
  stranger = other.node(if is_later { "b" } else { "c" })
  expect run.record("steal", used(stranger, each(Use.all))) fails :not_in_latest_tree(_)
}

test "an id that names no node is refused" {
  var run = Run.new("a(b)")
  run.record("hoist", run.node("b"))
  (tree, position) = each((0, 2), (0, -1), (1, 1), (2, 0), (-1, 0), (Int.min_value(), 0))
  id = run.history.id(tree, position)
  expect run.history.origin(id) fails :unknown_node(_)
  expect run.history.fate(id) fails :unknown_node(_)
  expect run.history.trail(id) fails :unknown_node(_)
}

test "a new history forgets a tree's earlier marks" {
  var run = Run.new("a")
  run.record("wrap", Tree.invented("x", [run.tree]))
  history = History.new(each("main.md", "other.md"), edit run.tree)
  expect history.origin(run.tree.id()).originals == [history.id(0, 0)]
}

test "a deep tree is recorded" {
  var tree = chain(100_000)
  var history = History.new("main.md", edit tree)
  history.record("nothing", edit tree)
  expect history.origin(history.id(1, 99_999)).originals[0].position == 99_999
}
