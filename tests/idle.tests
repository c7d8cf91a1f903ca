// Which passes `record_unless_idle` leaves out, and what that changes.

import origins { History, Tree }
import ./support/helpers { Run, answers, chain, parse, pass_of, removed_by, show }

// Returns the latest tree with its first child's value edited in place.
fn smartened(run: Run) -> Tree<Text> {
  var tree = copy run.tree
  tree.children[0].value = "A"
  tree
}

fn smartened_and_pruned() -> Run {
  var run = Run.new("doc(a b)")
  expect run.record_unless_idle("smarten", smartened(run)) == :left_out
  expect run.record_unless_idle("prune", run.output("=doc(=A)")) == :recorded
  run
}

test "a pass that only edits a value is left out" {
  var run = Run.new("doc(a b)")
  start = copy run.history
  expect run.record_unless_idle("smarten", smartened(run)) == :left_out
  expect run.history.pass_count() == 0 and run.history.size() == start.size()
  expect answers(run.history, [run.tree]) == answers(start, [run.original])
  expect show(run.tree) == "doc(A b)" and run.node("A").id() == run.history.id(0, 1)
  expect run.history.trail(run.node("A").id()).is_empty()
  expect run.history.origin(run.history.id(1, 0)) fails :unknown_node(_)
}

test "the pass after one that's left out takes the next number" {
  run = smartened_and_pruned()
  expect run.history.pass_count() == 1
  expect run.history.fate(run.history.id(0, 2)) == removed_by("main.md", 1, "prune")
  expect run.origin("A") == "a" and run.history.trail(run.node("A").id()).size == 1
}

test "an idle pass is recorded if the caller doesn't ask" {
  var run = Run.new("doc(a b)")
  run.record("smarten", smartened(run))
  run.pass("prune", "=doc(=A)")
  expect run.history.trail(run.node("A").id()).map(hop => hop.last_pass)
    == [pass_of("main.md", 2, "prune"), pass_of("main.md", 1, "smarten")]
}

test "a pass that rebuilds each node with a value of another type is left out" {
  var words = parse("doc(a b)")
  var history = History.new("main.md", edit words)
  var sizes = Tree.kept(words, 3, words.children.map(word => Tree.kept(word, word.value.size)))
  expect history.record_unless_idle("measure", edit sizes) == :left_out
  expect sizes.nodes().map(node => node.value) == [3, 1, 1]

  sizes.children.remove(0)
  expect history.record_unless_idle("prune", edit sizes) == :recorded
  expect history.pass_count() == 1
  expect history.origin(sizes.children[0].id()).originals == [words.children[1].id()]
}

// Checks that a pass over doc(a b) is recorded as it would be if the caller hadn't asked.
fn recorded_anyway(output: Str, includes: [Run] = []) -> Run {
  var run = Run.new("doc(a b)"), plain = Run.new("doc(a b)")
  expect run.record_unless_idle("edit", run.output(output), includes) == :recorded
  plain.pass("edit", output, includes)
  expect run.history.pass_count() == 1 and run.history.size() == plain.history.size()
  expect answers(run.history, [run.original, run.tree] + run.included_originals)
    == answers(plain.history, [plain.original, plain.tree] + plain.included_originals)
  run
}

test "a pass that moves, drops or adds a node is recorded" {
  _ = recorded_anyway(
    each("=doc(=b =a)", "=doc(=a(=b))", "=doc(=a)", "=doc(=a =b =b)", "=a(=doc =b)")
  )
}

test "a pass that puts a copy, a merge or an invented node in a node's place is recorded" {
  _ = recorded_anyway(each("=doc(*a =b)", "=doc(&a =b)", "=doc(+a =b)", "=doc(=a =a)"))
}

test "a pass that leaves a node unmarked is recorded, so that its guess still says so" {
  (output, original) = each(("=doc(X =b)", "a"), ("X(=a =b)", "doc"), ("doc(a X)", "b"))
  run = recorded_anyway(output)
  expect run.origin("X") == "{original} (inferred)" and run.fate(original) == "X (inferred)"
}

test "a pass that includes a history is recorded, though it uses nothing of it" {
  run = recorded_anyway("=doc(=a =b)", [Run.new("body(p)", "part.md")])
  expect run.fate("p") == "removed by edit"
}

test "a pass is idle by the latest tree, after an include, a guess or a squash" {
  var run = Run.new("doc(a b)")
  run.pass("expand", "=doc(=a(=p) B)", [Run.new("body(p)", "part.md")])
  run.pass("swap", "=doc(=B =a(=p))")
  if each(false, true) { run.history.squash() }
  before = answers(run.history, [run.original, run.tree] + run.included_originals)
  expect run.record_unless_idle("smarten", smartened(run)) == :left_out
  expect answers(run.history, [run.original, run.tree] + run.included_originals) == before
  expect run.record_unless_idle("hoist", run.output("=doc(=A =a =p)")) == :recorded
}

test "a node of an older tree or another history is refused, though it's in the right place" {
  var run = smartened_and_pruned(), older = copy run.original
  older.children.pop()
  expect run.record_unless_idle("undo", older) fails :not_in_latest_tree(id) and id == older.id()
  expect run.history.pass_count() == 1

  // After a pass, the other history's ids differ from this one's only by their name.
  var other = Run.new("doc(a)", "other.md")
  if each(false, true) { other.record("nothing", other.tree) }
  expect run.record_unless_idle("steal", other.tree) fails :other_history(id)
    and id == other.tree.id()
  expect run.history.pass_count() == 1
}

test "an idle pass over a deep tree is left out" {
  var tree = chain(100_000)
  var history = History.new("main.md", edit tree)
  expect history.record_unless_idle("nothing", edit tree) == :left_out
}

test "a copy of the tree from before a pass can be built on only if that pass was left out" {
  var run = Run.new("doc(a b)"), plain = Run.new("doc(a b)")
  pruned = run.output("=doc(=a)")
  expect run.record_unless_idle("smarten", smartened(run)) == :left_out
  run.record("prune", pruned)
  expect run.history.fate(run.history.id(0, 2)) == removed_by("main.md", 1, "prune")

  plain.record("smarten", smartened(plain))
  expect plain.record("prune", pruned) fails e
    and "{e}"
      == `a pass can only build on the latest tree, and not on node 0 of tree 0 in "main.md"`
}
