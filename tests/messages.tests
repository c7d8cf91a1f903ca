// How ids and problems are put into words.

import origins { Id, Problem, Tree }
import ./support/helpers { Run }

test "an id says which history it's from, alone and in a message" {
  var main = Run.new("doc(a)"), part = Run.new("doc(p)", "part.md")
  main.pass("expand", "=doc(=a =p)", [part])
  part.pass("nothing", "=doc(=p)")
  expect "{main.original.children[0].id()}" == `node 1 of tree 0 in "main.md"`
  expect "{part.original.children[0].id()}" == `node 1 of tree 0 in "part.md"`

  p = part.node("p")
  expect main.history.origin(p.id()) fails e
    and "{e}" == `the history has no node 1 of tree 1 in "part.md"`
  expect main.record("steal", Tree.kept(main.tree, "doc", [p])) fails e
    and "{e}"
      == `a pass can only build on the latest tree, and not on node 1 of tree 1 in "part.md"`
}

test "the message for a squashed node says which history it's from" {
  var run = Run.new("doc(a)")
  for _ in 0..2 { run.pass("nothing", "=doc(=a)") }
  run.history.squash()
  expect run.history.origin(run.history.id(1, 1)) fails e
    and "{e}" == `node 1 of tree 1 in "main.md" was between passes that have been squashed`
}

// Returns every way in which an id is put into words.
fn wordings(id: Id) -> List<Text> {
  problems: List<Problem> = [
    :other_history(id),
    :unknown_node(id),
    :not_in_latest_tree(id),
    :squashed_away(id),
  ]
  problems.map(problem => "{problem}") + ["{id}"]
}

test "no two nodes are put into the same words" (tree: Int, position: Int, name: Text, more: Text) {
  id = Id { tree, position, history: Frozen.of(copy name) }
  other = each(
    Id { ..id, tree: tree ^ 1 },
    Id { ..id, position: position ^ 1 },
    Id { ..id, history: Frozen.of(name + more) },
  )

  for words in wordings(id) {
    expect wordings(other).has(words) == (other == id)
    expect words.contains("\"{name}\"")
  }
}

test "of several nodes that would be refused, the message names the first" {
  var run = Run.new("doc(a)")
  run.record("nothing", run.tree)
  a = run.original.children[0]
  p = Run.new("doc(p)", "part.md").node("p")
  expect run.record("steal", Tree.kept(run.tree, "doc", [a, p])) fails e
    and "{e}"
      == `a pass can only build on the latest tree, and not on node 1 of tree 0 in "main.md"`
  expect run.record("steal", Tree.kept(run.tree, "doc", [p, a])) fails e
    and "{e}" == `node 1 of tree 0 belongs to another history, "part.md"`
}

test "a node with no id, and passes that there aren't, have messages of their own" {
  expect Tree<Text>.new("x").id() fails e
    and "{e}" == "the node has no id until its pass is recorded"

  var run = Run.new("doc")
  for _ in 0..2 { run.record("nothing", run.tree) }
  expect run.history.squash_passes(2, 3) fails e and "{e}" == "the history has no passes 2 to 3"
}
