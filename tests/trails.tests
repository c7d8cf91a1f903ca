import origins { Hop, Id, Pass, Tree }
import ./helpers { Run }

test "an original has no trail" {
  run = Run.new("a")
  expect run.history.trail(run.tree.id()).is_empty()
}

test "a hop names the node, its sources and the pass" {
  var run = Run.new("a(b c)")
  run.record("fold", Tree.merged(run.tree.children, "x"))
  fold = Pass { number: 1, name: "fold" }
  expect run.history.trail(run.tree.id()) == [
    Hop {
      node: Id { tree: 1, position: 0 },
      how: :merged,
      sources: [Id { tree: 0, position: 1 }, Id { tree: 0, position: 2 }],
      first_pass: fold,
      last_pass: fold,
    },
  ]
}

test "a trail follows each part of a merge, newest first" {
  var run = Run.new("a(b)")
  run.pass("edit", "=a(*b +c(D))")
  run.record("fold", Tree.merged([run.tree], "x"))
  hops = run.history.trail(run.tree.id()).map(hop => "{hop.last_pass.name} {hop.how}")
  expect hops == ["fold merged", "edit kept", "edit copied", "edit invented", "edit inferred"]
}

test "a node that's used twice is kept once and then copied" {
  var run = Run.new("a(b)")
  run.pass("repeat", "=a(*b =b =b)")
  hows = run.tree.children.map(child => run.history.trail(child.id())[0].how)
  expect hows == [:copied, :kept, :copied]
}
