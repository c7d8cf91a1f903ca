// The hops that explain an origin.

import origins { Hop, How, Tree }
import ./support/helpers { Run, pass_of }

test "an original has no trail" {
  run = Run.new("a")
  expect run.history.trail(run.tree.id()).is_empty()
}

test "a hop names the node, its sources and the pass" {
  var run = Run.new("a(b c)")
  run.record("fold", Tree.merged(run.tree.children, "x"))
  fold = pass_of("main.md", 1, "fold")
  expect run.history.trail(run.tree.id()) == [
    Hop {
      node: run.history.id(1, 0),
      how: :merged,
      sources: [run.history.id(0, 1), run.history.id(0, 2)],
      first_pass: fold,
      last_pass: fold,
    },
  ]
}

test "a trail follows each part of a merge, newest first" {
  var run = Run.new("a(b)")
  run.pass("edit", "=a(*b +c(D))")
  run.record("fold", Tree.merged([run.tree], "x"))
  hops = run.history.trail(run.tree.id()).map(hop => "{hop.last_pass.name} {hop.how}")
  expect hops == ["fold merged", "edit kept", "edit copied", "edit invented", "edit inferred"]
}

test "a node that's used twice is kept once and then copied" {
  var run = Run.new("a(b)")
  run.pass("repeat", "=a(*b =b =b)")
  hows = run.tree.children.map(child => run.history.trail(child.id())[0].how)
  expect hows == [:copied, :kept, :copied]
}

test "a shared ancestor is listed once, and each tree's ancestors are in document order" {
  var run = Run.new("a(b c)")
  run.pass("nothing", "=a(=b =c)")
  run.pass("shuffle", "=a(=c =b *c)")
  run.record("fold", Tree.merged(run.tree.children, "x"))
  nodes = run.history.trail(run.tree.id()).map(hop => (hop.node.tree, hop.node.position))
  expect nodes == [(3, 0), (2, 1), (2, 2), (2, 3), (1, 1), (1, 2)]
}

// Returns the `how` of the root's only child, across these passes once they're squashed.
fn squashed_how(first: Str, second: Str) -> How {
  var run = Run.new("a(b)")
  run.pass("first", "=a({first})")
  run.pass("second", "=a({second})")
  run.history.squash()
  [hop] = run.history.trail(run.tree.children[0].id()) else panic("expected one hop")
  hop.how
}

test squashed_how {
  "=b", "=b"  => :kept
  "*b", "=*b" => :copied
  "=b", "*b"  => :copied
  "+x", "=x"  => :invented
  "+x", "*x"  => :invented
  "*b", "+x"  => :invented
  "+x", "&x"  => :merged
  "&b", "*b"  => :merged
  "B", "&B"   => :inferred
  "&b", "B"   => :inferred
}
