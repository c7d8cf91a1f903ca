import origins { History, Tree }
import random { Rng }
import ./helpers { Run, Use, show, used }
import ./random_passes { random_tree }

test "a node from another history is refused, though its numbers fit" {
  var main = Run.new("doc(title include)")
  part = Run.new("doc(link)", "part.md")
  output = Tree<Text>.kept(main.tree, "doc", [main.node("title"), part.node("link")])
  expect main.record("include", output) fails _
  expect main.history.pass_count() == 0
}

// Makes a history of a few passes, which may be squashed. The trees are small, so two such
// histories often have the same numbers.
fn random_run(edit rng: Rng, name: Str) -> Run {
  size = 1 + rng.below(5)
  var run = Run.new(show(random_tree(edit rng, [], size).map(_ => "x".text())), name)
  for _ in 0..rng.below(3) { run.record("wrap", Tree.invented("x", [run.tree])) }
  if rng.below(2) == 0 { run.history.squash() }
  run
}

fn expect_strangers(seed: u64, name: Str, other_name: Str) {
  var rng = random.new(seed)
  var run = random_run(edit rng, name)
  other = random_run(edit rng, other_name)
  count = run.history.pass_count()
  for stranger in other.original.nodes() + other.tree.nodes() {
    id = stranger.id()
    expect run.history.origin(id) fails e and "{e}".contains(other_name)
    expect run.history.fate(id) fails e and "{e}".contains(other_name)
    expect run.history.trail(id) fails e and "{e}".contains(other_name)
    expect run.original.find(id) is none and run.tree.find(id) is none

    for use in Use.all {
      // A node of its own with the same numbers mustn't hide the stranger in a merge.
      var parts: List<Tree<Text>> = [run.tree, used(stranger, use), run.tree]
      if rng.below(2) == 0 { parts = [Tree.merged(parts, "x")] }
      var output = Tree<Text>.invented("x", parts)
      expect run.history.record("steal", edit output) fails e and "{e}".contains(other_name)
      expect run.history.pass_count() == count
      expect output.id() fails :not_recorded
    }
  }

  run.record("nothing", run.tree)
}

test "no history records or answers for a node of one with another name" (
  seed: u64,
  name: Text,
  other_name: Text,
) {
  if name != other_name { expect_strangers(seed, name, other_name) }
}

test "names are compared exactly" {
  other_name = each("", "CAFÉ.md", "café.md ", "./café.md", "cafe\u{301}.md", "café.md\u{0}")
  expect_strangers(each(u64(1), 2, 3), "café.md", other_name)
}
