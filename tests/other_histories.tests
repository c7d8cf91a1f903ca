// A node of a history that hasn't been included is refused, going by that history's name.

import origins { Tree }
import random { Rng }
import ./support/helpers { Run, Use, show, used }
import ./support/random_passes { random_tree }

test "a node from another history is refused, though its numbers fit" {
  var main = Run.new("doc(title include)")
  part = Run.new(each("doc(link)", "doc(title include)"), "part.md")
  link = part.tree.children[0]
  title = main.node("title")
  spliced =
    each(link, Tree.copy_of(link), Tree.kept(link, "link"), Tree.merged([title, link], "both"))
  expect main.record("include", Tree.kept(main.tree, "doc", [title, spliced])) fails e
    and e == :other_history(link.id())
    and "{e}" == "node 1 of tree 0 belongs to another history, \"part.md\""

  expect main.history.pass_count() == 0
  expect main.history.origin(link.id()) fails :other_history(_)
  expect main.history.fate(link.id()) fails :other_history(_)
  expect main.history.trail(link.id()) fails :other_history(_)
  expect main.tree.find(link.id()) is none
}

test "after a refusal, another history's nodes can be brought in as invented ones" {
  var main = Run.new("doc(title include)")
  part = Run.new("doc(link(text))", "part.md")
  var output = copy main.tree
  output.children[1] = part.node("link")
  expect main.record("include", output) fails :other_history(_)

  output.children[1] =
    part.node("link").rewrite((take node) => Tree.invented(node.value, node.children))
  main.record("include", output)
  expect main.origin(each("link", "text")) == "invented by include"
  expect main.fate("include") == "removed by include"
}

// Makes a history of a few passes, which may be squashed. The trees are small, so two such
// histories often have the same numbers.
fn random_run(edit rng: Rng, name: Str) -> Run {
  size = 1 + rng.below(5)
  var run = Run.new(show(random_tree(edit rng, [], size).map(_ => "x".text())), name)
  for _ in 0..rng.below(3) { run.record("wrap", Tree.invented("x", [run.tree])) }
  if rng.below(2) == 0 { run.history.squash() }
  run
}

fn expect_strangers(seed: u64, name: Str, other_name: Str) {
  var rng = random.new(seed)
  var run = random_run(edit rng, name)
  other = random_run(edit rng, other_name)
  count = run.history.pass_count()
  for stranger in other.original.nodes() + other.tree.nodes() {
    id = stranger.id()
    expect run.history.origin(id) fails e and "{e}".contains(other_name)
    expect run.history.fate(id) fails e and "{e}".contains(other_name)
    expect run.history.trail(id) fails e and "{e}".contains(other_name)
    expect run.original.find(id) is none and run.tree.find(id) is none

    for use in Use.all {
      // A node of its own with the same numbers mustn't hide the stranger in a merge.
      var parts: List<Tree<Text>> = [run.tree, used(stranger, use), run.tree]
      if rng.below(2) == 0 { parts = [Tree.merged(parts, "x")] }
      var output = Tree<Text>.invented("x", parts)
      expect run.history.record("steal", edit output) fails e and "{e}".contains(other_name)
      expect run.history.pass_count() == count
      expect output.id() fails :not_recorded
    }
  }

  run.record("nothing", run.tree)
}

test "no history records or answers for a node of one with another name" (
  seed: u64,
  name: Text,
  other_name: Text,
) {
  if name != other_name { expect_strangers(seed, name, other_name) }
}

test "names are compared exactly" {
  other_name = each("", "CAFÉ.md", "café.md ", "./café.md", "cafe\u{301}.md", "café.md\u{0}")
  expect_strangers(each(u64(1), 2, 3), "café.md", other_name)
}
