import origins { History, Id, Tree }
import random { Rng }
import ./support/helpers { Run, Use, flat, show, used }
import ./support/random_passes { random_tree }

test "a node from another history is refused, though its numbers fit" {
  var main = Run.new("doc(title include)")
  part = Run.new(each("doc(link)", "doc(title include)"), "part.md")
  link = part.tree.children[0]
  title = main.node("title")
  spliced =
    each(link, Tree.copy_of(link), Tree.kept(link, "link"), Tree.merged([title, link], "both"))
  expect main.record("include", Tree.kept(main.tree, "doc", [title, spliced])) fails e
    and e == :other_history(link.id())
    and "{e}" == "node 1 of tree 0 belongs to another history, \"part.md\""

  expect main.history.pass_count() == 0
  expect main.history.origin(link.id()) fails :other_history(_)
  expect main.history.fate(link.id()) fails :other_history(_)
  expect main.history.trail(link.id()) fails :other_history(_)
  expect main.tree.find(link.id()) is none
}

test "after a refusal, another history's nodes can be brought in as invented ones" {
  var main = Run.new("doc(title include)")
  part = Run.new("doc(link(text))", "part.md")
  var output = copy main.tree
  output.children[1] = part.node("link")
  expect main.record("include", output) fails :other_history(_)

  output.children[1] =
    part.node("link").rewrite((take node) => Tree.invented(node.value, node.children))
  main.record("include", output)
  expect main.origin(each("link", "text")) == "invented by include"
  expect main.fate("include") == "removed by include"
}

// Makes a history of a few passes, which may be squashed. The trees are small, so two such
// histories often have the same numbers.
fn random_run(edit rng: Rng, name: Str) -> Run {
  size = 1 + rng.below(5)
  var run = Run.new(show(random_tree(edit rng, [], size).map(_ => "x".text())), name)
  for _ in 0..rng.below(3) { run.record("wrap", Tree.invented("x", [run.tree])) }
  if rng.below(2) == 0 { run.history.squash() }
  run
}

fn expect_strangers(seed: u64, name: Str, other_name: Str) {
  var rng = random.new(seed)
  var run = random_run(edit rng, name)
  other = random_run(edit rng, other_name)
  count = run.history.pass_count()
  for stranger in other.original.nodes() + other.tree.nodes() {
    id = stranger.id()
    expect run.history.origin(id) fails e and "{e}".contains(other_name)
    expect run.history.fate(id) fails e and "{e}".contains(other_name)
    expect run.history.trail(id) fails e and "{e}".contains(other_name)
    expect run.original.find(id) is none and run.tree.find(id) is none

    for use in Use.all {
      // A node of its own with the same numbers mustn't hide the stranger in a merge.
      var parts: List<Tree<Text>> = [run.tree, used(stranger, use), run.tree]
      if rng.below(2) == 0 { parts = [Tree.merged(parts, "x")] }
      var output = Tree<Text>.invented("x", parts)
      expect run.history.record("steal", edit output) fails e and "{e}".contains(other_name)
      expect run.history.pass_count() == count
      expect output.id() fails :not_recorded
    }
  }

  run.record("nothing", run.tree)
}

test "no history records or answers for a node of one with another name" (
  seed: u64,
  name: Text,
  other_name: Text,
) {
  if name != other_name { expect_strangers(seed, name, other_name) }
}

test "names are compared exactly" {
  other_name = each("", "CAFÉ.md", "café.md ", "./café.md", "cafe\u{301}.md", "café.md\u{0}")
  expect_strangers(each(u64(1), 2, 3), "café.md", other_name)
}

test "a merge that's doubled over and over stays small with a stranger in it" {
  var run = Run.new("a(b)")
  var node = Tree<Text>.merged([run.tree, Run.new("a(b)", "part.md").tree], "x")
  for _ in 0..100 { node = Tree.merged([Tree.copy_of(node), node], "x") }
  expect run.record("double", node) fails :other_history(_)
}

// Copying or reading the name once for each node would take a terabyte, or many minutes.
test "a long name costs a node nothing" {
  // The default limit is in steps, which count the whole name even where a comparison skips it.
  set_time_limit(30s)
  count = 100_000
  var tree = flat(count)
  var history = History.new("x".repeat(10_000_000), edit tree)
  original = copy tree
  tree.children = tree.children.map(child => Tree.merged([Tree.copy_of(child), child], 0))
  history.record("double", edit tree)
  for at, child in tree.children {
    [source] = history.origin(child.id()).originals else panic("expected one original")
    expect original.find(source)?.id() == history.id(0, 1 + at)
  }
}

// The names have the same size and differ only near the end, so even telling them apart is slow.
test "long names cost an included node nothing" {
  set_time_limit(30s)
  count = 50_000
  long = "x".repeat(10_000_000)
  var tree = flat(count), parts = List<History>()
  var history = History.new("{long}0.md", edit tree), originals = List<Id>()
  for number in 1..=2 {
    var part = flat(count)
    parts.push(History.new("{long}{number}.md", edit part))
    tree.children.append(take part.children)
  }

  for child in tree.children { originals.push(child.id()) }
  history.record("expand", edit tree, parts)
  for at, child in tree.children {
    expect history.origin(child.id()).originals == [originals[at]]
    expect history.fate(originals[at]).outcome == :became([child.id()])
  }
}
