// `Tree`'s own functions, such as `rewrite`, `map` and `find`.

import origins { History, Tree }
import random
import ./support/helpers { Run, chain, parse, show }
import ./support/plain_inference { Recipe }
import ./support/random_passes { random_edit, random_tree }

test "nodes are listed in document order" {
  expect parse("a(b(c d) e)").nodes().map(node => node.value) == ["a", "b", "c", "d", "e"]
}

test "a rewrite goes from left to right, children first" {
  var seen = List<Text>()
  tree = parse("a(b(c d) e)").rewrite((take node) => {
    seen.push(show(node))
    if node.value == "b" { Tree.new("x") } else { node }
  })

  expect seen == ["c", "d", "b(c d)", "e", "a(x e)"]
  expect show(tree) == "a(x e)"
}

data Rejected { value: Text }

test "a rewrite passes on its closure's failure" {
  expect parse("a(b c)").rewrite((take node) => {
    if node.value != "b" { fail Rejected { value: node.value } }
    node
  }) fails Rejected { value: "c" }
}

test "map changes the values' type and keeps the shape" {
  sizes = parse("a(bb(ccc) dddd)").map(value => value.size)
  expect show(sizes.map(size => "{size}")) == "1(2(3) 4)"
}

test "a deep tree doesn't overflow the stack" {
  tree = chain(200_000).map(n => n + 1).rewrite((take node) => node)
  expect tree.nodes().last()?.value == 200_000
}

test "a deep tree can be copied" {
  tree = chain(200_000)
  var twin = if each(false, true) { Tree.copy_of(tree) } else { copy tree }
  twin.value = -1
  expect twin.nodes().last()?.value == 199_999 and tree.value == 0
}

test "each node is found by its id, even after it's been moved" {
  var run = Run.new("a(b(c d) e f(g))")
  if each(false, true) { run.tree.children.reverse() }
  for node in run.original.nodes() { expect run.tree.find(node.id())?.value == node.value }
  expect run.tree.find(run.history.id(1, 0)) is none
  expect run.tree.find(run.history.id(0, 7)) is none
}

test "during a pass, a copy has its source's id, and a node that's new has none" {
  run = Run.new("a(b)")
  b = run.node("b")
  twin = Tree.copy_of(run.tree)
  expect twin.children[0].id() == b.id() and twin.find(b.id())?.value == "b"
  made = each(Tree<Text>.new("x"), Tree<Text>.invented("x"), Tree<Text>.merged([b], "x"))
  expect made.id() fails :not_recorded
  expect made.find(b.id()) is none
}

test "looking a node up gives the node itself, wherever its copy is" {
  run = Run.new("doc(title intro heading)")
  heading = run.node("heading")
  var entry = Tree.copy_of(heading), tree = copy run.tree
  entry.value = "entry"
  tree.children.insert(each(0..=3), Tree.invented("contents", [entry]))
  expect tree.find(heading.id())?.value == "heading"

  tree.children.retain(node => node.value != "heading")
  expect tree.find(heading.id())?.value == "entry"
}

test "looking a node up gives the node itself, even below its copy" {
  heading = Run.new("doc(title intro heading)").node("heading")
  tree = Tree<Text>.kept(Tree.copy_of(heading), "entry", [heading])
  expect tree.find(heading.id())?.value == "heading"
}

// A node's recipe says how it was made, so this doesn't ask the package which nodes are copies.
test "find gives a node that keeps the id, or else the first copy, or else none" (seed: u64) {
  var rng = random.new(seed)
  max_size = each(8, 20)
  for _ in 0..20 {
    size = 1 + rng.below(max_size)
    var input = random_tree(edit rng, [], size)
    history = History.new("main.md", edit input)
    output = if rng.below(2) == 0 {
      random_edit(edit rng, [input])
    } else {
      random_tree(edit rng, input.nodes(), 12)
    }

    recipes = output.nodes().map(node => node.value)
    var count = 0
    numbered = output.map(_ => replace(edit count, count + 1))

    // The first and the last of these ids are out of range.
    for source in -1..=size {
      id = history.id(0, source)
      if output.find(id) is some(node) { expect node.id() == id }
      found = numbered.find(id)?.value
      kept = Recipe { how: :kept, sources: [source] }
      if recipes.has(kept) {
        expect found is some(at) and recipes[at] == kept
      } else {
        expect found == recipes.find(Recipe { ..kept, how: :copied })
      }
    }
  }
}
