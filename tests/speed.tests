// Inputs that are large enough to run out of time or memory if a step became quadratic. The scripts
// in test/ time the built program.

import origins { History, Id, Tree }
import ./support/helpers { Run, Use, chain, flat, used, visible_trees }

test "merging a node with its own copy over and over stays small" {
  var run = Run.new("a(b)")
  var node = copy run.tree
  for _ in 0..100 { node = Tree.merged([Tree.copy_of(node), node], "x") }
  run.record("double", node)
  expect run.origin("x") == "a, b"
}

test "a merge that's doubled over and over stays small with a stranger in it" {
  var run = Run.new("a(b)")
  var node = Tree<Text>.merged([run.tree, Run.new("a(b)", "part.md").tree], "x")
  for _ in 0..100 { node = Tree.merged([Tree.copy_of(node), node], "x") }
  expect run.record("double", node) fails :other_history(_)
}

test "a long chain is folded in one pass" {
  var tree = chain(50_000)
  var history = History.new("main.md", edit tree)
  tree = tree.rewrite((take node) => Tree.merged([node], 0))
  history.record("fold", edit tree)
  expect history.origin(tree.id()).originals.size == 50_000
}

test "a long chain is folded with a value that's worked out from each node" {
  var tree = chain(200_000)
  var history = History.new("main.md", edit tree)
  tree = tree.rewrite((take node) => Tree.merged([node], total(node)))
  history.record("fold", edit tree)
  expect tree.value == 199_999 * 100_000
  expect history.origin(tree.id()).originals.size == 200_000
}

fn total(node: Tree<Int>) -> Int { node.value + node.children.sum(child => child.value) }

test "a merged node is cheap to duplicate, however much went into it" {
  count = 200_000
  var tree = flat(count)
  var history = History.new("main.md", edit tree), all = Tree.new(0)
  use = each(Use.all.filter(way => not way.is_merge))
  for child in tree.children {
    // The duplicate is merged while the node that it came from is still in use.
    var next = Tree.merged([used(all, use), child], 0)
    next.value = all.value + 1
    all = next
  }

  history.record("join", edit all)
  expect all.value == count and history.origin(all.id()).originals.size == count
}

// What else there is to work through, for each use or for each part.
type Setting =
  | nothing_else
  | unmarked_children
  | earlier_pass
  | later_pass
  | uses_merged_at_once
  | uses_merged_later
  | uses_pruned

// Anything that goes through all the parts for each use would take ten billion steps.
test "a merge takes time for its parts plus its uses, whatever is around it" {
  set_time_limit(60s)
  count = 100_000
  setting = each(Setting.all)
  var tree =
    Tree.new(0, List.filled(count, flat(if setting == :unmarked_children { 1 } else { 0 })))
  var history = History.new("main.md", edit tree)
  lines = tree.children.map(line => line.id())
  if setting == :earlier_pass { history.record("nothing", edit tree) }

  merge = Tree<Int>.merged(tree.children.map(line => Tree.kept(line, 0)), 0)
  tree.children = List.filled_by(count, at => used(merge, Use.all[at % Use.all.size]))
  if setting == :unmarked_children {
    for edit token in tree.children { token.children.push(Tree.new(0)) }
  }

  if setting == :uses_merged_at_once {
    tree.children = [Tree.merged(tree.children + [Tree.kept(tree, 0)], 0)]
  }

  history.record("split", edit tree)
  if setting == :uses_merged_later { tree.children = [Tree.merged(tree.children.take(), 0)] }
  if setting == :uses_pruned { tree.children.truncate(1) }
  if setting is :later_pass | :uses_merged_later | :uses_pruned {
    history.record("next", edit tree)
  }

  tokens = tree.children.map(token => token.id())
  for _ in 0..2 {
    expect history.origin(tokens[0]).originals.last_items(count) == lines
    expect history.fate(lines[count - 1]).outcome == :became(tokens)
    history.squash()
  }
}

test "the children of many joined lists are matched" {
  count = 50_000
  var tree = Tree.new(0, List.filled(count, Tree.new(0, [Tree.new(0), Tree.new(0)])))
  var history = History.new("main.md", edit tree), items = List<Tree<Int>>()
  last = tree.children[count - 1].children[1].id()
  for edit list in tree.children { items.append([list.children.take().remove(0), Tree.new(0)]) }
  tree = Tree.merged([tree], 0, items)
  history.record("join", edit tree)
  expect history.origin(tree.children[2 * count - 1].id()).originals == [last]
}

test "many nodes can share origins that each lost many children" {
  count = 50_000
  var tree = Tree.new(0, List.filled(2, flat(2 * count)))
  var history = History.new("main.md", edit tree)
  last = tree.children[1].children[2 * count - 1].id()
  tree.children = List.filled_by(count, at => {
    Tree.new(0, tree.children.map(list => list.children[2 * at]) + [Tree.new(0)])
  })

  history.record("zip", edit tree)
  expect history.origin(tree.children[count - 1].children[2].id()).originals == [last]
}

// Copying or reading the name once for each node would take a terabyte, or many minutes.
test "a long name costs a node nothing" {
  // The default limit is in steps, which count the whole name even where a comparison skips it.
  set_time_limit(30s)
  count = 100_000
  var tree = flat(count)
  var history = History.new("x".repeat(10_000_000), edit tree)
  original = copy tree
  tree.children = tree.children.map(child => Tree.merged([Tree.copy_of(child), child], 0))
  history.record("double", edit tree)
  for at, child in tree.children {
    [source] = history.origin(child.id()).originals else panic("expected one original")
    expect original.find(source)?.id() == history.id(0, 1 + at)
  }
}

// The names have the same size and differ only near the end, so even telling them apart is slow.
test "long names cost an included node nothing" {
  set_time_limit(30s)
  count = 50_000
  long = "x".repeat(10_000_000)
  var tree = flat(count), parts = List<History>()
  var history = History.new("{long}0.md", edit tree), originals = List<Id>()
  for number in 1..=2 {
    var part = flat(count)
    parts.push(History.new("{long}{number}.md", edit part))
    tree.children.append(take part.children)
  }

  for child in tree.children { originals.push(child.id()) }
  history.record("expand", edit tree, parts)
  for at, child in tree.children {
    expect history.origin(child.id()).originals == [originals[at]]
    expect history.fate(originals[at]).outcome == :became([child.id()])
  }
}

test "many passes that each include a file are quick to record and to squash" {
  count = 20_000
  var tree = Tree.new(0)
  var history = History.new("main.md", edit tree), originals = List<Id>()
  for number in 1..=count {
    var link = Tree.new(number)
    part = History.new("{number}.md", edit link)
    originals.push(link.id())
    tree = Tree.merged([tree, link], 0)
    history.record("expand", edit tree, [part])
  }

  expect history.origin(tree.id()).originals[1..] == originals
  history.squash()
  expect history.origin(tree.id()).originals[1..] == originals
  expect history.trail(tree.id()).size == 1
}

test "many small passes after a large one are squashed quickly" {
  var tree = flat(200_000)
  var history = History.new("main.md", edit tree)
  tree.children.truncate(5)
  for _ in 0..20_000 { history.record("step", edit tree) }
  history.squash()
  expect visible_trees(history) == [20_000]
}

type Bulk = in_first_tree | in_middle_tree | in_last_tree | in_inventors

test "a long history is quick to ask about and to squash, wherever its bulk is" {
  bulk = each(Bulk.all)
  count = 100_000
  var tree = flat(if bulk == :in_first_tree { count } else { 0 })
  var history = History.new("main.md", edit tree)
  for pass in 1..=count {
    tree.children.clear()
    if (bulk == :in_middle_tree and pass == count / 2)
        or (bulk == :in_last_tree and pass == count) {
      tree.children = List.filled(count, Tree.copy_of(tree))
    }

    if bulk == :in_inventors { tree = Tree.merged([tree, Tree.invented(0)], 0) }
    history.record("step", edit tree)
  }

  origin = history.origin(tree.id())
  expect origin.invented_by.size == if bulk == :in_inventors { count } else { 0 }
  history.squash()
  expect visible_trees(history) == [count] and history.origin(tree.id()) == origin
}
