// Takes a wide, a bushy and a deep tree through ten passes, and asks about every node before and
// after a squash. A step that had become quadratic would take hours here.

import origins { History, Id, Tree }

const node_count = 200_000

// Each node has `width` children, until the nodes run out.
fn tree_of_width(width: Int) -> Tree<Int> {
  var nodes = List.filled_by(node_count, n => Tree(n))
  while nodes.size > 1 {
    child = nodes.remove(nodes.size - 1)
    nodes[(nodes.size - 1) / width].children.push(child)
  }

  nodes.remove(0)
}

// Changes one node in ten, and chooses different ones in each pass.
fn change(take node: Tree<Int>, pass: Int) -> Tree<Int> {
  var changed = node
  value = changed.value
  if value % 10 != pass % 10 { return changed }
  children = changed.children.take()
  match value / 10 % 4 {
    0 => Tree(value, children)
    1 => Tree.invented(value, children)
    2 => Tree.merged([changed, Tree.invented(0)], value, children)
    else => Tree.kept(changed, value, children + [Tree.copy_of(changed)])
  }
}

// Returns every link from a final node to an original, having checked it in both directions.
fn links(history: History, final_size: Int) -> List<(Int, Int)> {
  var backward = List<(Int, Int)>(), forward = List<(Int, Int)>()
  for position in 0..final_size {
    origin = history.origin(history.id(history.pass_count(), position))
    if origin.originals.is_empty() and origin.invented_by.is_empty() {
      panic("a node has no origin")
    }

    for original in origin.originals { backward.push((position, original.position)) }
  }

  for position in 0..node_count {
    :became(nodes) = history.fate(history.id(0, position)).outcome else continue
    for node in nodes { forward.push((node.position, position)) }
  }

  if forward.sorted() != backward { panic("the two directions disagree") }
  backward
}

fn main() {
  for width in [node_count, 3, 1] {
    var tree = tree_of_width(width)
    start = Clock.monotonic()
    var history = History.new("main.md", edit tree)
    for pass in 1..=10 {
      tree = tree.rewrite((take node) => change(node, pass))
      history.record("pass {pass}", edit tree)
    }

    recorded = Clock.monotonic()
    before = links(history, tree.nodes().size)
    size = history.size()
    asked = Clock.monotonic()
    history.squash()
    squashed = Clock.monotonic()
    if links(history, tree.nodes().size) != before { panic("squashing changed an origin") }
    if history.size() > size / 5 { panic("squashing saved too little") }
    Console.print("width {width}: recorded in {recorded - start}, asked in {asked - recorded}")
    Console.print("  squashed from {size} to {history.size()} numbers in {squashed - asked}")
  }
}
