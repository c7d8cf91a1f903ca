// README.md's first example.

import origins { History, Tree }

fn main() {
  // This is 6 / (2 - 2). A node's value can be of any type, such as a record with a line number.
  var tree = Tree<Text>("/", [Tree("6"), Tree("-", [Tree("2"), Tree("2")])])
  var history = History.new("sum.txt", edit tree)  // This gives each node an id.
  original = copy tree

  // A pass is ordinary code. Record each one when it's done.
  tree =
    tree.rewrite((take node) => if node.value == "-" { Tree.merged([node], "0") } else { node })
  history.record("fold", edit tree)
  tree.children.remove(0)
  history.record("prune", edit tree)
  history.squash()  // This is optional, and saves space.

  // Ask where a final node came from.
  origin = history.origin(tree.children[0].id())
  values = origin.originals.filter_map(id => original.find(id)?.value)
  Console.print("The 0 came from {values.join(", ")}.")

  // Ask what became of an original.
  fate = history.fate(original.children[0].id())
  if fate.outcome is :removed_by(pass) {
    doubt = if fate.is_inferred { "probably" } else { "certainly" }
    Console.print("The 6 was {doubt} removed by {pass.name}.")
  }
}
