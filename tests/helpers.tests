import origins { Tree }

// Reads a tree that's written as in "add(x neg(y))".
pub fn parse(text: Str) -> Tree<Text> {
  var open: List<Tree<Text>> = [Tree.new("")]
  spaced = text.replace("(", "( ").replace(")", " )")
  for word in spaced.words() {
    if word.strip_suffix("(") is some(name) {
      open.push(Tree.new(name))
      continue
    }

    node = if word == ")" { open.pop() else panic("unbalanced") } else { Tree<Text>.new(word) }
    open[open.size - 1].children.push(node)
  }

  open[0].children.remove(0)
}

// Writes a tree as `parse` reads it.
pub fn show(tree: Tree<Text>) -> Text {
  if tree.children.is_empty() { return tree.value }
  "{tree.value}({tree.children.map(show).join(" ")})"
}

// Returns a tree in which each node but the last has one child.
pub fn chain(size: Int) -> Tree<Int> {
  var tree = Tree.new(size - 1)
  for n in reverse 0..size - 1 { tree = Tree.new(n, [tree]) }
  tree
}
