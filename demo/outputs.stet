// Makes two outputs from one parse, each with a history of its own.

import origins { History, Tree }

data Output { tree: Tree<Text>, history: History }

// Each output starts a history under its own name, and its first pass includes the shared one.
fn convert(name: Str, source: Tree<Text>, shared: History, dropped: Str) -> Output {
  var tree = Tree<Text>("")
  var history = History.new(name, edit tree)
  tree = copy source
  tree.children.retain(node => node.value != dropped)
  history.record("select", edit tree, includes: [shared])
  Output { tree, history }
}

fn main() {
  var source = Tree<Text>("doc", [Tree("a"), Tree("b"), Tree("c")])
  shared = History.new("main.md", edit source)
  html = convert("html", source, shared, dropped: "a")
  pdf = convert("pdf", source, shared, dropped: "c")

  b = html.tree.children[0].id()
  Console.print("{html.history.origin(b).originals[0]}")  // node 2 of tree 0 in "main.md"
  _ = pdf.history.origin(b) catch e {
    Console.print("{e}")  // node 1 of tree 1 belongs to another history, "html"
  }
}
