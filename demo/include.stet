// Includes one file in another, and blames a broken link on the included file's line.

import origins { History, Tree }

data Line { text: Text, number: Int }

fn parse(source: Str) -> Tree<Line> {
  var file = Tree(Line { text: "", number: 0 })
  for index, text in source.lines() { file.children.push(Tree(Line { text, number: index + 1 })) }
  file
}

fn main() {
  var book = parse("# Book\n@include part.md"), part = parse("% A draft\nSee [nowhere].")
  var history = History.new("book.md", edit book), part_history = History.new("part.md", edit part)
  files = Map<Text, Tree<Line>>.of_pairs([("book.md", book), ("part.md", part)])

  part.children.retain(line => not line.value.text.starts_with("%"))
  part_history.record("strip", edit part)

  // The pass uses the part's nodes like its own, and lists the part's history.
  book.children.pop()
  book.children.append(take part.children)
  history.record("expand", edit book, includes: [part_history])

  for node in book.nodes() {
    if not node.value.text.contains("[nowhere]") { continue }
    for id in history.origin(node.id()).originals {
      line = files[id.history.value].find(id) else panic("the history began with this tree")
      Console.print("{id.history}:{line.value.number}: broken link")  // part.md:2: broken link
    }
  }
}
