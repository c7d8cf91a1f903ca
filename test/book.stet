// Includes many files side by side, and many inside each other, and asks about all of them.

import origins { History, Id, Tree }

const chapter_count = 5000
const chapter_size = 100
const depth = 1000

fn check_chapters(history: History, book: Tree<Int>, originals: [Id]) {
  nodes = book.nodes()[1..].map(node => node.id())
  if nodes.size != originals.size { panic("the book has lost some nodes") }
  for at, original in originals {
    origin = history.origin(nodes[at])
    if origin.originals != [original] or not origin.invented_by.is_empty() {
      panic("a node doesn't come from its own original")
    }

    if history.fate(original).outcome != :became([nodes[at]]) {
      panic("an original didn't become its own node")
    }
  }
}

fn wide() {
  var book = Tree(0), chapters = List<History>(), originals = List<Id>()
  var history = History.new("book.md", edit book)
  for number in 0..chapter_count {
    var tree = Tree(0, List.filled(chapter_size - 1, Tree(0)))
    var chapter = History.new("chapter {number}.md", edit tree)
    originals.append(tree.nodes().map(node => node.id()))
    for _ in 0..2 { chapter.record("nothing", edit tree) }
    book.children.push(tree)
    chapters.push(chapter)
  }

  history.record("expand", edit book, chapters)
  check_chapters(history, book, originals)
  history.squash()
  check_chapters(history, book, originals)
}

// Every file's history stays in use, so each has to share what it keeps of those inside it.
fn deep() {
  var link = Tree(0)
  var histories: List<History> = [History.new("last.md", edit link)]
  original = link.id()
  for number in 1..depth {
    var file = Tree(0, List.filled(chapter_size - 1, Tree(0)))
    var history = History.new("{number}.md", edit file)
    history.record("nothing", edit file)
    history.record("expand", edit link, histories[number - 1..])
    history.squash()
    histories.push(history)
  }

  first = histories[depth - 1]
  if first.origin(link.id()).originals != [original] { panic("the link's origin was lost") }
  if first.fate(original).outcome != :became([link.id()]) { panic("the link's fate was lost") }
  if first.trail(link.id()).size != depth - 1 { panic("the trail should have a hop for each file") }
}

fn main() {
  start = Clock.monotonic()
  wide()
  middle = Clock.monotonic()
  deep()
  end = Clock.monotonic()
  Console.print("{chapter_count} chapters in {middle - start}, {depth} deep in {end - middle}")
  if end - start >= 10s { panic("this should take under ten seconds") }
}
