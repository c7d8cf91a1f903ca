// Converts a few lines of Markdown to HTML in four passes. It only finds the broken link at the
// end, and still blames the right lines.

import origins { History, Id, Tree }

const manual = """
  # Setup
  <!-- Check this with support. -->
  Unpack the kit, and then see
  [Tuning] for the rest.
  # Usage
  Plug it in.
  """

type Kind = document | heading | text | comment | contents
data Block { kind: Kind, text: Text = "", line_number: Int? = none }
data Element { tag: Text, text: Text }

fn parse(source: Str) -> Tree<Block> {
  var document = Tree(Block { kind: :document })
  for index, line in source.lines() {
    kind: Kind = if line.starts_with("# ") {
      :heading
    } else if line.starts_with("<!--") {
      :comment
    } else {
      :text
    }

    document.children.push(Tree(Block {
      kind,
      text: line.trim_prefix("# "),
      line_number: index + 1,
    }))
  }

  document
}

// A pass doesn't have to say what it keeps or removes.
fn strip_comments(edit document: Tree<Block>) {
  document.children.retain(block => block.value.kind != :comment)
}

fn join_lines(edit document: Tree<Block>) {
  for block in take document.children.take() {
    if block.value.kind == :text and document.children.last()?.value.kind == :text {
      previous = document.children.remove(document.children.size - 1)
      joined = Block { kind: :text, text: "{previous.value.text} {block.value.text}" }
      document.children.push(Tree.merged([previous, block], joined))
    } else {
      document.children.push(block)
    }
  }
}

fn add_contents(edit document: Tree<Block>) {
  headings = document.children.filter(block => block.value.kind == :heading)
  entries = headings.map(heading => Tree.copy_of(heading))
  document.children.insert(0, Tree.invented(Block { kind: :contents }, entries))
}

// This pass marks nothing, so every origin and fate that goes through it is a guess.
fn to_html(block: Tree<Block>, is_entry: Bool = false) -> Tree<Element> {
  tag = match block.value.kind {
    :document => "body"
    :contents => "nav"
    :heading => if is_entry { "a" } else { "h1" }
    :text | :comment => "p"
  }

  children = block.children.map(child => to_html(child, is_entry: block.value.kind == :contents))
  Tree(Element { tag, text: block.value.text }, children)
}

// Returns the name in the element's [link], if no heading has that name.
fn broken_link(element: Element, page: Tree<Element>) -> Text? {
  name = (try element.text.cut('[').1).cut(']').0
  if page.nodes().any(node => node.value == Element { tag: "h1", text: name }) { return none }
  name
}

fn describe_origin(history: History, original: Tree<Block>, id: Id) -> Text {
  origin = history.origin(id)
  var places = origin.originals.map(source => {
    block = original.find(source) else panic("the history began with this tree")
    if block.value.line_number is some(number) { "line {number}" } else { "the document" }
  })

  places.append(origin.invented_by.map(pass => "the pass '{pass.name}'"))
  places.join(" and ") + caveat(origin.is_inferred)
}

fn describe_fate(history: History, page: Tree<Element>, id: Id) -> Text {
  fate = history.fate(id)
  words = match fate.outcome {
    :removed_by(pass) => "was removed by the pass '{pass.name}'"
    :became(ids) => {
      tags = ids.map(node => page.find(node)?.value.tag else panic("the page is the latest tree"))
      "became <{tags.join("> and <")}>"
    }
  }

  words + caveat(fate.is_inferred)
}

fn caveat(is_inferred: Bool) -> Str {
  if is_inferred { " (a guess)" } else { "" }
}

fn main() {
  var document = parse(manual)
  var history = History.new("manual.md", edit document)
  original = copy document

  strip_comments(edit document)
  history.record("strip comments", edit document)
  join_lines(edit document)
  history.record("join lines", edit document)
  add_contents(edit document)
  history.record("add contents", edit document)
  var page = to_html(document)
  history.record("to html", edit page)
  history.squash()

  for node in page.nodes() {
    name = broken_link(node.value, page) else continue
    Console.print(
      "error: no heading is called {name}, at {describe_origin(history, original, node.id())}"
    )
  }

  Console.print("<nav> came from {describe_origin(history, original, page.children[0].id())}")
  for line in original.children {
    Console.print("'{line.value.text}' {describe_fate(history, page, line.id())}")
  }
}
