// Passes that include other histories, and their refusals, such as for a repeated name.

import origins { History, Id, Problem, Tree }
import ./support/helpers { Run, Use, answers, expanded, pass_of, removed_by, stripped_part, used }

test "an included node is traced to its own file, and what's left out was removed" {
  part = stripped_part()
  main = expanded(part)
  expect main.history.origin(main.node("link").id()).originals == [part.history.id(0, 3)]
  expect main.origin("link") == "link" and main.fate("link") == "link"
  expect main.history.fate(part.history.id(0, 1)) == removed_by("part.md", 1, "strip")
  for id in [part.history.id(0, 0), part.history.id(0, 2), main.history.id(0, 2)] {
    expect main.history.fate(id) == removed_by("main.md", 1, "expand")
  }

  expect part.history.pass_count() == 1 and part.fate("body") == "body"
}

// Describes each hop of a node's trail.
fn hops(history: History, id: Id) -> List<Text> {
  history.trail(id).map(hop => {
    passes = "{hop.first_pass.history} {hop.first_pass.number}-{hop.last_pass.number}"
    sources = hop.sources.map(source => "{source.history} {source.tree}.{source.position}")
    "{passes} {hop.how} from {sources.join(", ")}"
  })
}

test "a trail goes on back through the included history" {
  main = expanded(stripped_part())
  expect hops(main.history, main.node("link").id())
    == ["main.md 1-1 kept from part.md 1.2", "part.md 1-1 kept from part.md 0.3"]
}

test "origins and hops are listed by history, each followed by those inside it" {
  var inner = Run.new("i(x)", "inner.md"), one = Run.new("o(y)", "one.md")
  inner.pass("number", "=i(=x +n)")
  one.pass("expand", "=o(=y =x =n)", [inner])
  two = Run.new("t(z)", "two.md")
  var main = Run.new("doc(w)")
  parts: List<Tree<Text>> = [
    two.node("z"),
    one.node("n"),
    one.node("x"),
    one.node("y"),
    main.node("w"),
    Tree.invented("v"),
  ]
  main.record("join", Tree.kept(main.tree, "doc", [Tree.merged(parts, "all")]), [one, two])

  expect main.origin("all") == "w, y, x, z, invented by join, invented by number"
  expect main.history.origin(main.node("all").id()).invented_by
    == [pass_of("main.md", 1, "join"), pass_of("inner.md", 1, "number")]
  expect hops(main.history, main.node("all").id()) == [
    "main.md 1-1 merged from main.md 0.1, one.md 1.1, one.md 1.2, one.md 1.3, two.md 0.1",
    "one.md 1-1 kept from one.md 0.1",
    "one.md 1-1 kept from inner.md 1.1",
    "one.md 1-1 kept from inner.md 1.2",
    "inner.md 1-1 kept from inner.md 0.1",
    "inner.md 1-1 invented from ",
  ]

  expect main.fate("x") == "all"
  expect main.history.fate(inner.original.id()) == removed_by("one.md", 1, "expand")
  expect main.fate(each("o", "t")) == "removed by join"
}

test "a guess in an included history is still a guess" {
  var part = Run.new("body(p q)", "part.md"), main = Run.new("doc(slot)")
  part.pass("rebuild", "=body(P =q)")
  main.pass("expand", "=doc(=P =q)", [part])
  if each(false, true) { main.history.squash() }
  expect main.origin("P") == "p (inferred)" and main.fate("p") == "P (inferred)"
  expect main.origin("q") == "q" and main.fate("q") == "q"
  expect main.fate(each("body", "slot")) == "removed by expand"
}

test "an unmarked node can be inferred to come from an included one" {
  var main = Run.new("doc(title slot)")
  main.pass("expand", "=doc(=title S(=p Q))", [Run.new("body(p q)", "part.md")])
  expect main.origin("S") == "body (inferred)" and main.origin("Q") == "q (inferred)"
  expect main.fate("slot") == "removed by expand (inferred)"
  expect main.origin("p") == "p" and main.fate("p") == "p"
}

test "an unmarked root comes from its own history's old root" {
  var main = Run.new("doc")
  main.pass("expand", "R(=p)", [Run.new("body(p)", "part.md")])
  expect main.origin("R") == "doc (inferred)"
    and main.fate("body") == "removed by expand (inferred)"
}

// The part after the main file has included it, and another file that then includes it too.
fn cut_and_included_again(edit part: Run) -> Run {
  part.pass("cut", "=body(=text)")
  part.history.squash()
  var other = Run.new("page", "other.md")
  other.pass("expand", "=page(=text)", [part])
  other
}

test "what's done to a history after it was included changes no answer" {
  var part = stripped_part()
  main = expanded(part)
  trees: List<Tree<Text>> = [part.original, part.tree, main.tree]
  before = answers(main.history, trees)
  other = cut_and_included_again(edit part)
  expect answers(main.history, trees) == before

  expect main.history.origin(part.tree.id()) fails :unknown_node(_)
  expect main.history.fate(part.tree.id()) fails :unknown_node(_)
  expect part.history.origin(main.tree.id()) fails :other_history(_)
  expect part.history.fate(main.original.id()) fails :other_history(_)
  expect other.history.fate(part.history.id(0, 3)) == removed_by("part.md", 2, "cut")
}

// Returns why a pass that uses this node is refused, and checks that the refusal changed nothing.
fn refusal(edit main: Run, take node: Tree<Text>, includes: [History]) -> Problem {
  before = (main.history.pass_count(), main.history.size(), main.fate("title"))
  var output = Tree<Text>.invented("x", [main.tree, node])
  main.history.record("expand", edit output, includes) catch e {
    expect (main.history.pass_count(), main.history.size(), main.fate("title")) == before
    expect output.id() fails :not_recorded
    expect output.children[0].id() == main.tree.id()
    return e
  }

  panic("the pass was recorded")
}

fn repeated(name: Str) -> Problem { :repeated_name(Frozen.of(copy name)) }

test "a refused pass includes nothing, and can be mended" {
  part = stripped_part()
  link = part.node("link")
  note = part.original.children[0]
  var main = Run.new("doc(title slot)")
  use = each(Use.all)
  expect refusal(edit main, used(link, use), []) == :other_history(link.id())
  expect refusal(edit main, used(note, use), [part.history]) == :not_in_latest_tree(note.id())
  expect refusal(edit main, link, [part.history, part.history]) == repeated("part.md")
  expect refusal(edit main, link, [part.history, Run.new("doc").history]) == repeated("main.md")
  expect refusal(edit main, link, [main.history]) == repeated("main.md")
  expect main.history.origin(link.id()) fails :other_history(_)
  expect part.history.pass_count() == 1 and part.fate("link") == "link"

  main.pass("expand", "=doc(=title =link)", [part])
  expect main.origin("link") == "link"
}

test "a history can't be included again, even inside another" {
  var part = stripped_part()
  var main = expanded(part)
  again = each(part.history, cut_and_included_again(edit part).history)

  // The node would be refused too, but names are looked at first.
  problem = refusal(edit main, main.original, [again])
  expect problem == repeated("part.md")
  expect "{problem}" == "the pass would include a second history called \"part.md\""
}

test "of several repeated names, the refusal has the first that repeats an earlier one" {
  a = Run.new("a", "a.md")
  b = Run.new("b", "b.md")
  var main = Run.new("doc(title)"), both = Run.new("both", "both.md")
  both.pass("expand", "=both", [b, a])
  expect refusal(edit main, a.tree, [a.history, b.history, both.history]) == repeated("b.md")
}

test "a repeated name is refused whether or not the caller asks" {
  x = Run.new("x", "x.md")
  y = Run.new("y", "y.md")
  var run = Run.new("doc(a b)")
  message = "the pass would include a second history called \"y.md\""
  expect run.record("expand", run.tree, [x, y, y, x]) fails e and "{e}" == message
  expect run.record_unless_idle("expand", run.tree, [x, y, y, x]) fails e and "{e}" == message
  expect run.history.pass_count() == 0
}

test "an included history's nodes are older ones, except in the pass that lists it" {
  part = stripped_part()
  text = part.node("text")
  var main = expanded(part), book = Run.new("book(title)", "book.md")
  expect refusal(edit main, used(text, each(Use.all)), []) == :not_in_latest_tree(text.id())
  expect refusal(edit book, text, [main.history]) == :not_in_latest_tree(text.id())
}

test "a node of a history that isn't included is refused in a pass that includes another" {
  stranger = Run.new("body", "other.md").tree
  var main = Run.new("doc(title)")
  expect refusal(edit main, stranger, [stripped_part().history]) == :other_history(stranger.id())
}

// Returns a main file that kept and copied the part's link, and then dropped the one that it kept.
fn linked_twice(edit part: Run) -> Run {
  for _ in 0..2 { part.pass("nothing", "=body(=link)") }
  var main = Run.new("doc(slot slot)")
  main.record("tidy", main.tree)
  main.pass("expand", "=doc(=link =link)", [part])
  expect main.fate("link") == "link, link"
  expect main.tree.children.map(link => main.history.trail(link.id())[0].how) == [:kept, :copied]
  main.record("prune", Tree.kept(main.tree, "doc", [main.tree.children[1]]))
  main
}

test "a full squash joins passes across an include, and those of the included history" {
  var part = Run.new("body(link)", "part.md")
  var main = linked_twice(edit part)
  size = main.history.size()
  main.history.squash()
  expect main.fate("link") == "link"
  expect main.history.fate(part.original.id()) == removed_by("main.md", 2, "expand")
  expect hops(main.history, main.node("link").id())
    == ["main.md 1-3 copied from part.md 2.1", "part.md 1-2 kept from part.md 0.1"]

  for id in [main.history.id(1, 0), main.history.id(2, 0), part.history.id(1, 0)] {
    expect main.history.origin(id) fails :squashed_away(_)
  }

  expect main.history.size() < size
  expect main.history.origin(part.tree.id()).originals == [part.original.id()]
  expect part.history.origin(part.history.id(1, 0)).originals == [part.original.id()]
}

test "a squash of a range leaves the included history's passes alone" {
  var part = Run.new("body(link)", "part.md")
  var main = linked_twice(edit part)
  main.history.squash_passes(1, 3)
  expect main.history.trail(main.node("link").id()).size == 3
  expect main.history.origin(part.history.id(1, 0)).originals == [part.original.id()]
}

test "two outputs that include one parse each answer for themselves" {
  main = Run.new("doc(a b c)")
  var html = Run.new("start", "html"), pdf = Run.new("start", "pdf")
  html.pass("select", "=doc(=b =c)", [main])
  pdf.pass("select", "=doc(=a =b)", [main])
  for output in [html, pdf] {
    expect output.history.origin(output.node("b").id()).originals == [main.node("b").id()]
  }

  a = main.node("a").id()
  expect html.history.fate(a) == removed_by("html", 1, "select")
  expect pdf.history.fate(a).outcome == :became([pdf.tree.children[0].id()])
  expect pdf.history.origin(html.node("b").id()) fails e
    and "{e}" == `node 1 of tree 1 belongs to another history, "html"`
}

test "an output's unmarked root comes from the node that it started on" {
  main = Run.new("doc(a)")
  var html = Run.new("start", "html")
  html.pass("select", "root(=a)", [main])
  expect html.origin("root") == "start (inferred)"
  expect "{html.history.origin(html.tree.id()).originals[0]}" == `node 0 of tree 0 in "html"`
  expect html.fate("doc") == "removed by select (inferred)" and html.origin("a") == "a"
  expect html.history.origin(html.node("a").id()).originals == [main.node("a").id()]
}
