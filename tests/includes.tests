import origins { Fate, History, Id, Tree }
import ./helpers { Run, Use, pass_of, show, used }

fn stripped_part() -> Run {
  var part = Run.new("body(note text link)", "part.md")
  part.pass("strip", "=body(=text =link)")
  part
}

fn expanded(part: Run) -> Run {
  var main = Run.new("doc(title slot)")
  main.pass("expand", "=doc(=title =link)", [part])
  main
}

fn removed_by(history: Str, number: Int, name: Str) -> Fate {
  Fate { outcome: :removed_by(pass_of(history, number, name)), is_inferred: false }
}

test "an included node is traced to its own file, and what's left out was removed" {
  part = stripped_part()
  main = expanded(part)
  expect main.history.origin(main.node("link").id()).originals == [part.history.id(0, 3)]
  expect main.origin("link") == "link" and main.fate("link") == "link"
  expect main.history.fate(part.history.id(0, 1)) == removed_by("part.md", 1, "strip")
  for id in [part.history.id(0, 0), part.history.id(0, 2), main.history.id(0, 2)] {
    expect main.history.fate(id) == removed_by("main.md", 1, "expand")
  }

  expect part.history.pass_count() == 1 and part.fate("body") == "body"
}

test "origins are listed by history, each followed by those inside it" {
  var inner = Run.new("i(x)", "inner.md"), one = Run.new("o(y)", "one.md")
  inner.pass("number", "=i(=x +n)")
  one.pass("expand", "=o(=y =x =n)", [inner])
  two = Run.new("t(z)", "two.md")
  var main = Run.new("doc(w)")
  parts: List<Tree<Text>> = [
    two.node("z"),
    one.node("n"),
    one.node("x"),
    one.node("y"),
    main.node("w"),
    Tree.invented("v"),
  ]
  main.record("join", Tree.kept(main.tree, "doc", [Tree.merged(parts, "all")]), [one, two])

  expect main.origin("all") == "w, y, x, z, invented by join, invented by number"
  expect main.history.origin(main.node("all").id()).invented_by
    == [pass_of("main.md", 1, "join"), pass_of("inner.md", 1, "number")]
  expect main.fate("x") == "all"
  expect main.history.fate(inner.original.id()) == removed_by("one.md", 1, "expand")
  expect main.fate(each("o", "t")) == "removed by join"
}

test "a guess in an included history is still a guess" {
  var part = Run.new("body(p q)", "part.md"), main = Run.new("doc(slot)")
  part.pass("rebuild", "=body(P =q)")
  main.pass("expand", "=doc(=P =q)", [part])
  if each(false, true) { main.history.squash() }
  expect main.origin("P") == "p (inferred)" and main.fate("p") == "P (inferred)"
  expect main.origin("q") == "q" and main.fate("q") == "q"
  expect main.fate(each("body", "slot")) == "removed by expand"
}

test "an unmarked node can be inferred to come from an included one" {
  var main = Run.new("doc(title slot)")
  main.pass("expand", "=doc(=title S(=p Q))", [Run.new("body(p q)", "part.md")])
  expect main.origin("S") == "body (inferred)" and main.origin("Q") == "q (inferred)"
  expect main.fate("slot") == "removed by expand (inferred)"
  expect main.origin("p") == "p" and main.fate("p") == "p"
}

test "an unmarked root comes from its own history's old root" {
  var main = Run.new("doc")
  main.pass("expand", "R(=p)", [Run.new("body(p)", "part.md")])
  expect main.origin("R") == "doc (inferred)"
    and main.fate("body") == "removed by expand (inferred)"
}
