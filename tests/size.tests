// What `size()` counts. squashing.tests checks what a squash saves.

import ./support/helpers { Run, expanded, stripped_part }

test "a history's size is that of all its passes" {
  var run = Run.new("a(b)")
  expect run.history.size() == 0

  // Each pass stores 3 numbers for an output node, and 2 for an input node and for a link.
  run.pass("first", "=a(=b)")
  run.pass("second", "=a")
  expect run.history.size() == (6 + 4 + 4) + (3 + 4 + 2)
}

test "a history's size counts those inside it" {
  part = stripped_part()
  main = expanded(part)
  var book = Run.new("book", "book.md")
  book.pass("expand", "=book", [main])

  // Each pass stores 3 numbers for an output node, and 2 for an input node and for a link.
  expect main.history.size() == part.history.size() + (9 + 12 + 6)
  expect book.history.size() == main.history.size() + (3 + 8 + 2)
}
