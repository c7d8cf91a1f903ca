// Takes a wide tree through many passes, of which only three do more than edit values.

import origins { History, Tree }

const child_count = 10_000
const pass_count = 300

fn check_alike(history: History, plain: History) {
  if history.pass_count() != 3 { panic("the history should have three passes") }
  if history.size() != plain.size() { panic("the passes that were left out take space") }
  for tree in 0..=3 {
    for position in 0..=child_count {
      id = history.id(tree, position)
      if history.origin(id) != plain.origin(id) { panic("{id} has another origin") }
      if history.fate(id) != plain.fate(id) { panic("{id} has another fate") }
      trail = history.trail(id)
      if trail != plain.trail(id) { panic("{id} has another trail") }
      if trail.size != tree { panic("{id} should have a hop for each swap") }
    }
  }
}

fn main() {
  start = Clock.monotonic()
  var tree = Tree(0, List.filled(child_count, Tree(0)))
  var history = History.new("main.md", edit tree)

  // This history is given just the passes that swap.
  var plain_tree = copy tree, plain = copy history
  for number in 1..=pass_count {
    is_idle = number % 100 != 0
    if is_idle {
      for edit child in tree.children { child.value += 1 }
    } else {
      tree.children.swap(0, 1)
      plain_tree.children.swap(0, 1)
      plain.record("pass {number}", edit plain_tree)
    }

    recording = history.record_unless_idle("pass {number}", edit tree)
    if (recording == :left_out) != is_idle { panic("pass {number} was wrongly {recording}") }
  }

  if tree.nodes().map(node => node.id()) != plain_tree.nodes().map(node => node.id()) {
    panic("the final nodes have other ids")
  }

  if tree.children.any(child => child.value != pass_count - 3) { panic("an edit was lost") }
  check_alike(history, plain)
  time = Clock.monotonic() - start
  Console.print("{pass_count} passes over {child_count} children in {time}")
  if time >= 10s { panic("this should take under ten seconds") }
}
