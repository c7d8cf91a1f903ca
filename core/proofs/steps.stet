// What the proof of a join keeps track of.

part of steps

// Whether these are a joined step's rows for the next step's first `count` nodes.
spec fn Step.is_joined_up_to(
  self,
  next: Step,
  count: Int,
  hows: [How],
  sources: Rows,
  inventors: Rows,
) -> Bool {
  hows.size == count
    and sources.size() == count
    and inventors.size() == count
    and (every node in 0..count { sources.row(node).size > 0 or inventors.row(node).size > 0 })
    and (every node in 0..count { (hows[node] == :inferred) == @guesses_across(next, node) })
    and (every node: Int, source: Int {
      sources.has(node, source) == (node < count and @links_across(next, node, source))
    })
    and (every node: Int, pass: Int {
      inventors.has(node, pass) == (node < count and @credits_across(next, node, pass))
    })
    // Dropping repeated links can only make the step smaller than its limit.
    and 3 * count + 2 * @input_size() + 2 * sources.item_count() + inventors.item_count()
      <= @size_across(next, count)
}

// How many numbers a joined step would store if it had only the next step's first `count` nodes,
// and dropped no repeated links.
spec fn Step.size_across(self, next: Step, count: Int) -> Int {
  if not 0 < count <= next.output_size() { return 2 * @input_size() }
  middles = next.sources.row(count - 1)
  @size_across(next, count - 1)
    + 3
    + 2 * @sources.total_size(middles)
    + @inventors.total_size(middles)
    + next.inventors.row(count - 1).size
}

proof fn rows_have_the_links(step: Step, node: Int) {
  require 0 <= node < step.output_size()

  claim every source: Int {
    step.sources.has(node, source) == step.sources.row(node).has(source)
  }

  claim every pass: Int {
    step.inventors.has(node, pass) == step.inventors.row(node).has(pass)
  }
}
