// Lemmas about following nodes through a chain, and about joining its steps.

part of chains

proof fn extend_both(a: [Step], b: [Step], step: Step) {
  require gives_same_answers(a, b), shrinkage(a) == shrinkage(b)

  claim gives_same_answers(a + [step], b + [step])
}

// What some nodes lead back to, in terms of their sources in the last step.
proof fn step_back(before: [Step], steps: [Step], nodes: [Int], sources: [Int]) {
  require steps.size > 0, identical(before, steps[..steps.size - 1])

  spec step = steps[steps.size - 1]

  require every source: Int {
    sources.has(source) == any node in nodes { step.sources.has(node, source) }
  }

  claim shrinkage(steps) == shrinkage(before) + step.input_size() - step.output_size()
  claim every entry: Int {
    (any node in nodes { descends(steps, node, entry) })
      == ((any node in nodes {
        node >= step.output_size() and entry == node + shrinkage(steps)
      }) or any source in sources { descends(before, source, entry) })
  }

  claim every pass: Int {
    (any node in nodes { is_invented_by(steps, node, pass) })
      == ((any node in nodes { step.inventors.has(node, pass) })
        or any source in sources { is_invented_by(before, source, pass) })
  }

  claim (any node in nodes { rests_on_guess(steps, node) })
    == ((any node in nodes { step.is_guess(node) })
      or any source in sources { rests_on_guess(before, source) })
}

// How far some entries get, in terms of what's left of them before the last step.
proof fn step_forward(before: [Step], steps: [Step], entries: [Int], nodes: [Int]) {
  require steps.size > 0, identical(before, steps[..steps.size - 1])
  require every at: Int {
    nodes.has(at) == any entry in entries { descends(before, at, entry) }
  }

  spec step = steps[steps.size - 1]
  claim if every entry in entries { not is_waiting(steps, entry) } {
    every at: Int {
      (any entry in entries { descends(steps, at, entry) })
        == any node in nodes { step.sources.has(at, node) }
    }
  }

  claim every tree: Int {
    (any entry in entries { lasts(steps, entry, tree) })
      == ((any entry in entries { lasts(before, entry, tree) })
        or any node in nodes { step.lasts(node, tree) })
  }

  claim (any entry in entries { is_doubted(steps, entry) })
    == ((any entry in entries { is_doubted(before, entry) })
      or any node in nodes { step.doubts(node) })
}

// A node that's waiting has no past.
pub proof fn waiting_has_no_past(steps: [Step]) {
  claim every node: Int, pass: Int {
    if is_invented_by(steps, node, pass) {
      steps.size > 0 and node < steps[steps.size - 1].output_size()
    }
  }

  claim every node: Int {
    if rests_on_guess(steps, node) {
      steps.size > 0 and node < steps[steps.size - 1].output_size()
    }
  }
}

// Whether one chain is the other with its last two steps joined.
spec fn joins_last_two(apart: [Step], joined: [Step]) -> Bool {
  at = joined.size - 1
  at >= 0
    and apart.size == at + 2
    and is_chain(apart)
    and identical(apart[..at], joined[..at])
    and joined[at].does_both(apart[at], apart[at + 1])
}

proof fn join_keeps_links(apart: [Step], joined: [Step]) {
  require joins_last_two(apart, joined)

  spec at = joined.size - 1
  claim every node: Int, entry: Int {
    descends(joined, node, entry) == descends(apart, node, entry)
  }

  follows_links(apart[..at + 1], apart[at + 1].input_size())

  // A path through both steps is one link of the joined step.
  prove every node: Int, middle: Int, source: Int {
    if apart[at + 1].sources.has(node, middle) and apart[at].links(middle, source) {
      joined[at].sources.has(node, source)
    }
  }
}

proof fn join_keeps_origins(apart: [Step], joined: [Step]) {
  require joins_last_two(apart, joined)

  spec at = joined.size - 1
  claim every node: Int, pass: Int {
    is_invented_by(joined, node, pass) == is_invented_by(apart, node, pass)
  }

  claim every node: Int { rests_on_guess(joined, node) == rests_on_guess(apart, node) }

  waiting_has_no_past(apart[..at])
  spec first = apart[..apart.size - 1]
  prove every middle: Int, pass: Int {
    is_invented_by(first, middle, pass)
      == (apart[at].inventors.has(middle, pass) or any source: Int {
        apart[at].links(middle, source) and is_invented_by(apart[..at], source, pass)
      })
  }

  prove every middle: Int {
    rests_on_guess(first, middle)
      == (apart[at].is_guess(middle) or any source: Int {
        apart[at].links(middle, source) and rests_on_guess(apart[..at], source)
      })
  }

  prove every node: Int, middle: Int, source: Int {
    if apart[at + 1].sources.has(node, middle) and apart[at].links(middle, source) {
      joined[at].sources.has(node, source)
    }
  }
}

// The nodes that are still waiting come from themselves, as if the last step had kept them.
proof fn follows_links(steps: [Step], count: Size) {
  require is_chain(steps), steps.size > 0

  spec step = steps[steps.size - 1]
  spec before = steps[..steps.size - 1]
  claim every node: Int, entry: Int {
    if node < count {
      descends(steps, node, entry)
        == any source: Int { step.links(node, source) and descends(before, source, entry) }
    }
  }

  prove every node in step.output_size()..count {
    step.links(node, node + step.input_size() - step.output_size())
  }
}

proof fn join_keeps_fates(apart: [Step], joined: [Step]) {
  require joins_last_two(apart, joined)

  spec at = joined.size - 1
  claim every entry: Int, tree: Int { lasts(joined, entry, tree) == lasts(apart, entry, tree) }

  claim every entry: Int { is_doubted(joined, entry) == is_doubted(apart, entry) }

  follows_links(apart[..at + 1], apart[at + 1].input_size())
}

// Whether nothing is left of an entry, and the first steps say all that there is to say of it.
spec fn ends_within(steps: [Step], count: Int, entry: Int) -> Bool {
  0 <= count <= steps.size
    and (every node: Int { not descends(steps, node, entry) })
    and (every tree: Int {
      lasts(steps, entry, tree) == lasts(steps[..count], entry, tree)
    })
    and is_doubted(steps, entry) == is_doubted(steps[..count], entry)
}

pub spec fn is_untouched(steps: [Step], entry: Int) -> Bool {
  (every node: Int {
    descends(steps, node, entry) == (node == entry - shrinkage(steps))
  })
    and (every tree: Int { not lasts(steps, entry, tree) })
    and not is_doubted(steps, entry)
}

pub proof fn waiting_changes_nothing(steps: [Step], entry: Int) {
  require is_chain(steps), is_waiting(steps, entry)

  claim is_untouched(steps, entry)

  if steps.size > 0 { waiting_changes_nothing(steps[..steps.size - 1], entry) }
}

// Once nothing is left of an entry, no later step brings it back.
proof fn stays_gone(steps: [Step], count: Int, entry: Int) {
  require is_chain(steps), 0 <= count <= steps.size, not is_waiting(steps[..count], entry)
  require every node: Int { not descends(steps[..count], node, entry) }

  claim ends_within(steps, count, entry) and not is_waiting(steps, entry)

  if count < steps.size { stays_gone(steps[..steps.size - 1], count, entry) }
}

// No node is credited to a pass that comes after the chain.
pub proof fn inventors_have_run(steps: [Step]) {
  require is_chain(steps)

  claim every node: Int, pass: Int {
    if is_invented_by(steps, node, pass) {
      steps.size > 0 and pass <= steps[steps.size - 1].last_pass
    }
  }

  if steps.size > 0 { inventors_have_run(steps[..steps.size - 1]) }
}

// An entry gets as far as the chain's last tree exactly when a node of that tree descends from
// it.
pub proof fn survivors_last(steps: [Step], entry: Int) {
  require is_chain(steps), not is_waiting(steps, entry)

  spec end = steps[steps.size - 1].last_pass
  claim every tree: Int {
    if lasts(steps, entry, tree) { tree <= end }
  }

  claim lasts(steps, entry, end) == any node: Int { descends(steps, node, entry) }
  claim if lasts(steps, entry, end) {
    every tree: Int {
      if tree <= end { lasts(steps, entry, tree) }
    }
  }

  spec before = steps[..steps.size - 1]
  if is_waiting(before, entry) {
    waiting_changes_nothing(before, entry)
  } else {
    survivors_last(before, entry)
  }

  // Naming what the last step does saves the prover a long search.
  spec step = steps[steps.size - 1]
  prove every node: Int {
    step.lasts(node, end) == any later: Int { step.sources.has(later, node) }
  }
}

// Links lead from nodes to entries and back, and never to a position that there isn't.
pub proof fn stays_in_range(steps: [Step]) {
  require is_chain(steps)

  claim every node: Int, entry: Int {
    if descends(steps, node, entry) { (node >= 0) == (entry >= 0) }
  }

  claim steps.size == 0 or steps[steps.size - 1].output_size() + shrinkage(steps) >= 0

  if steps.size > 0 { stays_in_range(steps[..steps.size - 1]) }
}
