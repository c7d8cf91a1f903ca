// Lemmas that say that recording an idle pass would have changed no origin or fate.

part of origins

// Whether the last pass kept each of a history's final nodes in its place, and included nothing.
internal spec fn History.adds_idle_pass(self, before: History, marks: [trees.Mark]) -> Bool {
  before.keeps_in_place(marks)
    and @family.own.latest_size() == marks.size
    and @has_just(before, [])
    and @goes_on_from(before, marks)
    and every position, mark in marks {
      @reports_mark(before, [], @id(@pass_count(), position), mark)
    }
}

internal proof fn idle_pass_keeps_origin(
  before: History,
  after: History,
  marks: [trees.Mark],
  node: Id,
  later: Id,
) {
  require after.adds_idle_pass(before, marks), before.is_final(node)
  require later == after.id(after.pass_count(), node.position)

  claim after.is_final(later) and after.guesses(later) == before.guesses(node)
  claim every original: Id {
    after.traces(later, original) == before.traces(node, original)
  }

  claim every pass: Pass { after.credits(later, pass) == before.credits(node, pass) }

  spec mark = marks[node.position]
  prove every source: Id { mark.names(source) == (source == node) }
}

internal proof fn idle_pass_keeps_fate(
  before: History,
  after: History,
  marks: [trees.Mark],
  original: Id,
) {
  require after.adds_idle_pass(before, marks), before.is_original(original)

  claim after.is_original(original) and after.doubts(original) == before.doubts(original)
  claim every pass: Pass {
    after.removes(pass, original) == before.removes(pass, original)
  }

  // Each final node keeps its origin, so what was left of the original is still there.
  prove every node: Id {
    if before.traces(node, original) {
      after.traces(after.id(after.pass_count(), node.position), original)
    }
  } by {
    idle_pass_keeps_origin(before, after, marks, node, after.id(after.pass_count(), node.position))
  }

  spec step = after.family.own.steps[after.family.own.steps.size - 1]
  prove every position: Int { not step.is_guess(position) }
}
