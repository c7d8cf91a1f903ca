// Lemmas about what recording one more pass does to a history's answers.

part of origins

proof fn link_follows_mark(
  before: History,
  after: History,
  position: Int,
  link: steps.Link,
  mark: trees.Mark,
) {
  require adds_one_pass(before, after),
    stores(after.family.own.steps[before.family.own.steps.size], position, link)
  require if mark is :unmarked {
    link.how == :inferred
  } else {
    linking.says_the_same(link, mark, before.next_input([]))
  }

  require every source: Id {
    if mark.names(source) { before.is_final(source) }
  }

  claim after.follows_mark(before, after.id(after.pass_count(), position), mark)

  if mark is :unmarked { return }
  chains.inventors_have_run(before.family.own.steps)
  step = after.family.own.steps[before.family.own.steps.size]
  prove every source: Int {
    step.sources.has(position, source) == mark.names(before.id(before.pass_count(), source))
  }
}

proof fn blame_is_added(before: History, after: History, original: Id) {
  require adds_one_pass(before, after), before.is_original(original)

  claim after.adds_blame(before, original)

  remains_descend(before, original)
  chains.survivors_last(after.family.own.steps, original.position)
  if before.family.own.steps.size > 0 {
    chains.survivors_last(before.family.own.steps, original.position)
  }
}

proof fn doubt_is_added(before: History, after: History, original: Id) {
  require adds_one_pass(before, after), before.is_original(original)
  require every node: Int {
    after.family.own.steps[before.family.own.steps.size].doubts(node)
      == after.family.own.steps[before.family.own.steps.size].hops_cast_doubt_on(node)
  }

  claim after.adds_doubt(before, original)

  prove every position: Int {
    chains.descends(before.family.own.steps, position, original.position)
      == before.traces(before.id(before.pass_count(), position), original)
  }
}

proof fn remains_descend(history: History, original: Id) {
  require history.is_original(original)

  claim history.has_remains(original) == any node: Int {
    chains.descends(history.family.own.steps, node, original.position)
  }

  prove every position: Int {
    chains.descends(history.family.own.steps, position, original.position)
      == history.traces(history.id(history.pass_count(), position), original)
  }
}

spec fn adds_one_pass(before: History, after: History) -> Bool {
  after.family.own.steps.size == before.family.own.steps.size + 1
    and identical(after.family.own.steps[..before.family.own.steps.size], before.family.own.steps)
    and after.pass_count() == before.pass_count() + 1
    and after.family.own.pass_names[..before.pass_count()] == before.family.own.pass_names
    and after.family.own.name == before.family.own.name
    and after.family.own.original_size == before.family.own.original_size
}

spec fn stores(step: Step, position: Int, link: steps.Link) -> Bool {
  0 <= position < step.output_size()
    and step.hows[position] == link.reported_how()
    and step.sources.row(position) == link.sources
    and step.inventors.row(position) == if link.is_invented { [step.last_pass] } else { [] }
}
