// Lemmas about what recording one more pass does to a history's answers.

part of origins

spec fn are_families_of(others: [read Family], includes: [History]) -> Bool {
  others.size == includes.size
    and every at in 0..others.size { identical(others[at], includes[at].family) }
}

proof fn input_is_latest_trees(
  history: History,
  includes: [History],
  others: [read Family],
  input: linking.Input,
) {
  require are_families_of(others, includes), history.family.has_input(input, others)

  claim every id: Id {
    input.has(id) == (history.is_final(id) or any other in includes { other.is_final(id) })
  }
}

// Whether the last step has a link for each mark, which says what the mark does.
spec fn History.has_links(self, input: linking.Input, marks: [trees.Mark], links: [Link]) -> Bool {
  step = @family.own.steps.last() else return false
  step.output_size() == marks.size and links.size == marks.size and every position, mark in marks {
    step.stores(position, links[position])
      and if mark is :unmarked {
        links[position].how == :inferred
      } else {
        linking.says_the_same(links[position], mark, input)
      }
  }
}

// Whether the last pass made a node from just those of a history's final nodes that a mark names.
spec fn History.is_made_as_marked(
  self,
  before: History,
  start: Int,
  position: Int,
  mark: trees.Mark,
) -> Bool {
  every source: Int {
    @family.made_from(position, before.family, start, source)
      == (before.is_final(before.id(before.pass_count(), source))
        and mark.names(before.id(before.pass_count(), source)))
  }
}

// Whether a history's members are the first's from `base` on, with the same originals and passes,
// apart from the last pass.
spec fn History.has_members_of(self, before: History, base: Int) -> Bool {
  every member in 0..=before.family.included.size {
    @family.has_member(base + member)
      and @family.log(base + member).name == before.family.log(member).name
      and (every id: Id {
        @family.log(base + member).has_original(id) == before.family.log(member).has_original(id)
      })
      and (every pass: Pass {
        before.family.log(member).has_pass(pass)
          == (@family.log(base + member).has_pass(pass) and not @is_last_pass(pass))
      })
  }
}

proof fn members_are_kept(after: History, before: History, base: Int, start: Int) {
  require after.family.continues(before.family, base, start)

  claim after.has_members_of(before, base)
}

// Whether the originals and passes that have one of a history's names are just its own, apart from
// the last pass.
spec fn History.has_all_of(self, before: History) -> Bool {
  (every id: Id {
    before.is_original(id) == (before.knows(id.history) and @is_original(id))
  })
    and every pass: Pass {
      before.has_pass(pass)
        == (before.knows(pass.history) and @has_pass(pass) and not @is_last_pass(pass))
    }
}

proof fn all_is_kept(after: History, before: History, base: Int) {
  require after.has_members_of(before, base)

  claim after.has_all_of(before)

  families.names_differ(after.family)
}

proof fn original_goes_on(
  after: History,
  before: History,
  base: Int,
  start: Int,
  member: Int,
  original: Id,
) {
  require after.family.continues(before.family, base, start)
  require before.family.has_member(member), before.family.log(member).has_original(original)

  claim after.adds_blame(before, original) and after.adds_doubt(before, original)
  claim every node: Id {
    after.traces(node, original)
      == (after.is_final(node) and any source: Int {
        after.family.made_from(node.position, before.family, start, source)
          and before.traces(before.id(before.pass_count(), source), original)
      })
  }

  members_are_kept(after, before, base, start)
  families.fate_goes_on(after.family, before.family, base, start, member, original.position)
  original_is_in_one_member(before, original, member)
  original_is_in_one_member(after, original, base + member)
  remains_are_final(before, original, member)
  remains_are_final(after, original, base + member)
  blame_is_added(after, before, base, member, original)
}

proof fn remains_are_final(history: History, original: Id, member: Int) {
  require history.is_entry_of(original, member)

  claim history.has_remains(original) == history.family.has_remains(member, original.position)
  claim every position in 0..history.family.own.latest_size() {
    history.family.leads(position, member, original.position)
      == history.traces(history.id(history.pass_count(), position), original)
  }

  prove every position in 0..history.family.own.latest_size() {
    history.family.leads(position, member, original.position)
      == history.traces(history.id(history.pass_count(), position), original)
  }
}

proof fn blame_is_added(after: History, before: History, base: Int, member: Int, original: Id) {
  require after.has_members_of(before, base), base >= 0
  require before.is_entry_of(original, member), after.is_entry_of(original, base + member)
  require after.family.adds_blame(before.family, base, member, original.position)
  require before.has_remains(original) == before.family.has_remains(member, original.position)
  require after.has_remains(original) == after.family.has_remains(base + member, original.position)

  claim after.adds_blame(before, original)

  families.names_differ(after.family)
  prove every pass: Pass {
    if after.is_last_pass(pass) {
      after.removes(pass, original)
        == after.family.drops(base + member, [original.position], 0, pass.number)
    }
  }

  prove every pass: Pass {
    if not after.is_last_pass(pass) {
      every outer in 0..=after.family.included.size {
        (after.family.log(outer).has_pass(pass)
            and after.family.drops(base + member, [original.position], outer, pass.number))
          == (before.family.has_member(outer - base)
            and before.family.log(outer - base).has_pass(pass)
            and before.family.drops(member, [original.position], outer - base, pass.number))
      }
    }
  }
}

// Whether a node's origin is a guess in a history's members just if a source's was.
spec fn History.inherits_guesses(
  self,
  before: History,
  base: Int,
  position: Int,
  mark: trees.Mark,
) -> Bool {
  step = @family.own.steps.last() else return false
  (any member in 0..=before.family.included.size { @family.guesses(position, base + member) })
    == ((base == 0 and step.is_guess(position)) or before.guesses_a_source(mark))
}

proof fn mark_is_followed(
  after: History,
  before: History,
  base: Int,
  start: Int,
  position: Int,
  mark: trees.Mark,
) {
  require after.family.continues(before.family, base, start),
    0 <= position < after.family.own.latest_size()
  require after.is_made_as_marked(before, start, position, mark)

  spec node = after.id(after.pass_count(), position)
  claim after.follows_mark(before, node, mark)
  claim after.inherits_guesses(before, base, position, mark)

  members_are_kept(after, before, base, start)
  prove every member in 0..=before.family.included.size {
    after.family.inherits(before.family, base, start, member, position)
  } by {
    families.origin_goes_on(after.family, before.family, base, start, member, position)
  }

  prove every member in 0..=before.family.included.size {
    every original: Id {
      if before.family.log(member).has_original(original) {
        after.traces(node, original)
          == any source: Id { mark.names(source) and before.traces(source, original) }
      }
    }
  } by {
    original_goes_on(after, before, base, start, member, original)
  }

  prove every member in 0..=before.family.included.size {
    every pass: Pass {
      if before.family.log(member).has_pass(pass) {
        after.credits(node, pass)
          == any source: Id { mark.names(source) and before.credits(source, pass) }
      }
    }
  } by {
    inventors_are_inherited(after, before, base, start, member, position, mark)
  }
}

proof fn inventors_are_inherited(
  after: History,
  before: History,
  base: Int,
  start: Int,
  member: Int,
  position: Int,
  mark: trees.Mark,
) {
  require after.family.continues(before.family, base, start),
    0 <= position < after.family.own.latest_size()
  require after.is_made_as_marked(before, start, position, mark), before.family.has_member(member)

  spec node = after.id(after.pass_count(), position)
  claim every pass: Pass {
    if before.family.log(member).has_pass(pass) {
      after.credits(node, pass)
        == any source: Id { mark.names(source) and before.credits(source, pass) }
    }
  }

  members_are_kept(after, before, base, start)
  families.origin_goes_on(after.family, before.family, base, start, member, position)
  families.names_differ(after.family)
  families.names_differ(before.family)
}

// Whether the last pass built on a history as the marks say, which put its members from `base` on.
spec fn History.builds_on(self, before: History, base: Int, marks: [trees.Mark]) -> Bool {
  @has_members_of(before, base)
    and @has_all_of(before)
    and @goes_on_from(before, marks)
    and every position, mark in marks {
      mark is :unmarked or @inherits_guesses(before, base, position, mark)
    }
}

proof fn history_goes_on(
  after: History,
  before: History,
  base: Int,
  start: Int,
  input: linking.Input,
  at: Int,
  marks: [trees.Mark],
  links: [Link],
) {
  require after.family.continues(before.family, base, start),
    before.family.is_in_input(input, at, start)
  require after.has_links(input, marks, links)

  claim after.builds_on(before, base, marks)

  // The history's members are all still there, and so are their originals and passes.
  members_are_kept(after, before, base, start)
  all_is_kept(after, before, base)
  prove every position, mark in marks {
    if mark is not :unmarked {
      after.follows_mark(before, after.id(after.pass_count(), position), mark)
        and after.inherits_guesses(before, base, position, mark)
    }
  } by {
    mark_is_followed(after, before, base, start, position, mark)
  }

  prove every member in 0..=before.family.included.size {
    every original: Id {
      if before.family.log(member).has_original(original) {
        after.adds_blame(before, original) and after.adds_doubt(before, original)
      }
    }
  } by {
    original_goes_on(after, before, base, start, member, original)
  }
}

// Whether a node's origin is a guess in the members that have one of a history's names just if a
// source's was.
spec fn History.guesses_as(
  self,
  before: History,
  is_own: Bool,
  position: Int,
  mark: trees.Mark,
) -> Bool {
  step = @family.own.steps.last() else return false
  (any member in 0..=@family.included.size {
    before.knows(@family.log(member).name) and @family.guesses(position, member)
  }) == ((is_own and step.is_guess(position)) or before.guesses_a_source(mark))
}

spec fn History.takes_over(self, before: History, is_own: Bool, marks: [trees.Mark]) -> Bool {
  @has_all_of(before) and @goes_on_from(before, marks) and every position, mark in marks {
    mark is :unmarked or @guesses_as(before, is_own, position, mark)
  }
}

proof fn members_go_by_name(after: History, before: History, base: Int, marks: [trees.Mark]) {
  require after.builds_on(before, base, marks)

  claim after.takes_over(before, base == 0, marks)

  families.names_differ(after.family)
}

proof fn mark_is_reported(
  after: History,
  before: History,
  includes: [History],
  position: Int,
  link: Link,
  mark: trees.Mark,
) {
  require after.family.continues(before.family, 0, 0)

  spec step = after.family.own.steps[after.family.own.steps.size - 1]

  require step.stores(position, link)
  require if mark is :unmarked {
    link.how == :inferred
  } else {
    link.how != :inferred
      and link.is_invented == mark.invents()
      and link.has_unmarked_part == mark.is_guess()
  }

  require mark is :unmarked
    or (after.guesses_as(before, true, position, mark)
      and every other in includes { after.guesses_as(other, false, position, mark) })
  require every name: ids.HistoryName {
    after.knows(name) == (before.knows(name) or any other in includes { other.knows(name) })
  }

  claim after.reports_mark(before, includes, after.id(after.pass_count(), position), mark)

  families.names_differ(after.family)
  families.origin_goes_on(after.family, before.family, 0, 0, 0, position)
  chains.inventors_have_run(before.family.own.steps)
  prove every member in 0..=after.family.included.size {
    after.knows(after.family.log(member).name)
  }

  prove after.family.credits(position, 0, after.pass_count()) == link.is_invented
}

proof fn pass_is_recorded(
  before: History,
  after: History,
  includes: [History],
  others: [read Family],
  input: linking.Input,
  marks: [trees.Mark],
  links: [Link],
) {
  require are_families_of(others, includes),
    before.family.has_input(input, others),
    after.has_links(input, marks, links)
  require after.family.continues(before.family, 0, 0)
  require every at, other in others {
    any base in 1..=after.family.included.size {
      after.family.continues(
        other,
        base,
        before.family.own.latest_size() + families.latest_sizes(others[..at]),
      )
    }
  }

  require every name: ids.HistoryName {
    after.knows(name) == (before.knows(name) or any other in others { other.names.list.has(name) })
  }

  claim after.has_just(before, includes)
  claim after.goes_on_from(before, marks)
    and every other in includes { after.goes_on_from(other, marks) }
  claim every position, mark in marks {
    after.reports_mark(before, includes, after.id(after.pass_count(), position), mark)
  }

  prove after.takes_over(before, true, marks) by {
    history_goes_on(after, before, 0, 0, input, 0, marks, links)
    members_go_by_name(after, before, 0, marks)
  }

  prove every at, other in includes { after.takes_over(other, false, marks) } by {
    spec start = before.family.own.latest_size() + families.latest_sizes(others[..at])
    prove every base in 1..=after.family.included.size {
      if after.family.continues(others[at], base, start) { after.takes_over(other, false, marks) }
    } by {
      history_goes_on(after, other, base, start, input, at + 1, marks, links)
    }
  }

  prove after.has_just(before, includes) by { nothing_else_is_added(after, before, includes) }
  prove every position, mark in marks {
    after.reports_mark(before, includes, after.id(after.pass_count(), position), mark)
  } by {
    mark_is_reported(after, before, includes, position, links[position], mark)
  }
}

proof fn nothing_else_is_added(after: History, before: History, includes: [History]) {
  require after.has_all_of(before), every other in includes { after.has_all_of(other) }
  require every name: ids.HistoryName {
    after.knows(name) == (before.knows(name) or any other in includes { other.knows(name) })
  }

  claim after.has_just(before, includes)
}
