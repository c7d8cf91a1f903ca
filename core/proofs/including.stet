// Lemmas about what one more pass does to the answers of each family whose latest tree it builds
// on.

part of families

spec fn adds_up_at(families: [read Family], at: Int) -> Bool {
  0 <= at < families.size
    and 0 <= latest_sizes(families[..at])
    and latest_sizes(families[..at + 1])
      == latest_sizes(families[..at]) + families[at].own.latest_size()
    and latest_sizes(families[..at + 1]) <= latest_sizes(families)
}

proof fn sizes_add_up(families: [read Family], at: Int) {
  require 0 <= at < families.size

  claim adds_up_at(families, at)
}

proof fn members_stay(before: Family, after: Family) {
  require before.included.size <= after.included.size
  require identical(after.included[..before.included.size], before.included)

  claim every other: Family, base: Int {
    if before.has_members(other, base) { after.has_members(other, base) }
  }

  claim every other: Family, base: Int, start: Int {
    if before.has_included(other, base, start) { after.has_included(other, base, start) }
  }
}

// Whether the last pass made a node from one of another family's latest tree, which is in its input
// from `start` on.
pub spec fn Family.made_from(self, node: Int, other: Family, start: Int, source: Int) -> Bool {
  step = @own.steps.last() else return false
  0 <= source < other.own.latest_size() and step.sources.has(node, start + source)
}

// Whether what's said of an entry of another family's member is what that family said, and then
// what the last pass did.
spec fn Family.goes_on_from(
  self,
  other: Family,
  base: Int,
  start: Int,
  member: Int,
  entry: Int,
) -> Bool {
  step = @own.steps.last() else return false
  (every node in 0..step.output_size() {
    @leads(node, base + member, entry) == any source: Int {
      @made_from(node, other, start, source) and other.leads(source, member, entry)
    }
  })
    and @doubts(base + member, entry)
      == (other.doubts(member, entry) or any source: Int {
        other.leads(source, member, entry) and step.doubts(start + source)
      })
    and every outer in 0..=@included.size {
      every tree: Int {
        @lasts(base + member, entry, outer, tree)
          == (other.lasts(member, entry, outer - base, tree)
            or (outer == 0 and any source: Int {
              other.leads(source, member, entry) and step.lasts(start + source, tree)
            }))
      }
    }
}

// An entry gets as far as member 0's latest tree exactly when a node of that tree leads back to it.
spec fn Family.survives_or_not(self, member: Int, entry: Int) -> Bool {
  end = @own.pass_names.size
  (every node: Int {
    if @leads(node, member, entry) { 0 <= node < @own.latest_size() }
  })
    and (every tree: Int {
      if @lasts(member, entry, 0, tree) { 0 < end and tree <= end }
    })
    and (if @lasts(member, entry, 0, end) {
      any node: Int { @leads(node, member, entry) }
    })
    and if end > 0 and any node: Int { @leads(node, member, entry) } {
      every tree: Int {
        if tree <= end { @lasts(member, entry, 0, tree) }
      }
    }
}

proof fn survivors_last(family: Family, member: Int, entry: Int) {
  require family.has_member(member), 0 <= entry < family.log(member).entry_count
  decreases member

  claim family.survives_or_not(member, entry)

  if member == 0 {
    if family.own.steps.size > 0 { chains.survivors_last(family.own.steps, entry) }

    return
  }

  spec inner = family.included[member - 1]
  prove every at: Int {
    if inner.carries(entry, at) { family.survives_or_not(inner.parent, inner.start + at) }
  } by {
    survivors_last(family, inner.parent, inner.start + at)
  }
}

proof fn own_entry_goes_on(after: Family, before: Family, entry: Int) {
  require after.continues(before, 0, 0), 0 <= entry < before.own.entry_count

  claim after.goes_on_from(before, 0, 0, 0, entry)

  survivors_last(before, 0, entry)
  prove every node: Int {
    before.leads(node, 0, entry) == chains.descends(before.own.steps, node, entry)
  }
}

// What member 0 says of a node that its last pass included.
spec fn Family.takes_in(self, entry: Int, position: Int) -> Bool {
  step = @own.steps.last() else return false
  (every node in 0..step.output_size() {
    @leads(node, 0, entry) == step.sources.has(node, position)
  })
    and @doubts(0, entry) == step.doubts(position)
    and every outer: Int, tree: Int {
      @lasts(0, entry, outer, tree) == (outer == 0 and step.lasts(position, tree))
    }
}

proof fn last_pass_takes_in(family: Family, entry: Int, position: Size) {
  require family.own.steps.size > 0

  spec before = family.own.steps[..family.own.steps.size - 1]

  require chains.is_waiting(before, entry), entry == position + chains.shrinkage(before)

  claim family.takes_in(entry, position)

  chains.waiting_changes_nothing(before, entry)
}

proof fn included_entry_goes_on(after: Family, other: Family, base: Int, start: Int, entry: Int) {
  require base > 0, after.continues(other, base, start), 0 <= entry < other.own.entry_count

  claim after.goes_on_from(other, base, start, 0, entry)

  spec inner = after.included[base - 1]
  prove every at: Int { inner.carries(entry, at) == other.leads(at, 0, entry) }
  prove every at: Int {
    if inner.carries(entry, at) { after.takes_in(inner.start + at, start + at) }
  } by {
    last_pass_takes_in(after, inner.start + at, start + at)
  }
}

proof fn entry_goes_on(
  after: Family,
  other: Family,
  base: Int,
  start: Int,
  member: Int,
  entry: Int,
) {
  require after.continues(other, base, start)
  require other.has_member(member), 0 <= entry < other.log(member).entry_count
  decreases member

  claim after.goes_on_from(other, base, start, member, entry)

  if member == 0 {
    if base == 0 {
      own_entry_goes_on(after, other, entry)
    } else {
      included_entry_goes_on(after, other, base, start, entry)
    }

    return
  }

  spec inner = other.included[member - 1]
  prove every at: Int {
    if inner.carries(entry, at) {
      after.goes_on_from(other, base, start, inner.parent, inner.start + at)
    }
  } by {
    entry_goes_on(after, other, base, start, inner.parent, inner.start + at)
  }

  inner_entry_goes_on(after, other, base, start, member, entry)
}

proof fn inner_entry_goes_on(
  after: Family,
  other: Family,
  base: Int,
  start: Int,
  member: Int,
  entry: Int,
) {
  require after.own.steps.size > 0,
    after.has_members(other, base),
    0 < member <= other.included.size

  spec inner = other.included[member - 1]

  require every at: Int {
    if inner.carries(entry, at) {
      after.goes_on_from(other, base, start, inner.parent, inner.start + at)
    }
  }

  claim after.goes_on_from(other, base, start, member, entry)

  spec same = after.included[base + member - 1]
  prove same.parent == base + inner.parent
    and same.start == inner.start
    and identical(same.log, inner.log)
  prove every at: Int { same.carries(entry, at) == inner.carries(entry, at) }

  // Unfolding each side once saves the prover a long search.
  prove every node: Int {
    after.leads(node, base + member, entry) == (any at: Int {
      inner.carries(entry, at) and after.leads(node, base + inner.parent, inner.start + at)
    })
      and other.leads(node, member, entry) == any at: Int {
        inner.carries(entry, at) and other.leads(node, inner.parent, inner.start + at)
      }
  }

  // So does this.
  prove every outer in 0..=after.included.size {
    every tree: Int {
      if outer < base + member {
        after.lasts(base + member, entry, outer, tree) == (any at: Int {
          inner.carries(entry, at)
            and after.lasts(base + inner.parent, inner.start + at, outer, tree)
        })
          and other.lasts(member, entry, outer - base, tree) == any at: Int {
            inner.carries(entry, at)
              and other.lasts(inner.parent, inner.start + at, outer - base, tree)
          }
      }
    }
  }
}

// Whether the last pass is blamed for an entry just if it dropped what was left of it, and each
// other pass is blamed just if it was before.
pub spec fn Family.adds_blame(self, other: Family, base: Int, member: Int, entry: Int) -> Bool {
  every outer in 0..=@included.size {
    every pass: Int {
      @drops(base + member, [entry], outer, pass)
        == if outer == 0 and pass == @own.pass_names.size {
          other.has_remains(member, entry) and not @has_remains(base + member, entry)
        } else {
          other.drops(member, [entry], outer - base, pass)
        }
    }
  }
}

pub spec fn Family.has_remains(self, member: Int, entry: Int) -> Bool {
  any node in 0..@own.latest_size() { @leads(node, member, entry) }
}

pub proof fn fate_goes_on(
  after: Family,
  other: Family,
  base: Int,
  start: Int,
  member: Int,
  entry: Int,
) {
  require after.continues(other, base, start)
  require other.has_member(member), 0 <= entry < other.log(member).entry_count

  spec step = after.own.steps[after.own.steps.size - 1]
  claim after.adds_blame(other, base, member, entry)
  claim every node in 0..after.own.latest_size() {
    after.leads(node, base + member, entry) == any source: Int {
      after.made_from(node, other, start, source) and other.leads(source, member, entry)
    }
  }

  claim after.doubts(base + member, entry)
    == (other.doubts(member, entry) or any source in 0..other.own.latest_size() {
      other.leads(source, member, entry) and step.hops_cast_doubt_on(start + source)
    })

  entry_goes_on(after, other, base, start, member, entry)
  survivors_last(other, member, entry)
  members_go_on(after, other, base, start, member)
  survivors_last(after, base + member, entry)
  prove every outer in 0..=other.included.size { after.has_member_like(other, base, outer) } by {
    members_go_on(after, other, base, start, outer)
  }

  spec end = after.own.pass_names.size
  prove after.lasts(base + member, entry, 0, end) == after.has_remains(base + member, entry)
  prove every tree: Int {
    if tree < end {
      after.lasts(base + member, entry, 0, tree)
        == (other.has_remains(member, entry) or other.lasts(member, entry, -base, tree))
    }
  }
}

// Whether a member of another family is this one's too, with at most one more pass.
pub spec fn Family.has_member_like(self, other: Family, base: Int, member: Int) -> Bool {
  other.has_member(member)
    and @has_member(base + member)
    and @log(base + member).entry_count >= other.log(member).entry_count
    and if base + member == 0 {
      @own.follows(other.own)
    } else {
      identical(@log(base + member), other.log(member))
    }
}

pub proof fn members_go_on(after: Family, other: Family, base: Int, start: Int, member: Int) {
  require after.continues(other, base, start), other.has_member(member)

  claim after.has_member_like(other, base, member)
}

// A node gets a member's inventors and guesses from its sources, and member 0's from the pass too.
pub spec fn Family.inherits(
  self,
  other: Family,
  base: Int,
  start: Int,
  member: Int,
  node: Int,
) -> Bool {
  step = @own.steps.last() else return false
  (every pass: Int {
    @credits(node, base + member, pass)
      == ((base + member == 0 and step.inventors.has(node, pass)) or any source: Int {
        @made_from(node, other, start, source) and other.credits(source, member, pass)
      })
  })
    and @guesses(node, base + member)
      == ((base + member == 0 and step.is_guess(node)) or any source: Int {
        @made_from(node, other, start, source) and other.guesses(source, member)
      })
}

pub proof fn origin_goes_on(
  after: Family,
  other: Family,
  base: Int,
  start: Int,
  member: Int,
  node: Int,
) {
  require after.continues(other, base, start),
    other.has_member(member),
    0 <= node < after.own.latest_size()

  claim after.inherits(other, base, start, member, node)

  members_go_on(after, other, base, start, member)
  if base + member == 0 {
    own_origin_goes_on(after, other, node)
    return
  }

  spec inner = after.included[base + member - 1]
  prove every at: Int {
    after.reaches(node, base + member, at) == any source: Int {
      after.made_from(node, other, start, source) and other.reaches(source, member, at)
    }
  } by {
    if 0 <= at < inner.log.value.latest_size() {
      if member == 0 {
        last_pass_takes_in(after, inner.start + at, start + at)
      } else {
        entry_goes_on(
          after,
          other,
          base,
          start,
          other.included[member - 1].parent,
          inner.start + at,
        )
      }
    }
  }
}

proof fn own_origin_goes_on(after: Family, before: Family, node: Int) {
  require after.continues(before, 0, 0), 0 <= node < after.own.latest_size()

  claim after.inherits(before, 0, 0, 0, node)

  chains.waiting_has_no_past(before.own.steps)
  prove after.reaches(node, 0, node)
  prove every source: Int, pass: Int {
    before.credits(source, 0, pass) == chains.is_invented_by(before.own.steps, source, pass)
  }
}
