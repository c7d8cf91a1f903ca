// Lemmas that turn what a family says of members and positions into answers about ids and passes.

part of origins

// Whether an origin has just what these visits found.
spec fn History.lists(self, origin: Origin, visits: [families.Visit]) -> Bool {
  (every visit in visits { @family.has_member(visit.member) })
    and (every id: Id {
      origin.originals.has(id) == any visit in visits {
        @family.log(visit.member).has_original_among(id, visit.roots.entries)
      }
    })
    and (every pass: Pass {
      origin.invented_by.has(pass) == any visit in visits {
        @family.log(visit.member).has_pass(pass) and visit.roots.inventors.has(pass.number)
      }
    })
    and origin.is_inferred == any visit in visits { visit.roots.is_inferred }
}

proof fn origin_is_listed(history: History, node: Id, origin: Origin, visits: [families.Visit]) {
  require history.is_final(node),
    history.lists(origin, visits),
    history.family.explains(visits, node.position)

  claim every original: Id {
    origin.originals.has(original) == history.traces(node, original)
  }

  claim every pass: Pass { origin.invented_by.has(pass) == history.credits(node, pass) }
  claim origin.is_inferred == history.guesses(node)

  prove every visit in visits {
    every entry in visit.roots.entries {
      history.family.leads(node.position, visit.member, entry) and entry >= 0
    }
  } by {
    families.entries_are_natural(history.family, node.position, visit.member)
  }
}

proof fn origin_is_not_empty(history: History, origin: Origin, visits: [families.Visit]) {
  require visits.size > 0, history.lists(origin, visits)

  spec last = visits[visits.size - 1]

  require history.family.ends_at(last)

  claim origin.originals.size > 0 or last.roots.inventors.size > 0

  spec log = history.family.log(last.member)
  if last.roots.entries.first_where(entry => entry < log.original_size) is some(entry) {
    prove origin.originals.has(Id { tree: 0, position: entry, history: log.name })
  }
}

// Whether all that's said of an original is what the family says of this member's entry.
spec fn History.is_entry_of(self, original: Id, member: Int) -> Bool {
  @family.has_member(member)
    and @family.log(member).has_original(original)
    and (every node: Id {
      @traces(node, original)
        == (@is_final(node) and @family.leads(node.position, member, original.position))
    })
    and @doubts(original) == @family.doubts(member, original.position)
    and every pass: Pass {
      @removes(pass, original) == any outer in 0..=@family.included.size {
        @family.log(outer).has_pass(pass)
          and @family.drops(member, [original.position], outer, pass.number)
      }
    }
}

proof fn original_is_in_one_member(history: History, original: Id, member: Int) {
  require history.is_original(original), history.family.has_member(member)
  require history.family.log(member).name == original.history

  claim history.is_entry_of(original, member)
}

proof fn like_logs_answer_alike(a: History, b: History) {
  require a.family.has_logs_like(b.family)

  claim a.answers_like(b)

  prove every member in 0..=a.family.included.size {
    families.agree_on(a.family, b.family, member)
      and a.family.log(member).answers_like(b.family.log(member))
  } by {
    families.like_logs_agree(a.family, b.family, member)
  }

  prove every member in 0..=a.family.included.size {
    (every id: Id {
      a.family.log(member).has_original(id) == b.family.log(member).has_original(id)
    })
      and every pass: Pass {
        a.family.log(member).has_pass(pass) == b.family.log(member).has_pass(pass)
      }
  }

  prove every id: Id { a.is_final(id) == b.is_final(id) }
  prove every member in 0..=a.family.included.size {
    every entry: Int, outer: Int, pass: Int {
      a.family.drops(member, [entry], outer, pass) == b.family.drops(member, [entry], outer, pass)
    }
  }
}
