// Lemmas about following nodes from one member of a family to another, and about squashing them.

part of families

// Whether a visit has all that a node of a member's latest tree leads back to in that member.
spec fn Family.covers(self, visit: Visit, member: Int, at: Int) -> Bool {
  if visit.member != member or not @has_member(member) { return false }
  steps = @log(member).steps
  (every entry: Int {
    if chains.descends(steps, at, entry) { visit.roots.entries.has(entry) }
  })
    and (every pass: Int {
      if chains.is_invented_by(steps, at, pass) { visit.roots.inventors.has(pass) }
    })
    and if chains.rests_on_guess(steps, at) { visit.roots.is_inferred }
}

spec fn Family.is_covered(self, visits: [Visit], member: Int, at: Int) -> Bool {
  any visit in visits { @covers(visit, member, at) }
}

// Whether a node leads back to all that a visit has.
spec fn Family.is_sound(self, visit: Visit, node: Int) -> Bool {
  (every entry in visit.roots.entries { @leads(node, visit.member, entry) })
    and (every pass in visit.roots.inventors { @credits(node, visit.member, pass) })
    and if visit.roots.is_inferred { @guesses(node, visit.member) }
}

// Whether a node leads back to all that's visited or waiting, and nothing has been passed over.
spec fn Family.is_on_the_way(self, visits: [Visit], waiting: [Nodes], node: Int) -> Bool {
  (every visit in visits { @is_sound(visit, node) })
    and (every member: Int, at: Int {
      if is_among(waiting, member, at) { @reaches(node, member, at) }
    })
    and (@is_covered(visits, 0, node) or is_among(waiting, 0, node))
    and every child: Int, at: Int {
      if @is_found(visits, child, at) {
        @is_covered(visits, child, at) or is_among(waiting, child, at)
      }
    }
}

// Whether a node of a member's latest tree is among the entries of some visit.
spec fn Family.is_found(self, visits: [Visit], child: Int, at: Int) -> Bool {
  any visit in visits {
    any entry in visit.roots.entries { @is_entry(visit.member, entry, child, at) }
  }
}

// Whether a visit has just what these nodes lead back to in their member.
spec fn Family.is_visit_of(self, visit: Visit, nodes: Nodes) -> Bool {
  if visit.member != nodes.member or not @has_member(nodes.member) { return false }
  steps = @log(nodes.member).steps
  (every entry: Int {
    visit.roots.entries.has(entry)
      == any at in nodes.positions { chains.descends(steps, at, entry) }
  })
    and (every pass: Int {
      visit.roots.inventors.has(pass)
        == any at in nodes.positions { chains.is_invented_by(steps, at, pass) }
    })
    and visit.roots.is_inferred == any at in nodes.positions { chains.rests_on_guess(steps, at) }
}

proof fn visit_is_sound(family: Family, node: Int, nodes: Nodes, visit: Visit) {
  require family.is_visit_of(visit, nodes)
  require every at in nodes.positions { family.reaches(node, nodes.member, at) }

  claim family.is_sound(visit, node)
  claim every at in nodes.positions { family.covers(visit, nodes.member, at) }
  claim every child: Int, at: Int {
    if any entry in visit.roots.entries { family.is_entry(visit.member, entry, child, at) } {
      family.reaches(node, child, at)
    }
  }
}

proof fn visit_gets_further(
  family: Family,
  node: Int,
  visits: [Visit],
  waited: [Nodes],
  nodes: Nodes,
  visit: Visit,
  waiting: [Nodes],
) {
  require family.is_on_the_way(visits, waited + [nodes], node), family.is_visit_of(visit, nodes)
  require every child: Int, at: Int {
    is_among(waiting, child, at)
      == (is_among(waited, child, at)
        or any entry in visit.roots.entries { family.is_entry(visit.member, entry, child, at) })
  }

  claim family.is_on_the_way(visits + [visit], waiting, node)

  prove every member: Int, at: Int {
    is_among(waited + [nodes], member, at)
      == (is_among(waited, member, at) or (member == nodes.member and nodes.positions.has(at)))
  }

  visit_is_sound(family, node, nodes, visit)
}

proof fn member_is_visited(family: Family, node: Int, visits: [Visit], member: Int) {
  require family.is_on_the_way(visits, [], node), family.has_member(member)
  decreases member

  claim every at: Int {
    if family.reaches(node, member, at) { family.is_covered(visits, member, at) }
  }

  claim every entry: Int {
    if family.leads(node, member, entry) {
      any visit in visits { visit.member == member and visit.roots.entries.has(entry) }
    }
  }

  if member > 0 {
    member_is_visited(family, node, visits, family.included[member - 1].parent)
  }
}

proof fn all_is_visited(family: Family, node: Int, visits: [Visit]) {
  require family.is_on_the_way(visits, [], node)

  claim family.explains(visits, node)

  prove every member: Int {
    if family.has_member(member) {
      (every at: Int {
        if family.reaches(node, member, at) { family.is_covered(visits, member, at) }
      })
        and every entry: Int {
          if family.leads(node, member, entry) {
            any visit in visits { visit.member == member and visit.roots.entries.has(entry) }
          }
        }
    }
  } by {
    member_is_visited(family, node, visits, member)
  }
}

// Whether some entries have the same fate as the later ones that came from them, apart from any
// guess on the way.
spec fn Family.goes_on_as(
  self,
  member: Int,
  entries: [Int],
  outer: Int,
  later: [Int],
  is_inferred: Bool,
) -> Bool {
  (every node: Int {
    (any entry in entries { @leads(node, member, entry) })
      == any entry in later { @leads(node, outer, entry) }
  })
    and (any entry in entries { @doubts(member, entry) })
      == (is_inferred or any entry in later { @doubts(outer, entry) })
    and every other: Int, pass: Int {
      @drops(member, entries, other, pass) == @drops(outer, later, other, pass)
    }
}

proof fn ends_here(family: Family, member: Int, entries: [Int], number: Int) {
  require family.has_member(member)

  spec steps = family.log(member).steps

  require every at: Int {
    not any entry in entries { chains.descends(steps, at, entry) }
  }

  require every tree: Int {
    (any entry in entries { chains.lasts(steps, entry, tree) }) == (tree < number)
  }

  claim every node: Int {
    not any entry in entries { family.leads(node, member, entry) }
  }

  claim (any entry in entries { family.doubts(member, entry) })
    == any entry in entries { chains.is_doubted(steps, entry) }
  claim every outer: Int, pass: Int {
    family.drops(member, entries, outer, pass)
      == (outer == member and pass == number and 1 <= pass <= family.log(member).pass_names.size)
  }
}

proof fn gets_through(family: Family, member: Int, entries: [Int], nodes: [Int]) {
  require family.has_entries(member, entries), nodes.size > 0

  spec log = family.log(member)

  require every at: Int {
    nodes.has(at) == any entry in entries { chains.descends(log.steps, at, entry) }
  }

  claim every at in nodes { 0 <= at < log.latest_size() }
  claim every outer: Int, pass: Int {
    if outer >= member { not family.drops(member, entries, outer, pass) }
  }

  chains.stays_in_range(log.steps)
  if log.steps.size > 0
      and entries.first_where(entry => chains.descends(log.steps, nodes[0], entry)) is some(entry) {
    prove every pass: Int {
      if pass <= log.pass_names.size { family.lasts(member, entry, member, pass) }
    }
  }
}

proof fn goes_to_parent(family: Family, member: Int, entries: [Int], nodes: [Int], next: [Int]) {
  require 0 < member <= family.included.size

  spec inner = family.included[member - 1]

  require every at: Int {
    nodes.has(at) == any entry in entries { inner.carries(entry, at) }
  }

  require next.size == nodes.size, every at, node in nodes { next[at] == inner.start + node }
  require every pass: Int { not family.drops(member, entries, member, pass) }

  claim family.has_entries(inner.parent, next)
  claim family.goes_on_as(member, entries, inner.parent, next, any entry in entries {
    chains.is_doubted(inner.log.steps, entry)
  })

  prove every node: Int {
    (any entry in entries { family.leads(node, member, entry) })
      == any at in nodes { family.leads(node, inner.parent, inner.start + at) }
  }

  prove every outer: Int, tree: Int {
    if outer != member {
      (any entry in entries { family.lasts(member, entry, outer, tree) })
        == any at in nodes { family.lasts(inner.parent, inner.start + at, outer, tree) }
    }
  }

  prove every outer: Int, tree: Int {
    if outer != member {
      (any entry in entries { family.lasts(member, entry, outer, tree) })
        == any entry in next { family.lasts(inner.parent, entry, outer, tree) }
    }
  }
}

// Whether two families say the same of a member's entries.
pub spec fn agree_on(a: Family, b: Family, member: Int) -> Bool {
  (every node: Int, entry: Int { a.leads(node, member, entry) == b.leads(node, member, entry) })
    and (every node: Int, pass: Int {
      a.credits(node, member, pass) == b.credits(node, member, pass)
    })
    and (every node: Int { a.guesses(node, member) == b.guesses(node, member) })
    and (every entry: Int { a.doubts(member, entry) == b.doubts(member, entry) })
    and every entry: Int, outer: Int, tree: Int {
      a.lasts(member, entry, outer, tree) == b.lasts(member, entry, outer, tree)
    }
}

pub proof fn like_logs_agree(a: Family, b: Family, member: Int) {
  require a.has_logs_like(b), a.has_member(member)
  decreases member

  claim agree_on(a, b, member) and a.log(member).answers_like(b.log(member))

  if member > 0 {
    like_logs_agree(a, b, a.included[member - 1].parent)
    prove every entry: Int, at: Int {
      a.included[member - 1].carries(entry, at) == b.included[member - 1].carries(entry, at)
    }
  }

  prove every node: Int, at: Int { a.reaches(node, member, at) == b.reaches(node, member, at) }
}

// No node leads back to an entry that there isn't.
pub proof fn entries_are_natural(family: Family, node: Int, member: Int) {
  require node >= 0, family.has_member(member)

  claim every entry: Int {
    if family.leads(node, member, entry) { entry >= 0 }
  }

  chains.stays_in_range(family.log(member).steps)
}

pub proof fn names_differ(family: Family) {
  claim every member in 0..=family.included.size {
    family.log(member).name == family.names.list[member]
  }

  claim every a in 0..=family.included.size {
    every b in 0..=family.included.size {
      if family.log(a).name == family.log(b).name { a == b }
    }
  }
}
