// A history and all those inside it, at any depth. These are its family's *members*, which are
// numbered from 0 in the order that answers list them.

part proofs/families, proofs/including

import ./chains { Roots }
import ./ids { HistoryName, Id, Pass, Problem }
import ./linking { Input }
import ./logs { PassLog }
import ./names { Names }
import ./links { Links }

// A member as it stood when it was included. Its latest tree is among its parent's entries, from
// `start` on. A family that's included shares these logs with the one that includes it.
pub data Included { log: Frozen<PassLog>, parent: Int, start: Int }

pub type Family {
  pub readonly own: PassLog,
  pub readonly included: List<Included>,  // The first of these is member 1.
  pub readonly names: Names,
}
  claim @names.list.size == @included.size + 1 and @names.list[0] == @own.name
  claim every at, inner in @included { @names.list[at + 1] == inner.log.name }

  // Each member comes after its parent, and has some of the entries that the parent included.
  claim every at, inner in @included {
    0 <= inner.parent <= at
      and inner.fits_in(
        if inner.parent == 0 { @own } else { @included[inner.parent - 1].log.value }
      )
  }

  // No two have the same entry.
  claim every at, later in @included {
    every before in 0..at {
      @included[before].parent != later.parent or @included[before].end() <= later.start
    }
  }

pub fn Family.new(name: HistoryName, original_size: Size) -> Family {
  Family { own: PassLog.new(name, original_size), included: [], names: Names.new(name) }
}

pub fn Family.log(self, member: Int) -> read PassLog {
  require 0 <= member <= @included.size

  claim never panics

  if member == 0 { @own } else { @included[member - 1].log.value }
}

// Returns the first name that including these families would repeat.
pub fn Family.repeated_name(self, others: [read Family]) -> HistoryName? {
  claim (result is none) == @is_apart_from(others)

  var added = Set<HistoryName>()
  for done, other in others {
    invariant @is_apart_from(others[..done])
    invariant every name: HistoryName {
      added.has(name) == any at in 0..done { others[at].names.list.has(name) }
    }

    for count, name in other.names.list {
      invariant every seen: HistoryName {
        added.has(seen)
          == ((any at in 0..done { others[at].names.list.has(seen) })
            or other.names.list[..count].has(seen))
      }

      invariant every seen in other.names.list[..count] {
        not @names.list.has(seen) and every at in 0..done { not others[at].names.list.has(seen) }
      }

      if @names.has(name) or not added.add(name) { return name }
    }
  }

  none
}

// Returns the input of a pass that includes these families.
pub fn Family.next_input(self, others: [read Family]) -> Input {
  proved require @is_apart_from(others)

  claim @has_input(result, others)

  var input = Input.new(@own.name, @own.pass_count(), @own.latest_size())
  for done, other in others {
    invariant @has_input(input, others[..done])

    input.add(other.own.name, other.own.pass_count(), other.own.latest_size())
  }

  input
}

// Records a pass whose input is the latest tree, and then each of the others' latest trees.
pub fn Family.record(edit self, name: Str, links: Links, others: [read Family]) {
  proved require @is_apart_from(others)

  claim @own.adds_pass(old @own, name, links.list) and @continues(old self, 0, 0)
  claim every at, other in others {
    any base in 1..=@included.size {
      @continues(other, base, (old @own).latest_size() + latest_sizes(others[..at]))
    }
  }

  claim every history: HistoryName {
    @names.list.has(history)
      == ((old @names).list.has(history) or any other in others { other.names.list.has(history) })
  }

  var start = @own.entry_count
  @own.record(name, others.sum(other => other.own.latest_size()), links)
  spec recorded = @own
  for done, other in others {
    invariant @own.has_same_passes(recorded) and @has_members(old self, 0)
    invariant start == old @own.entry_count + latest_sizes(others[..done])
    invariant every inner in @included { inner.parent != 0 or inner.end() <= start }
    invariant every at in 0..done {
      any base in 1..=@included.size {
        @has_included(others[at], base, old @own.entry_count + latest_sizes(others[..at]))
      }
    }

    invariant every history: HistoryName {
      @names.list.has(history)
        == ((old @names).list.has(history)
          or any at in 0..done { others[at].names.list.has(history) })
    }

    proof sizes_add_up(others, done)
    spec before = self
    @include(other, start)
    proof members_stay(before, self)
    start += other.own.latest_size()
  }

  prove every at in 0..others.size { adds_up_at(others, at) } by { sizes_add_up(others, at) }
}

fn Family.include(edit self, other: Family, start: Int) {
  proved require every name in other.names.list { not @names.list.has(name) }
  proved require @own.original_size <= start and start + other.own.latest_size() <= @own.entry_count
  proved require every inner in @included { inner.parent != 0 or inner.end() <= start }

  claim @own.has_same_passes(old @own) and @names.list == (old @names).list + other.names.list
  claim identical(@included[..old @included.size], old @included)
  claim @has_included(other, old @included.size + 1, start)
  claim every inner in @included {
    inner.parent != 0 or inner.end() <= start + other.own.latest_size()
  }

  first = @included.size + 1
  @own.add_child(first)
  @included.push(Included { log: Frozen.of(copy other.own), parent: 0, start })
  @included.append(other.included.map(inner => Included { ..inner, parent: first + inner.parent }))
  @names.append(other.names)
}

pub fn Family.squash_own(edit self, first: Int, last: Int) {
  claim @has_logs_like(old self) and @space() <= (old self).space()

  @own.squash(first, last)
}

pub fn Family.squash(edit self) {
  claim @has_logs_like(old self) and @space() <= (old self).space()

  @own.squash(1, @own.pass_count())
  @included = @included.map(inner => inner.squashed())
}

fn Included.squashed(self) -> Included {
  claim result.is_like(self) and chains.space(result.log.steps) <= chains.space(@log.steps)

  // A log with nothing to join can still be shared.
  if @log.steps.size <= 1 { return self }
  var log = copy @log.value
  log.squash(1, log.pass_count())
  Included { ..self, log: Frozen.of(log) }
}

pub fn Family.size(self) -> Int {
  claim result == @space()

  @own.size() + @included.sum(inner => inner.log.value.size())
}

// Nodes of one tree of a member, which is the tree that its first steps lead to.
pub data Nodes { member: Int, step_count: Size, positions: List<Int> }

// Says where a node is, or fails if there's no such node.
pub fn Family.locate(self, id: Id) -> Nodes fails Problem {
  member = @names.find(id.history) else fail :other_history(id)
  Nodes { member, step_count: @log(member).steps_before(id), positions: [id.position] }
}

// The part of an ancestry that's in one member.
pub data Visit { member: Int, roots: Roots }

// Follows nodes all the way back, and returns a visit for each member that they lead to, in order.
pub fn Family.follow_back(self, take first: Nodes) -> List<Visit> {
  spec is_final =
    (old first).member == 0 and (old first).positions.size == 1 and @is_latest(old first)
  spec node = (old first).positions.first() else 0

  claim if is_final { @explains(result, node) }

  // The last visit leads to no other, so it leads to an original or an inventor.
  claim if (old first).positions.size > 0 { result.last() is some(visit) and @ends_at(visit) }

  var visits = List<Visit>(), waiting = List<Nodes>(), nodes = first
  loop {
    invariant every other in waiting { @is_latest(other) }
    invariant (old first).positions.size == 0 or nodes.positions.size > 0
    invariant if is_final {
      @is_latest(nodes) and @is_on_the_way(visits, waiting + [nodes], node)
    }

    spec before = visits
    spec waited = waiting
    spec visited = nodes
    member = nodes.member
    roots = chains.follow_back(@log(member).steps[..nodes.step_count], take nodes.positions)
    @add_included(edit waiting, member, roots.entries)
    visits.push(Visit { member, roots })
    proof if is_final {
      visit_gets_further(self, node, before, waited, visited, visits[before.size], waiting)
    }

    proof if is_final and waiting.is_empty() { all_is_visited(self, node, visits) }
    nodes = waiting.pop() else return visits
  }
}

// Takes a member's entries in ascending order, and adds those that it included to a stack. There's
// one item for each history, and the one that was included first is on top.
pub fn Family.add_included(self, edit waiting: List<Nodes>, member: Int, entries: [Int]) {
  claim if every nodes in old waiting { @is_latest(nodes) } {
    every nodes in waiting { @is_latest(nodes) }
  }

  claim if waiting.is_empty() {
    every entry in entries { entry < @log(member).original_size }
  }

  claim every child: Int, at: Int {
    is_among(waiting, child, at)
      == (is_among(old waiting, child, at)
        or any entry in entries { @is_entry(member, entry, child, at) })
  }

  var groups = List<Nodes>()
  for done, entry in entries {
    invariant every nodes in groups { @is_latest(nodes) }

    invariant every child: Int, at: Int {
      is_among(groups, child, at)
        == any other in entries[..done] { @is_entry(member, other, child, at) }
    }

    if entry < @log(member).original_size { continue }
    (child, position) = @included_node(member, entry)
    @add_node(edit groups, child, position)
  }

  groups.reverse()
  waiting.append(groups)
}

// Adds a node of a member's latest tree to the last group, or starts a group for that member.
fn Family.add_node(self, edit groups: List<Nodes>, member: Int, position: Int) {
  require 0 < member <= @included.size

  claim groups.size > 0
  claim if every nodes in old groups { @is_latest(nodes) } {
    every nodes in groups { @is_latest(nodes) }
  }

  claim every other: Int, at: Int {
    is_among(groups, other, at)
      == (is_among(old groups, other, at) or (other == member and at == position))
  }

  if groups.last()?.member == member {
    groups[groups.size - 1].positions.push(position)
  } else {
    groups.push(Nodes { member, step_count: @log(member).steps.size, positions: [position] })
  }
}

// Returns the id that an included entry has in its own history.
pub fn Family.included_id(self, member: Int, entry: Int) -> Id {
  (child, position) = @included_node(member, entry)
  @log(child).id(@log(child).pass_count(), position)
}

// Returns the member that an included entry is from, and its position in that one's latest tree.
fn Family.included_node(self, member: Int, entry: Int) -> (Int, Int) {
  claim every child: Int, at: Int {
    @is_entry(member, entry, child, at) == (result == (child, at))
  }

  children = @log(member).children
  past = children.partition_point(distance => @included[member + distance - 1].start <= entry)
  child = member + children[past - 1]
  inner = @included[child - 1]
  position = entry - inner.start
  if inner.parent != member or not 0 <= position < inner.log.value.latest_size() {
    panic("a log's children have all the entries that it included")
  }

  (child, position)
}

// Nodes of member 0's latest tree, or else the pass that removed the last thing that came from one.
pub type Outcome = became(List<Int>) | removed_by(Pass)

pub data Fate { outcome: Outcome, is_inferred: Bool }

// Follows nodes through their member's later passes, and on through each that it's inside.
pub fn Family.follow_forward(self, take first: Nodes) -> Fate {
  spec from = old first
  spec is_original = from.step_count == 0 and @has_entries(from.member, from.positions)

  claim if result.outcome is :became(nodes) { nodes.size > 0 }
  claim if is_original { @is_fate(result, from.member, from.positions) }

  var member = first.member, skipped = first.step_count, entries = take first.positions
  var is_inferred = false
  loop {
    invariant if is_original {
      skipped == 0
        and @has_entries(member, entries)
        and @goes_on_as(from.member, from.positions, member, entries, is_inferred)
    }

    fate = chains.follow_forward(@log(member).steps[skipped..], entries)
    if fate.is_inferred { is_inferred = true }
    match fate.outcome {
      :removed_by(number) => {
        proof if is_original { ends_here(self, member, entries, number) }
        return Fate { outcome: :removed_by(@log(member).pass(number)), is_inferred }
      }
      :became(nodes) => {
        proof if is_original { gets_through(self, member, entries, nodes) }
        if member == 0 { return Fate { outcome: :became(nodes), is_inferred } }
        inner = @included[member - 1]
        next = nodes.map(node => inner.start + node)
        proof if is_original { goes_to_parent(self, member, entries, nodes, next) }
        entries = next
        member = inner.parent
        skipped = 0
      }
    }
  }
}

// The claims above are written in terms of these definitions. A `node` is one of member 0's latest
// tree.

pub spec fn Family.has_member(self, member: Int) -> Bool { 0 <= member <= @included.size }

// Whether the recorded links lead from a node back to an entry of a member.
pub spec fn Family.leads(self, node: Int, member: Int, entry: Int) -> Bool {
  decreases member

  if member == 0 { return chains.descends(@own.steps, node, entry) }
  if not @has_member(member) { return false }
  inner = @included[member - 1]
  any at: Int {
    inner.carries(entry, at) and @leads(node, inner.parent, inner.start + at)
  }
}

// Whether they lead to a position in a member's latest tree.
pub spec fn Family.reaches(self, node: Int, member: Int, at: Int) -> Bool {
  if member == 0 { return node == at }
  if not @has_member(member) { return false }
  inner = @included[member - 1]
  0 <= at < inner.log.value.latest_size() and @leads(node, inner.parent, inner.start + at)
}

// Whether they lead to something that a member's pass invented.
pub spec fn Family.credits(self, node: Int, member: Int, pass: Int) -> Bool {
  @has_member(member) and any at: Int {
    @reaches(node, member, at) and chains.is_invented_by(@log(member).steps, at, pass)
  }
}

// Whether one of them, in a member's passes, was inferred.
pub spec fn Family.guesses(self, node: Int, member: Int) -> Bool {
  @has_member(member) and any at: Int {
    @reaches(node, member, at) and chains.rests_on_guess(@log(member).steps, at)
  }
}

// Whether a pass of a member, or of one that it's inside, put the fate of its entry in doubt.
pub spec fn Family.doubts(self, member: Int, entry: Int) -> Bool {
  decreases member

  if member == 0 { return chains.is_doubted(@own.steps, entry) }
  if not @has_member(member) { return false }
  inner = @included[member - 1]
  chains.is_doubted(inner.log.steps, entry) or any at: Int {
    inner.carries(entry, at) and @doubts(inner.parent, inner.start + at)
  }
}

// Whether something of a member's entry got at least as far as a tree of the member `outer`.
pub spec fn Family.lasts(self, member: Int, entry: Int, outer: Int, tree: Int) -> Bool {
  decreases member

  if not @has_member(member) or not 0 <= outer <= member { return false }
  if member == outer { return chains.lasts(@log(member).steps, entry, tree) }
  inner = @included[member - 1]
  any at: Int {
    inner.carries(entry, at) and @lasts(inner.parent, inner.start + at, outer, tree)
  }
}

// Whether something of these entries was in the input of a pass of the member `outer`, and nothing
// was in its output.
pub spec fn Family.drops(self, member: Int, entries: [Int], outer: Int, pass: Int) -> Bool {
  @has_member(outer)
    and 1 <= pass <= @log(outer).pass_names.size
    and (any entry in entries { @lasts(member, entry, outer, pass - 1) })
    and not any entry in entries { @lasts(member, entry, outer, pass) }
}

// Whether some visits have just what a node leads back to.
pub spec fn Family.explains(self, visits: [Visit], node: Int) -> Bool {
  (every member: Int, entry: Int {
    @leads(node, member, entry)
      == any visit in visits { visit.member == member and visit.roots.entries.has(entry) }
  })
    and (every member: Int, pass: Int {
      @credits(node, member, pass)
        == any visit in visits { visit.member == member and visit.roots.inventors.has(pass) }
    })
    and every member: Int {
      @guesses(node, member)
        == any visit in visits { visit.member == member and visit.roots.is_inferred }
    }
}

pub spec fn Family.ends_at(self, visit: Visit) -> Bool {
  @has_member(visit.member)
    and (visit.roots.inventors.size > 0
      or any entry in visit.roots.entries { entry < @log(visit.member).original_size })
}

// Whether a fate says just what became of these entries.
pub spec fn Family.is_fate(self, fate: Fate, member: Int, entries: [Int]) -> Bool {
  fate.is_inferred == (any entry in entries { @doubts(member, entry) })
    and (every node: Int {
      (fate.outcome is :became(nodes) and nodes.has(node))
        == any entry in entries { @leads(node, member, entry) }
    })
    and match fate.outcome {
      :became(nodes) => (every node in nodes { 0 <= node < @own.latest_size() })
        and every outer: Int, pass: Int { not @drops(member, entries, outer, pass) }
      :removed_by(last) => (any outer in 0..=@included.size { @log(outer).has_pass(last) })
        and every outer: Int, pass: Int {
          @drops(member, entries, outer, pass)
            == (@has_member(outer) and @log(outer).has_pass(last) and pass == last.number)
        }
    }
}

// Whether no name is in two of these families, counting this one.
pub spec fn Family.is_apart_from(self, others: [read Family]) -> Bool {
  every at, other in others {
    every name in other.names.list {
      not @names.list.has(name)
        and every before in 0..at { not others[before].names.list.has(name) }
    }
  }
}

pub spec fn latest_sizes(families: [read Family]) -> Int {
  families.sum(family => family.own.latest_size())
}

// Whether an input is this family's latest tree, and then each of the others'.
pub spec fn Family.has_input(self, input: Input, others: [read Family]) -> Bool {
  input.trees.size == others.size + 1
    and input.size == @own.latest_size() + latest_sizes(others)
    and @is_in_input(input, 0, 0)
    and every at, other in others {
      other.is_in_input(input, at + 1, @own.latest_size() + latest_sizes(others[..at]))
    }
}

pub spec fn Family.is_in_input(self, input: Input, at: Int, start: Int) -> Bool {
  0 <= at < input.trees.size
    and input.names.list[at] == @own.name
    and input.trees[at].number == @own.pass_names.size
    and input.trees[at].size == @own.latest_size()
    and input.trees[at].start == start
}

// Whether the last pass had another family's latest tree in its input, from the position `start`
// on, and that family's members are this one's from `base` on. If `base` is 0, it's this family as
// it was before that pass.
pub spec fn Family.continues(self, other: Family, base: Int, start: Int) -> Bool {
  step = @own.steps.last() else return false
  before = @own.steps[..@own.steps.size - 1]
  step.is_one_pass()
    and 0 <= start
    and start + other.own.latest_size() <= step.input_size()
    and if base == 0 {
      start == 0 and @own.follows(other.own) and @has_members(other, 0)
    } else {
      @has_included(other, base, start + chains.shrinkage(before))
        and chains.is_waiting(before, start + chains.shrinkage(before))
    }
}

// Whether another family's first member is this one's member `base`, with its latest tree among
// member 0's entries from `start` on, and its other members follow.
spec fn Family.has_included(self, other: Family, base: Int, start: Int) -> Bool {
  0 < base
    and @has_members(other, base)
    and identical(@included[base - 1].log.value, other.own)
    and @included[base - 1].parent == 0
    and @included[base - 1].start == start
}

spec fn Family.has_members(self, other: Family, base: Int) -> Bool {
  0 <= base and base + other.included.size <= @included.size and every at, inner in other.included {
    identical(@included[base + at].log, inner.log)
      and @included[base + at].parent == base + inner.parent
      and @included[base + at].start == inner.start
  }
}

// Whether two families have the same members, whose logs answer alike.
pub spec fn Family.has_logs_like(self, other: Family) -> Bool {
  @names.list == other.names.list
    and @own.answers_like(other.own)
    and @included.size == other.included.size
    and every at, inner in @included { inner.is_like(other.included[at]) }
}

// How many numbers the members' steps store.
pub spec fn Family.space(self) -> Int {
  chains.space(@own.steps) + @included.sum(inner => chains.space(inner.log.steps))
}

// Whether the nodes are some of those of their member's latest tree.
spec fn Family.is_latest(self, nodes: Nodes) -> Bool {
  @has_member(nodes.member)
    and nodes.step_count == @log(nodes.member).steps.size
    and nodes.positions.size > 0
}

spec fn Family.has_entries(self, member: Int, entries: [Int]) -> Bool {
  @has_member(member) and every entry in entries { 0 <= entry < @log(member).entry_count }
}

// Whether a member's entry is a node of the latest tree of one that it included.
spec fn Family.is_entry(self, member: Int, entry: Int, child: Int, at: Int) -> Bool {
  if not 0 < child <= @included.size { return false }
  inner = @included[child - 1]
  inner.parent == member and 0 <= at < inner.log.value.latest_size() and entry == inner.start + at
}

spec fn is_among(groups: [Nodes], member: Int, at: Int) -> Bool {
  any nodes in groups { nodes.member == member and nodes.positions.has(at) }
}

// Whether a node of its latest tree came from one of its entries.
pub spec fn Included.carries(self, entry: Int, at: Int) -> Bool {
  0 <= at < @log.value.latest_size() and chains.descends(@log.steps, at, entry)
}

spec fn Included.end(self) -> Int { @start + @log.value.latest_size() }

spec fn Included.fits_in(self, parent: PassLog) -> Bool {
  parent.original_size <= @start and @end() <= parent.entry_count
}

spec fn Included.is_like(self, other: Included) -> Bool {
  @parent == other.parent and @start == other.start and @log.value.answers_like(other.log.value)
}
