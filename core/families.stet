// A history and all those inside it, at any depth. These are its family's *members*, which are
// numbered from 0 in the order that answers list them.

import ./chains { Roots }
import ./ids { HistoryName, Id, Pass, Problem }
import ./logs { PassLog }
import ./names { Names }
import ./steps { Link }

// A member as it stood when it was included. Its latest tree is among its parent's entries, from
// `start` on. A family that's included shares these logs with the one that includes it.
pub data Included { log: Frozen<PassLog>, parent: Int, start: Int }

pub type Family {
  pub readonly own: PassLog,
  pub readonly included: List<Included>,  // The first of these is member 1.
  pub readonly names: Names,
}

pub fn Family.new(name: HistoryName, original_size: Size) -> Family {
  Family { own: PassLog.new(name, original_size), included: [], names: Names.new(name) }
}

pub fn Family.log(self, member: Int) -> read PassLog {
  if member == 0 { @own } else { @included[member - 1].log.value }
}

// Returns the first name that including these families would repeat.
pub fn Family.repeated_name(self, others: [read Family]) -> HistoryName? {
  var added = Set<HistoryName>()
  for other in others {
    for name in other.names.list {
      if @names.has(name) or not added.add(name) { return name }
    }
  }

  none
}

// Records a pass whose input is the latest tree, and then each of the others' latest trees.
pub fn Family.record(edit self, name: Str, links: [Link], others: [read Family]) {
  var start = @own.entry_count
  @own.record(name, others.sum(other => other.own.latest_size()), links)
  for other in others {
    @include(other, start)
    start += other.own.latest_size()
  }
}

fn Family.include(edit self, other: Family, start: Int) {
  first = @included.size + 1
  @own.add_child(first)
  @included.push(Included { log: Frozen.of(copy other.own), parent: 0, start })
  for inner in other.included {
    @included.push(Included { ..inner, parent: first + inner.parent })
  }

  for name in other.names.list { @names.push(name) }
}

pub fn Family.squash_own(edit self, first: Int, last: Int) { @own.squash(first, last) }

pub fn Family.squash(edit self) {
  @own.squash(1, @own.pass_count())
  for edit included in @included {
    // Editing a log that's shared copies it, so one with nothing to join is left alone.
    if included.log.steps.size > 1 {
      included.log.edit_value(log => log.squash(1, log.pass_count()))
    }
  }
}

pub fn Family.size(self) -> Int {
  @own.size() + @included.sum(included => included.log.value.size())
}

// Nodes of one tree of a member, which is the tree that its first steps lead to.
pub data Nodes { member: Int, step_count: Size, positions: List<Int> }

// Says where a node is, or fails if there's no such node.
pub fn Family.locate(self, id: Id) -> Nodes fails Problem {
  member = @names.find(id.history) else fail :other_history(id)
  Nodes { member, step_count: @log(member).steps_before(id), positions: [id.position] }
}

// The part of an ancestry that's in one member.
pub data Visit { member: Int, roots: Roots }

// Follows nodes all the way back, and returns a visit for each member that they lead to, in order.
pub fn Family.follow_back(self, take first: Nodes) -> List<Visit> {
  var visits = List<Visit>(), waiting = List<Nodes>(), nodes = first
  loop {
    member = nodes.member
    roots = chains.follow_back(@log(member).steps[..nodes.step_count], take nodes.positions)
    @add_included(edit waiting, member, roots.entries)
    visits.push(Visit { member, roots })
    nodes = waiting.pop() else return visits
  }
}

// Takes a member's entries in ascending order, and adds those that it included to a stack. There's
// one item for each history, and the one that was included first is on top.
pub fn Family.add_included(self, edit waiting: List<Nodes>, member: Int, entries: [Int]) {
  var groups = List<Nodes>()
  for entry in entries {
    if entry < @log(member).original_size { continue }
    (child, position) = @included_node(member, entry)
    if groups.last()?.member == child {
      groups[groups.size - 1].positions.push(position)
    } else {
      groups.push(Nodes {
        member: child,
        step_count: @log(child).steps.size,
        positions: [position],
      })
    }
  }

  groups.reverse()
  waiting.append(groups)
}

// Returns the id that an included entry has in its own history.
pub fn Family.included_id(self, member: Int, entry: Int) -> Id {
  (child, position) = @included_node(member, entry)
  @log(child).id(@log(child).pass_count(), position)
}

// Returns the member that an included entry is from, and its position in that one's latest tree.
fn Family.included_node(self, member: Int, entry: Int) -> (Int, Int) {
  children = @log(member).children
  past = children.partition_point(distance => @included[member + distance - 1].start <= entry)
  child = member + children[past - 1]
  (child, entry - @included[child - 1].start)
}

// Nodes of member 0's latest tree, or else the pass that removed the last thing that came from one.
pub type Outcome = became(List<Int>) | removed_by(Pass)

pub data Fate { outcome: Outcome, is_inferred: Bool }

// Follows nodes through their member's later passes, and on through each that it's inside.
pub fn Family.follow_forward(self, take first: Nodes) -> Fate {
  var member = first.member, skipped = first.step_count, entries = take first.positions
  var is_inferred = false
  loop {
    fate = chains.follow_forward(@log(member).steps[skipped..], entries)
    if fate.is_inferred { is_inferred = true }
    match take fate.outcome {
      :removed_by(number) => return Fate {
        outcome: :removed_by(@log(member).pass(number)),
        is_inferred,
      }
      :became(nodes) => {
        if member == 0 { return Fate { outcome: :became(nodes), is_inferred } }
        included = @included[member - 1]
        entries = nodes.map(node => included.start + node)
        member = included.parent
        skipped = 0
      }
    }
  }
}
