// Explains where nodes came from, one step at a time.

import ./chains { Walk }
import ./families { Family, Nodes }
import ./ids { Id, Pass }
import ./links { How }

// One link in a node's ancestry: how `node` was made, and from which nodes of the tree before
// or of those that were included. The two passes are the same one unless several were squashed.
pub data Hop { node: Id, how: How, sources: List<Id>, first_pass: Pass, last_pass: Pass }

// Returns a hop for these nodes and for each of their ancestors, by member and then newest first.
pub fn trail(family: Family, take first: Nodes) -> List<Hop> {
  var hops = List<Hop>(), waiting = List<Nodes>(), nodes = first
  loop {
    member = nodes.member
    entries = add_hops(family, edit hops, nodes)
    family.add_included(edit waiting, member, entries)
    nodes = waiting.pop() else return hops
  }
}

// Adds the hops that lead to these nodes in their own member's passes, and returns the entries that
// those come from.
fn add_hops(family: Family, edit hops: List<Hop>, take last: Nodes) -> List<Int> {
  log = family.log(last.member)
  steps = log.steps[..last.step_count]
  var walk = Walk.new(steps, take last.positions)
  for before, step in reverse steps {
    made = walk.cross(step)
    own_size = log.size_after(before)
    for position in made {
      sources = step.sources.row(position).map(source => if source < own_size {
        log.id(step.first_pass - 1, source)
      } else {
        family.included_id(last.member, walk.entry_at(source))
      })

      hops.push(Hop {
        node: log.id(step.last_pass, position),
        how: step.hows[position],
        sources,
        first_pass: log.pass(step.first_pass),
        last_pass: log.pass(step.last_pass),
      })
    }
  }

  walk.into_entries()
}
