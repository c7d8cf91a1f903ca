// A set of ids that's cheap to copy. Stet copies a node whenever a pass both stores and reads it,
// and a merged node may stand for most of the tree.

import splitmix
import ./ids { Id }
import ./names

// The ids are in runs that copies share. No two runs have the same rank, so there are only a few,
// though an id may be in several of them.
//
// `==` is true of sets that were built in the same way, and is quick for a set and its copy. Those
// have the same digest, and others seldom do.
pub type IdSet { pub readonly digest: u64 = 0, runs: List<Frozen<List<Id>>> = [] }

pub fn IdSet.new() -> IdSet {
  claim every id: Id { not result.has(id) }

  IdSet {}
}

pub fn IdSet.is_empty(self) -> Bool {
  claim result == every id: Id { not @has(id) }

  prove every run in @runs { run.value.is_empty() or @has(run.value[0]) }
  @runs.all(run => run.value.is_empty())
}

pub fn IdSet.add(edit self, added: Id) {
  claim every id: Id { @has(id) == ((old self).has(id) or id == added) }

  @add_digest(
    names.digest(added.history.value, seed: mixed(u64.wrap(added.tree), u64.wrap(added.position)))
  )
  @add_run(Frozen.of([added].list()))
}

pub fn IdSet.add_all(edit self, other: IdSet) {
  claim every id: Id { @has(id) == ((old self).has(id) or other.has(id)) }

  @add_digest(other.digest)
  for run in other.runs { @add_run(run) }
}

// Takes the sets in any order, and goes through only one of those that are equal.
pub fn IdSet.add_each(edit self, take sets: List<IdSet>) {
  claim every id: Id {
    @has(id) == ((old self).has(id) or any set in old sets { set.has(id) })
  }

  sets.sort_by(set => set.digest)
  sets.dedup()
  for set in sets { @add_all(set) }
}

// An empty set that takes in another becomes a copy of it.
fn IdSet.add_digest(edit self, added: u64) {
  @digest = if @runs.is_empty() { added } else { mixed(@digest, added) }
}

fn mixed(a: u64, b: u64) -> u64 { splitmix.mix(a *% splitmix.increment +% b) }

// Returns the ids in order, without repeats.
pub fn IdSet.list(self) -> List<Id> {
  claim every id: Id { result.has(id) == @has(id) }

  joined(@runs)
}

// A run is only joined with one of about its own size, so an id is moved only a few times.
fn IdSet.add_run(edit self, take added: Frozen<List<Id>>) {
  claim every id: Id {
    @has(id) == ((old self).has(id) or (old added).value.has(id))
  }

  var run = added
  while @runs.find_where(other => rank(other.value) == rank(run.value)) is some(at) {
    // Joining two runs neither loses an id nor adds one.
    invariant every id: Id {
      (@has(id) or run.value.has(id)) == ((old self).has(id) or (old added).value.has(id))
    }

    decreases @runs.size

    run = Frozen.of(joined([@runs.remove(at), run]))
  }

  @runs.push(run)
}

// This goes up by one each time that the size doubles.
fn rank(run: [Id]) -> Int { run.size.bit_width() }

// Without dropping repeats, a pass that keeps merging a node with its own copy would double its ids
// each time.
fn joined(runs: [Frozen<List<Id>>]) -> List<Id> {
  claim every id: Id {
    result.has(id) == any run in runs { run.value.has(id) }
  }

  var ids = runs.flat_map(run => run.value)
  ids.sort_with(is_before)
  ids.dedup()
  ids
}

// Names are only put in order if they differ, since that reads them.
fn is_before(a: Id, b: Id) -> Bool {
  if a.tree != b.tree { return a.tree < b.tree }
  if a.position != b.position { return a.position < b.position }
  a.history != b.history and a.history < b.history
}

pub spec fn IdSet.has(self, id: Id) -> Bool {
  any run in @runs { run.value.has(id) }
}
