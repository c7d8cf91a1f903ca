// A set of ids that's cheap to copy. Stet copies a node whenever a pass both stores and reads it,
// and a merged node may stand for most of the tree.

import ./ids { Id }

// The ids are in runs that copies share. No two runs have the same rank, so there are only a few,
// though an id may be in several of them.
pub type IdSet { runs: List<Frozen<List<Id>>> = [] }

pub fn IdSet.new() -> IdSet {
  claim every id: Id { not result.has(id) }

  IdSet {}
}

pub fn IdSet.is_empty(self) -> Bool {
  claim result == every id: Id { not @has(id) }

  prove every run in @runs { run.value.is_empty() or @has(run.value[0]) }
  @runs.all(run => run.value.is_empty())
}

pub fn IdSet.add(edit self, added: Id) {
  claim every id: Id { @has(id) == ((old self).has(id) or id == added) }

  @add_run(Frozen.of([added].list()))
}

pub fn IdSet.add_all(edit self, other: IdSet) {
  claim every id: Id { @has(id) == ((old self).has(id) or other.has(id)) }

  for run in other.runs { @add_run(run) }
}

// Returns the ids in order, without repeats.
pub fn IdSet.list(self) -> List<Id> {
  claim every id: Id { result.has(id) == @has(id) }

  joined(@runs)
}

// A run is only joined with one of about its own size, so an id is moved only a few times.
fn IdSet.add_run(edit self, take added: Frozen<List<Id>>) {
  claim every id: Id {
    @has(id) == ((old self).has(id) or (old added).value.has(id))
  }

  var run = added
  while @runs.find_where(other => rank(other.value) == rank(run.value)) is some(at) {
    // Joining two runs neither loses an id nor adds one.
    invariant every id: Id {
      (@has(id) or run.value.has(id)) == ((old self).has(id) or (old added).value.has(id))
    }

    decreases @runs.size

    run = Frozen.of(joined([@runs.remove(at), run]))
  }

  @runs.push(run)
}

// This goes up by one each time that the size doubles.
fn rank(run: [Id]) -> Int { run.size.bit_width() }

// Without dropping repeats, a pass that keeps merging a node with its own copy would double its ids
// each time.
fn joined(runs: [Frozen<List<Id>>]) -> List<Id> {
  claim every id: Id {
    result.has(id) == any run in runs { run.value.has(id) }
  }

  var ids = runs.flat_map(run => run.value)
  ids.sort_with(is_before)
  ids.dedup()
  ids
}

// Names are only put in order if they differ, since that reads them.
fn is_before(a: Id, b: Id) -> Bool {
  if a.tree != b.tree { return a.tree < b.tree }
  if a.position != b.position { return a.position < b.position }
  a.history != b.history and a.history < b.history
}

pub spec fn IdSet.has(self, id: Id) -> Bool {
  any run in @runs { run.value.has(id) }
}
