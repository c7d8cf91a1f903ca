// The passes that one history recorded itself.

import ./chains
import ./ids { HistoryName, Id, Pass, Problem }
import ./links { Link, Links }
import ./steps { Step }

pub type PassLog {
  pub readonly name: HistoryName,
  pub readonly original_size: Size,
  pub readonly pass_names: List<Text>,
  pub readonly steps: List<Step>,
  // Its originals and all the nodes that its passes included, as chains.stet numbers them.
  pub readonly entry_count: Int,
  // How far after this one, in any family that it's in, each history that its passes included is.
  pub readonly children: List<Int>,
}
  claim if @steps.last() is some(step) {
    step.last_pass == @pass_names.size > 0
  } else {
    @pass_names.is_empty()
  }

  // The steps run from the original to the latest tree, with no pass left out or repeated.
  claim if @steps.first() is some(step) {
    step.first_pass == 1 and step.input_size() >= @original_size
  }
  claim chains.is_chain(@steps)
  claim @entry_count >= @original_size
  claim @entry_count
    == (@steps.last()?.output_size() else @original_size) + chains.shrinkage(@steps)

pub fn PassLog.new(take name: HistoryName, original_size: Size) -> PassLog {
  PassLog {
    name,
    original_size,
    pass_names: [],
    steps: [],
    entry_count: original_size,
    children: [],
  }
}

pub fn PassLog.record(edit self, name: Str, included_size: Size, links: Links) {
  claim @adds_pass(old self, name, links.list) and @entry_count == old @entry_count + included_size
  claim @steps.last()?.input_size() == (old self).latest_size() + included_size

  @steps.push(Step.of_pass(@pass_count() + 1, @latest_size() + included_size, links))
  @pass_names.push(name)
  @entry_count += included_size
}

pub fn PassLog.add_child(edit self, distance: Int) { @children.push(distance) }

pub fn PassLog.squash(edit self, first: Int, last: Int) {
  claim @answers_like(old self)
  claim chains.space(@steps) <= chains.space(old @steps)

  @steps = chains.squashed(@steps.take(), first, last)
}

pub fn PassLog.pass_count(self) -> Size { @pass_names.size }

pub fn PassLog.size(self) -> Int { @steps.sum(step => step.size()) }

pub fn PassLog.id(self, tree: Int, position: Int) -> Id { Id { tree, position, history: @name } }

pub fn PassLog.ids_in(self, tree: Int, positions: [Int]) -> List<Id> {
  claim result.size == positions.size
  claim every id: Id {
    result.has(id) == (id.history == @name and id.tree == tree and positions.has(id.position))
  }

  positions.map(position => @id(tree, position))
}

pub fn PassLog.pass(self, number: Int) -> Pass {
  claim @has_pass(result) and result.number == number

  Pass { number, name: @pass_names[number - 1], history: @name }
}

// Adds the ids of those of the entries that are originals.
pub fn PassLog.add_originals(self, edit originals: List<Id>, entries: [Int]) {
  claim every id: Id {
    originals.has(id) == ((old originals).has(id) or @has_original_among(id, entries))
  }

  for entry in entries {
    if entry < @original_size { originals.push(@id(0, entry)) }
  }
}

pub fn PassLog.add_passes(self, edit passes: List<Pass>, numbers: [Int]) {
  claim numbers.is_empty() or passes.size > 0
  claim every pass: Pass {
    passes.has(pass) == ((old passes).has(pass) or (@has_pass(pass) and numbers.has(pass.number)))
  }

  for number in numbers { passes.push(@pass(number)) }
}

// Returns how many steps lead up to the tree of one of its ids, or fails if there's no such node.
pub fn PassLog.steps_before(self, id: Id) -> Size fails Problem {
  if not 0 <= id.tree <= @pass_count() { fail :unknown_node(id) }
  count = if id.tree == 0 {
    0
  } else {
    last = @steps.find_last_where(step => step.last_pass == id.tree) else fail :squashed_away(id)
    last + 1
  }

  if not 0 <= id.position < @size_after(count) { fail :unknown_node(id) }
  count
}

// Returns the size of the tree that the first steps lead to.
pub fn PassLog.size_after(self, step_count: Int) -> Size {
  if step_count == 0 { @original_size } else { @steps[step_count - 1].output_size() }
}

pub fn PassLog.latest_size(self) -> Size { @size_after(@steps.size) }

pub spec fn PassLog.has_original(self, id: Id) -> Bool {
  id.history == @name and id.tree == 0 and 0 <= id.position < @original_size
}

pub spec fn PassLog.has_original_among(self, id: Id, entries: [Int]) -> Bool {
  id.history == @name and id.tree == 0 and id.position < @original_size and entries.has(id.position)
}

pub spec fn PassLog.has_pass(self, pass: Pass) -> Bool {
  pass.history == @name
    and 1 <= pass.number <= @pass_names.size
    and pass.name == @pass_names[pass.number - 1]
}

// Whether this log is that one with one more pass, which has these links.
pub spec fn PassLog.adds_pass(self, before: PassLog, name: Str, links: [Link]) -> Bool {
  step = @steps.last() else return false
  @follows(before)
    and @pass_names == before.pass_names + [name]
    and step.output_size() == links.size
    and every position, link in links { step.stores(position, link) }
}

pub spec fn PassLog.follows(self, before: PassLog) -> Bool {
  @name == before.name
    and @original_size == before.original_size
    and @pass_names.size == before.pass_names.size + 1
    and @pass_names[..before.pass_names.size] == before.pass_names
    and @steps.size == before.steps.size + 1
    and identical(@steps[..before.steps.size], before.steps)
    and @steps[before.steps.size].is_one_pass()
}

pub spec fn PassLog.has_same_passes(self, other: PassLog) -> Bool {
  @name == other.name
    and @original_size == other.original_size
    and @entry_count == other.entry_count
    and @pass_names == other.pass_names
    and identical(@steps, other.steps)
}

// Whether two logs have the same entries and latest nodes, and link them in the same way.
pub spec fn PassLog.answers_like(self, other: PassLog) -> Bool {
  @name == other.name
    and @original_size == other.original_size
    and @entry_count == other.entry_count
    and @pass_names == other.pass_names
    and chains.has_same_ends(@steps, other.steps)
    and chains.gives_same_answers(@steps, other.steps)
}
