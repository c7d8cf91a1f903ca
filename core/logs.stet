// The passes that one history recorded itself.

import ./chains
import ./ids { HistoryName, Id, Pass, Problem }
import ./steps { Link, Step }

pub type PassLog {
  pub readonly name: HistoryName,
  pub readonly original_size: Size,
  pub readonly pass_names: List<Text>,
  pub readonly steps: List<Step>,
  // Its originals and all the nodes that its passes included, as chains.stet numbers them.
  pub readonly entry_count: Int,
  // How far after this one, in any family that it's in, each history that its passes included is.
  pub readonly children: List<Int>,
}
  claim if @steps.last() is some(step) {
    step.last_pass == @pass_names.size > 0
  } else {
    @pass_names.is_empty()
  }

  // The steps run from the original to the latest tree, with no pass left out or repeated.
  claim if @steps.first() is some(step) {
    step.first_pass == 1 and step.input_size() >= @original_size
  }
  claim chains.is_chain(@steps)

pub fn PassLog.new(take name: HistoryName, original_size: Size) -> PassLog {
  PassLog {
    name,
    original_size,
    pass_names: [],
    steps: [],
    entry_count: original_size,
    children: [],
  }
}

pub fn PassLog.record(edit self, name: Str, included_size: Size, links: [Link]) {
  @steps.push(Step.of_pass(@pass_count() + 1, @latest_size() + included_size, links))
  @pass_names.push(name)
  @entry_count += included_size
}

pub fn PassLog.add_child(edit self, distance: Int) { @children.push(distance) }

pub fn PassLog.squash(edit self, first: Int, last: Int) {
  @steps = chains.squashed(@steps.take(), first, last)
}

pub fn PassLog.pass_count(self) -> Size { @pass_names.size }

pub fn PassLog.size(self) -> Int { @steps.sum(step => step.size()) }

pub fn PassLog.id(self, tree: Int, position: Int) -> Id { Id { tree, position, history: @name } }

pub fn PassLog.ids_in(self, tree: Int, positions: [Int]) -> List<Id> {
  claim result.size == positions.size
  claim every id: Id {
    result.has(id) == (id.history == @name and id.tree == tree and positions.has(id.position))
  }

  positions.map(position => @id(tree, position))
}

pub fn PassLog.pass(self, number: Int) -> Pass {
  Pass { number, name: @pass_names[number - 1], history: @name }
}

// Returns how many steps lead up to the tree of one of its ids, or fails if there's no such node.
pub fn PassLog.steps_before(self, id: Id) -> Size fails Problem {
  if not 0 <= id.tree <= @pass_count() { fail :unknown_node(id) }
  count = if id.tree == 0 {
    0
  } else {
    last = @steps.find_last_where(step => step.last_pass == id.tree) else fail :squashed_away(id)
    last + 1
  }

  if not 0 <= id.position < @size_after(count) { fail :unknown_node(id) }
  count
}

// Returns the size of the tree that the first steps lead to.
pub fn PassLog.size_after(self, step_count: Int) -> Size {
  if step_count == 0 { @original_size } else { @steps[step_count - 1].output_size() }
}

pub fn PassLog.latest_size(self) -> Size { @size_after(@steps.size) }
