// A plain model of a history, in which every node of every tree carries its whole origin and
// nothing is ever squashed. This must share no code with the package.

import origins { Fate, Hop, How, Id, Origin, Pass, Tree }
import ./helpers { pass_of }
import ./plain_inference { Recipe }

// What the model knows of a node. Its ancestors include itself.
pub data Known {
  ancestors: Set<Id>,
  how: How = :kept,
  inventors: Set<Pass> = Set(),
  is_inferred: Bool = false,
}

// `squashed` has the trees that a squash was asked to forget, and `includes` a copy of each model
// that a pass included, with the pass's number.
pub data Model {
  name: Text,
  trees: List<List<Known>>,
  squashed: Set<Int> = Set(),
  includes: List<(Int, Model)> = [],
}

pub fn Model.record(edit self, recipes: [Recipe], others: [Model]) {
  number = @trees.size
  input = @trees[number - 1] + others.flat_map(other => other.trees[other.latest()])
  for other in others { @includes.push((number, other)) }
  var nodes = List<Known>()
  for position, recipe in recipes {
    is_repeat = recipe.how == :kept and recipes[..position].has(recipe)
    how: How = if recipe.has_unmarked_part {
      :inferred
    } else if is_repeat {
      :copied
    } else {
      recipe.how
    }

    var node = Known {
      how,
      ancestors: Set.of([@id(number, position)]),
      is_inferred: how == :inferred,
    }

    if recipe.is_invented { node.inventors.add(@pass(number)) }
    for source in recipe.sources {
      known = input[source]
      node.ancestors.add_all(known.ancestors)
      node.inventors.add_all(known.inventors)
      if known.is_inferred { node.is_inferred = true }
    }

    nodes.push(node)
  }

  @trees.push(nodes)
}

pub fn Model.squash(edit self) {
  for number in 1..@latest() { @squashed.add(number) }
  for edit include in @includes { include.1.squash() }
}

// Lists this model and those inside it, in the order of the answers.
pub fn Model.family(self) -> List<read Model> {
  var all: List<read Model> = [self]
  for include in @includes { all.append(include.1.family()) }
  all
}

pub fn Model.origin(self, id: Id) -> Origin {
  known = @known(id)
  passes = @family().flat_map(model => List.filled_by(model.latest(), at => model.pass(at + 1)))
  Origin {
    originals: @family()
      .flat_map(model => model.ids(0))
      .filter(other => known.ancestors.has(other)),
    invented_by: passes.filter(pass => known.inventors.has(pass)),
    is_inferred: known.is_inferred,
  }
}

// Lists the passes that a node's fate goes through, each with the nodes that it made.
fn Model.passes_after(self, id: Id) -> List<(Pass, List<Id>)> {
  var passes = List<(Pass, List<Id>)>(), first = id.tree + 1
  if id.history.value != @name {
    include = @includes.first_where(include => include.1.has_name(id.history.value))
      else panic("the node is from some model inside")
    passes = include.1.passes_after(id)
    first = include.0
  }

  for number in first..@trees.size { passes.push((@pass(number), @ids(number))) }
  passes
}

pub fn Model.fate(self, id: Id) -> Fate {
  var remains: List<Id> = [id], is_inferred = false
  for (pass, output) in @passes_after(id) {
    for node in remains {
      made = @descendants(node, output)
      suspects = if made.is_empty() { output } else { made }
      if suspects.any(other => @known(other).how == :inferred) { is_inferred = true }
    }

    remains = @descendants(id, output)
    if remains.is_empty() { return Fate { outcome: :removed_by(pass), is_inferred } }
  }

  Fate { outcome: :became(remains), is_inferred }
}

// `visible` lists, for each name, the trees that haven't been squashed away, in order.
pub fn Model.trail(self, id: Id, visible: Map<Text, List<Int>>) -> List<Hop> {
  var hops = List<Hop>()
  for model in @family() {
    trees = visible[model.name]
    for at in reverse 1..trees.size {
      for node in @ancestors(id, model.ids(trees[at])) { hops.push(model.hop(node, trees[at - 1])) }
    }
  }

  hops
}

fn Model.hop(self, node: Id, input: Int) -> Hop {
  on_the_way =
    @known(node).ancestors.filter(other => other.history == node.history and other.tree > input)
  hows = on_the_way.map(other => @known(other).how)
  var inputs = @ids(input)
  for (number, other) in @includes {
    if number > input { inputs.append(other.ids(other.latest())) }
  }

  Hop {
    node,
    how: [How.inferred, :merged, :invented, :copied].first_where(how => hows.has(how)) else :kept,
    sources: @ancestors(node, inputs),
    first_pass: @pass(input + 1),
    last_pass: @pass(node.tree),
  }
}

fn Model.ancestors(self, id: Id, among: [Id]) -> List<Id> {
  known = @known(id)
  among.filter(other => known.ancestors.has(other))
}

fn Model.descendants(self, id: Id, among: [Id]) -> List<Id> {
  among.filter(other => @known(other).ancestors.has(id))
}

fn Model.known(self, id: Id) -> read Known {
  if id.history.value == @name { return @trees[id.tree][id.position] }
  at = @includes.find_where(include => include.1.has_name(id.history.value))
    else panic("the node is from some model inside")
  @includes[at].1.known(id)
}

fn Model.has_name(self, name: Str) -> Bool {
  @name == name or @includes.any(include => include.1.has_name(name))
}

pub fn Model.latest(self) -> Int { @trees.size - 1 }

pub fn Model.ids(self, tree: Int) -> List<Id> {
  name = Frozen.of(copy @name)
  List.filled_by(@trees[tree].size, position => Id { tree, position, history: name })
}

pub fn Model.id(self, tree: Int, position: Int) -> Id {
  Id { tree, position, history: Frozen.of(copy @name) }
}

pub fn Model.pass(self, number: Int) -> Pass { pass_of(@name, number, "pass {number}") }

// Whether a tree has the shape of one whose nodes start at a position, and keeps each in its place.
pub fn is_idle(before: Tree<Recipe>, after: Tree<Recipe>, position: Int = 0) -> Bool {
  if after.value.how != :kept or after.value.sources != [position] { return false }
  if after.children.size != before.children.size { return false }
  var next = position + 1
  for at, child in before.children {
    if not is_idle(child, after.children[at], next) { return false }
    next += child.nodes().size
  }

  true
}
