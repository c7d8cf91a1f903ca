// Compares histories of random passes with a plain model, in which every node of every tree carries
// its whole origin and nothing is ever squashed.

import origins { Fate, History, Hop, How, Id, Origin, Pass, Problem, Tree }
import random { Rng }
import ./helpers { pass_of }
import ./plain_inference { Recipe, infer }
import ./random_passes { nearly_idle_edit, random_edit, random_tree, reusing_edit }

// What the model knows of a node. Its ancestors include itself.
data Known {
  ancestors: Set<Id>,
  how: How = :kept,
  inventors: Set<Pass> = Set(),
  is_inferred: Bool = false,
}

// `squashed` has the trees that a squash was asked to forget, and `includes` a copy of each model
// that a pass included, with the pass's number.
data Model {
  name: Text,
  trees: List<List<Known>>,
  squashed: Set<Int> = Set(),
  includes: List<(Int, Model)> = [],
}

fn Model.record(edit self, recipes: [Recipe], others: [Model]) {
  number = @trees.size
  input = @trees[number - 1] + others.flat_map(other => other.trees[other.latest()])
  for other in others { @includes.push((number, other)) }
  var nodes = List<Known>()
  for position, recipe in recipes {
    is_repeat = recipe.how == :kept and recipes[..position].has(recipe)
    how: How = if recipe.has_unmarked_part {
      :inferred
    } else if is_repeat {
      :copied
    } else {
      recipe.how
    }

    var node = Known {
      how,
      ancestors: Set.of([@id(number, position)]),
      is_inferred: how == :inferred,
    }

    if recipe.is_invented { node.inventors.add(@pass(number)) }
    for source in recipe.sources {
      known = input[source]
      node.ancestors.add_all(known.ancestors)
      node.inventors.add_all(known.inventors)
      if known.is_inferred { node.is_inferred = true }
    }

    nodes.push(node)
  }

  @trees.push(nodes)
}

fn Model.squash(edit self) {
  for number in 1..@latest() { @squashed.add(number) }
  for edit include in @includes { include.1.squash() }
}

// Lists this model and those inside it, in the order of the answers.
fn Model.family(self) -> List<read Model> {
  var all: List<read Model> = [self]
  for include in @includes { all.append(include.1.family()) }
  all
}

fn Model.origin(self, id: Id) -> Origin {
  known = @known(id)
  passes = @family().flat_map(model => List.filled_by(model.latest(), at => model.pass(at + 1)))
  Origin {
    originals: @family()
      .flat_map(model => model.ids(0))
      .filter(other => known.ancestors.has(other)),
    invented_by: passes.filter(pass => known.inventors.has(pass)),
    is_inferred: known.is_inferred,
  }
}

// Lists the passes that a node's fate goes through, each with the nodes that it made.
fn Model.passes_after(self, id: Id) -> List<(Pass, List<Id>)> {
  var passes = List<(Pass, List<Id>)>(), first = id.tree + 1
  if id.history.value != @name {
    include = @includes.first_where(include => include.1.has_name(id.history.value))
      else panic("the node is from some model inside")
    passes = include.1.passes_after(id)
    first = include.0
  }

  for number in first..@trees.size { passes.push((@pass(number), @ids(number))) }
  passes
}

fn Model.fate(self, id: Id) -> Fate {
  var remains: List<Id> = [id], is_inferred = false
  for (pass, output) in @passes_after(id) {
    for node in remains {
      made = @descendants(node, output)
      suspects = if made.is_empty() { output } else { made }
      if suspects.any(other => @known(other).how == :inferred) { is_inferred = true }
    }

    remains = @descendants(id, output)
    if remains.is_empty() { return Fate { outcome: :removed_by(pass), is_inferred } }
  }

  Fate { outcome: :became(remains), is_inferred }
}

// `visible` lists, for each name, the trees that haven't been squashed away, in order.
fn Model.trail(self, id: Id, visible: Map<Text, List<Int>>) -> List<Hop> {
  var hops = List<Hop>()
  for model in @family() {
    trees = visible[model.name]
    for at in reverse 1..trees.size {
      for node in @ancestors(id, model.ids(trees[at])) { hops.push(model.hop(node, trees[at - 1])) }
    }
  }

  hops
}

fn Model.hop(self, node: Id, input: Int) -> Hop {
  on_the_way =
    @known(node).ancestors.filter(other => other.history == node.history and other.tree > input)
  hows = on_the_way.map(other => @known(other).how)
  var inputs = @ids(input)
  for (number, other) in @includes {
    if number > input { inputs.append(other.ids(other.latest())) }
  }

  Hop {
    node,
    how: [How.inferred, :merged, :invented, :copied].first_where(how => hows.has(how)) else :kept,
    sources: @ancestors(node, inputs),
    first_pass: @pass(input + 1),
    last_pass: @pass(node.tree),
  }
}

fn Model.ancestors(self, id: Id, among: [Id]) -> List<Id> {
  known = @known(id)
  among.filter(other => known.ancestors.has(other))
}

fn Model.descendants(self, id: Id, among: [Id]) -> List<Id> {
  among.filter(other => @known(other).ancestors.has(id))
}

fn Model.known(self, id: Id) -> read Known {
  if id.history.value == @name { return @trees[id.tree][id.position] }
  at = @includes.find_where(include => include.1.has_name(id.history.value))
    else panic("the node is from some model inside")
  @includes[at].1.known(id)
}

fn Model.has_name(self, name: Str) -> Bool {
  @name == name or @includes.any(include => include.1.has_name(name))
}

fn Model.latest(self) -> Int { @trees.size - 1 }

fn Model.ids(self, tree: Int) -> List<Id> {
  name = Frozen.of(copy @name)
  List.filled_by(@trees[tree].size, position => Id { tree, position, history: name })
}

fn Model.id(self, tree: Int, position: Int) -> Id {
  Id { tree, position, history: Frozen.of(copy @name) }
}

fn Model.pass(self, number: Int) -> Pass { pass_of(@name, number, "pass {number}") }

// Asks each question of every node of every tree. Only a tree in `squashed` may be refused.
fn compare(model: Model, history: History) {
  var visible = Map<Text, List<Int>>(), nodes = List<Id>()
  for member in model.family() {
    for tree in 0..member.trees.size {
      for id in member.ids(tree) {
        _ = history.origin(id) catch e {
          expect e == :squashed_away(id) and member.squashed.has(tree)
          expect history.fate(id) fails :squashed_away(_)
          expect history.trail(id) fails :squashed_away(_)
          continue
        }

        visible.get_or_insert(member.name, []).push_unique(tree)
        nodes.push(id)
      }
    }

    expect history.origin(member.id(member.trees.size, 0)) fails :unknown_node(_)
    expect history.fate(member.id(0, member.trees[0].size)) fails :unknown_node(_)
  }

  for id in nodes {
    origin = history.origin(id)
    expect origin == model.origin(id)
    expect origin.originals.size + origin.invented_by.size > 0
    expect history.fate(id) == model.fate(id)
    expect history.trail(id) == model.trail(id, visible)
  }
}

// Whether a tree has the shape of one whose nodes start at a position, and keeps each in its place.
fn is_idle(before: Tree<Recipe>, after: Tree<Recipe>, position: Int = 0) -> Bool {
  if after.value.how != :kept or after.value.sources != [position] { return false }
  if after.children.size != before.children.size { return false }
  var next = position + 1
  for at, child in before.children {
    if not is_idle(child, after.children[at], next) { return false }
    next += child.nodes().size
  }

  true
}

type Action =
  | record(NodeCount)
  | record_edit
  | record_reuse
  | record_little(may_leave_out: Bool)
  | squash
  | squash_passes(u8, u8)

type Actions = List<Action> where it.size <= 20
type NodeCount = Int where 1 <= it <= 12

// A history with its latest tree and its model.
data File { tree: Tree<Recipe>, history: History, model: Model }

fn File.new(edit rng: Rng, name: Str, size: Int) -> File {
  var tree = random_tree(edit rng, [], size), model = Model { name, trees: [] }
  history = History.new(name, edit tree)
  model.trees.push(List.filled_by(size, at => Known { ancestors: Set.of([model.id(0, at)]) }))
  File { tree, history, model }
}

// If the action is a pass, it includes the others.
fn File.act(edit self, edit rng: Rng, action: Action, others: [File] = []) {
  space = @history.size()
  count = @history.pass_count()
  input = [@tree] + others.map(other => other.tree)
  match action {
    :record(node_count) =>
      @record(random_tree(edit rng, input.flat_map(tree => tree.nodes()), node_count), others)
    :record_edit => @record(random_edit(edit rng, input), others)
    :record_reuse => @record(reusing_edit(edit rng, input), others)
    :record_little(may_leave_out) =>
      @record(nearly_idle_edit(edit rng, input), others, may_leave_out)
    :squash => {
      @history.squash()
      @model.squash()
    }
    :squash_passes(a, b) => if count > 0 {
      ends = [1 + Int(a) % count, 1 + Int(b) % count].sorted()
      @history.squash_passes(ends[0], ends[1])
      for number in ends[0]..ends[1] { @model.squashed.add(number) }
    }
  }

  if action is :squash | :squash_passes(_, _) { expect @history.size() <= space }
}

fn File.record(edit self, take output: Tree<Recipe>, others: [File], may_leave_out: Bool = false) {
  var tree = output
  space = @history.size()
  name = @model.pass(@model.latest() + 1).name
  includes = others.map(other => other.history)
  recipes = infer([@tree] + others.map(other => other.tree), tree)
  is_left_out = may_leave_out and others.is_empty() and is_idle(@tree, tree)
  if may_leave_out {
    expect (@history.record_unless_idle(name, edit tree, includes) == :left_out) == is_left_out
  } else {
    @history.record(name, edit tree, includes)
  }

  if is_left_out {
    expect @history.size() == space
  } else {
    @model.record(recipes, others.map(other => other.model))
  }

  @tree = tree
  expect @history.pass_count() == @model.latest()
  expect @tree.nodes().map(node => node.id()) == @model.ids(@model.latest())
}

fn play(seed: u64, actions: [Action], compare_every: Int = 1) {
  var rng = random.new(seed)
  size = 1 + rng.below(12)
  var file = File.new(edit rng, "main.md", size)
  for at, action in actions {
    file.act(edit rng, action)
    if (at + 1) % compare_every == 0 { compare(file.model, file.history) }
  }
}

test "any passes and squashes agree with the model" (seed: u64, actions: Actions) {
  play(seed, actions)
}

test "ten passes that are then squashed in stages agree with the model" (seed: u64, a: u8, b: u8) {
  play(seed, List.filled(10, Action.record(12)) + [:squash_passes(a, b), :squash])
}

test "passes that are idle, or nearly, agree with the model" (seed: u64) {
  round = List.filled(5, Action.record_little(true))
  play(seed, round + [:record(12)] + round + [:squash] + round)
}

test "passes that use a merge many times agree with the model" (seed: u64, a: u8, b: u8) {
  round: List<Action> = [:record(12), :record_reuse, :record_reuse, :record_little(false)]
  play(seed, round + [:squash_passes(a, b), :record(2), :squash])
}

test "a history of many passes agrees with the model" {
  round: List<Action> = [:record(12), :record_edit, :record_edit, :record(6), :squash_passes(7, 30)]
  play(1, List.filled(40, round).flat_map(actions => actions) + [:squash], compare_every: 67)
}

test "each unmarked node gets the sources that the rules of inference give it" (seed: u64) {
  var rng = random.new(seed)
  for round in 0..60 {
    var files = List<File>()
    for number in 0..(if round % 2 == 0 { 1 } else { 2 + rng.below(2) }) {
      size = 1 + rng.below(16)
      files.push(File.new(edit rng, "{number}.md", size))
    }

    input = files.map(file => file.tree)
    ids = files.flat_map(file => file.model.ids(0))
    var history = copy files[0].history
    var output = if round < 40 {
      random_edit(edit rng, input)
    } else {
      reusing_edit(edit rng, input)
    }

    expected = infer(input, output)
    history.record("edit", edit output, files[1..].map(file => file.history))
    for position, recipe in expected {
      origin = history.origin(history.id(1, position))
      expect Set.of(origin.originals) == Set.of(recipe.sources.map(source => ids[source]))
      expect origin.invented_by.size == if recipe.is_invented { 1 } else { 0 }
    }
  }
}

fn random_action(edit rng: Rng) -> Action {
  match rng.below(11) {
    0 => :squash
    1 | 2 => :squash_passes(u8(rng.below(256)), u8(rng.below(256)))
    3 => :record_edit
    4 | 5 => :record_little(true)
    6 => :record_reuse
    else => :record(1 + rng.below(6))
  }
}

// Any file may include any others, and goes on being rewritten and squashed after it's included.
test "files that include each other agree with the model" (seed: u64) {
  set_time_limit(120s)
  var rng = random.new(seed), files = List<File>()
  for number in 0..6 {
    size = 1 + rng.below(4)
    files.push(File.new(edit rng, "{number}.md", size))
  }

  for _ in 0..24 {
    // The first files are the busiest, so that they get passes on both sides of an include.
    at = min(rng.below(files.size), rng.below(files.size))
    var others = List<File>()
    for _ in 0..rng.below(3) { others.push(files[rng.below(files.size)]) }
    names = ([files[at]] + others).flat_map(file => file.model.family().map(model => model.name))
    if List.filled_by(names.size, n => n).first_where(n => names[..n].has(names[n])) is some(n) {
      expect files[at].act(edit rng, :record_edit, others) fails Problem.repeated_name(name)
        and name.value == names[n]
      others.clear()
    }

    action = random_action(edit rng)
    files[at].act(edit rng, action, others)
    if rng.below(4) == 0 { compare(files[at].model, files[at].history) }
  }

  for file in files { compare(file.model, file.history) }
}
