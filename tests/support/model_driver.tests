// Takes a history and its plain model through the same actions, and compares their answers.

import origins { History, Id, Tree }
import random { Rng }
import ./plain_inference { Recipe, infer }
import ./plain_model { Known, Model, is_idle }
import ./random_passes { nearly_idle_edit, random_edit, random_tree, reusing_edit }

// Asks each question of every node of every tree. Only a tree in `squashed` may be refused.
pub fn compare(model: Model, history: History) {
  var visible = Map<Text, List<Int>>(), nodes = List<Id>()
  for member in model.family() {
    for tree in 0..member.trees.size {
      for id in member.ids(tree) {
        _ = history.origin(id) catch e {
          expect e == :squashed_away(id) and member.squashed.has(tree)
          expect history.fate(id) fails :squashed_away(_)
          expect history.trail(id) fails :squashed_away(_)
          continue
        }

        visible.get_or_insert(member.name, []).push_unique(tree)
        nodes.push(id)
      }
    }

    expect history.origin(member.id(member.trees.size, 0)) fails :unknown_node(_)
    expect history.fate(member.id(0, member.trees[0].size)) fails :unknown_node(_)
  }

  for id in nodes {
    origin = history.origin(id)
    expect origin == model.origin(id)
    expect origin.originals.size + origin.invented_by.size > 0
    expect history.fate(id) == model.fate(id)
    expect history.trail(id) == model.trail(id, visible)
  }
}

pub type Action =
  | record(NodeCount)
  | record_edit
  | record_reuse
  | record_little(may_leave_out: Bool)
  | squash
  | squash_passes(u8, u8)

pub type Actions = List<Action> where it.size <= 20
pub type NodeCount = Int where 1 <= it <= 12

// A history with its latest tree and its model.
pub data File { tree: Tree<Recipe>, history: History, model: Model }

pub fn File.new(edit rng: Rng, name: Str, size: Int) -> File {
  var tree = random_tree(edit rng, [], size), model = Model { name, trees: [] }
  history = History.new(name, edit tree)
  model.trees.push(List.filled_by(size, at => Known { ancestors: Set.of([model.id(0, at)]) }))
  File { tree, history, model }
}

// If the action is a pass, it includes the others.
pub fn File.act(edit self, edit rng: Rng, action: Action, others: [File] = []) {
  space = @history.size()
  count = @history.pass_count()
  input = [@tree] + others.map(other => other.tree)
  match action {
    :record(node_count) =>
      @record(random_tree(edit rng, input.flat_map(tree => tree.nodes()), node_count), others)
    :record_edit => @record(random_edit(edit rng, input), others)
    :record_reuse => @record(reusing_edit(edit rng, input), others)
    :record_little(may_leave_out) =>
      @record(nearly_idle_edit(edit rng, input), others, may_leave_out)
    :squash => {
      @history.squash()
      @model.squash()
    }
    :squash_passes(a, b) => if count > 0 {
      ends = [1 + Int(a) % count, 1 + Int(b) % count].sorted()
      @history.squash_passes(ends[0], ends[1])
      for number in ends[0]..ends[1] { @model.squashed.add(number) }
    }
  }

  if action is :squash | :squash_passes(_, _) { expect @history.size() <= space }
}

fn File.record(edit self, take output: Tree<Recipe>, others: [File], may_leave_out: Bool = false) {
  var tree = output
  space = @history.size()
  name = @model.pass(@model.latest() + 1).name
  includes = others.map(other => other.history)
  recipes = infer([@tree] + others.map(other => other.tree), tree)
  is_left_out = may_leave_out and others.is_empty() and is_idle(@tree, tree)
  if may_leave_out {
    expect (@history.record_unless_idle(name, edit tree, includes) == :left_out) == is_left_out
  } else {
    @history.record(name, edit tree, includes)
  }

  if is_left_out {
    expect @history.size() == space
  } else {
    @model.record(recipes, others.map(other => other.model))
  }

  @tree = tree
  expect @history.pass_count() == @model.latest()
  expect @tree.nodes().map(node => node.id()) == @model.ids(@model.latest())
}

pub fn play(seed: u64, actions: [Action], compare_every: Int = 1) {
  var rng = random.new(seed)
  size = 1 + rng.below(12)
  var file = File.new(edit rng, "main.md", size)
  for at, action in actions {
    file.act(edit rng, action)
    if (at + 1) % compare_every == 0 { compare(file.model, file.history) }
  }
}

pub fn random_action(edit rng: Rng) -> Action {
  match rng.below(11) {
    0 => :squash
    1 | 2 => :squash_passes(u8(rng.below(256)), u8(rng.below(256)))
    3 => :record_edit
    4 | 5 => :record_little(true)
    6 => :record_reuse
    else => :record(1 + rng.below(6))
  }
}
