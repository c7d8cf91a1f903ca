// Compares histories of random passes with a plain model, in which every node of every tree carries
// its whole origin and nothing is ever squashed.

import origins { Fate, History, Hop, How, Id, Origin, Outcome, Pass, Tree }
import random
import ./plain_inference { Recipe, infer }
import ./random_passes { random_edit, random_tree }

// What the model knows of a node. Its ancestors include itself.
data Known {
  ancestors: Set<Id>,
  how: How = :kept,
  inventors: Set<Int> = Set(),
  is_inferred: Bool = false,
}

data Model { trees: List<List<Known>> }

fn Model.record(edit self, recipes: [Recipe]) {
  number = @trees.size
  var nodes = List<Known>()
  for position, recipe in recipes {
    is_repeat = recipe.how == :kept and recipes[..position].has(recipe)
    how: How = if recipe.has_unmarked_part {
      :inferred
    } else if is_repeat {
      :copied
    } else {
      recipe.how
    }

    var node = Known {
      how,
      ancestors: Set.of([id_at(number, position)]),
      is_inferred: how == :inferred,
    }

    if recipe.is_invented { node.inventors.add(number) }
    for source in recipe.sources {
      known = @trees[number - 1][source]
      node.ancestors.add_all(known.ancestors)
      node.inventors.add_all(known.inventors)
      if known.is_inferred { node.is_inferred = true }
    }

    nodes.push(node)
  }

  @trees.push(nodes)
}

fn Model.origin(self, id: Id) -> Origin {
  known = @trees[id.tree][id.position]
  Origin {
    originals: @ancestors(id, 0),
    invented_by: known.inventors.keys().sorted().map(pass),
    is_inferred: known.is_inferred,
  }
}

fn Model.fate(self, id: Id) -> Fate {
  var is_inferred = false
  for tree in id.tree + 1..@trees.size {
    for node in @descendants(id, tree - 1) {
      made = @descendants(node, tree).map(other => @trees[tree][other.position])
      suspects = if made.is_empty() { @trees[tree] } else { made }
      if suspects.any(known => known.how == :inferred) { is_inferred = true }
    }
  }

  Fate { outcome: @outcome(id), is_inferred }
}

fn Model.outcome(self, id: Id) -> Outcome {
  for tree in id.tree..@trees.size {
    if @descendants(id, tree).is_empty() { return :removed_by(pass(tree)) }
  }

  :became(@descendants(id, @trees.size - 1))
}

// `visible` lists the trees that haven't been squashed away, in order.
fn Model.trail(self, id: Id, visible: [Int]) -> List<Hop> {
  var hops = List<Hop>()
  for at in reverse 1..visible.size {
    for node in @ancestors(id, visible[at]) { hops.push(@hop(node, visible[at - 1])) }
  }

  hops
}

fn Model.hop(self, node: Id, input: Int) -> Hop {
  on_the_way = @trees[node.tree][node.position].ancestors.filter(other => other.tree > input)
  hows = on_the_way.map(other => @trees[other.tree][other.position].how)
  Hop {
    node,
    how: [How.inferred, :merged, :invented, :copied].first_where(how => hows.has(how)) else :kept,
    sources: @ancestors(node, input),
    first_pass: pass(input + 1),
    last_pass: pass(node.tree),
  }
}

fn Model.ancestors(self, id: Id, tree: Int) -> List<Id> {
  @ids(tree).filter(other => @trees[id.tree][id.position].ancestors.has(other))
}

fn Model.descendants(self, id: Id, tree: Int) -> List<Id> {
  @ids(tree).filter(other => @trees[tree][other.position].ancestors.has(id))
}

fn Model.ids(self, tree: Int) -> List<Id> {
  List.filled_by(@trees[tree].size, position => id_at(tree, position))
}

fn id_at(tree: Int, position: Int) -> Id { Id { tree, position, history: Frozen.of("main.md") } }

fn pass(number: Int) -> Pass {
  Pass { number, name: "pass {number}", history: Frozen.of("main.md") }
}

// Asks each question of every node of every tree. Only a tree in `squashed` may be refused.
fn compare(model: Model, history: History, squashed: Set<Int>) {
  var visible = List<Int>()
  for tree in 0..model.trees.size {
    for id in model.ids(tree) {
      origin = history.origin(id) catch e {
        expect e == :squashed_away(id) and squashed.has(tree)
        expect history.fate(id) fails :squashed_away(_)
        expect history.trail(id) fails :squashed_away(_)
        continue
      }

      visible.push_unique(tree)
      expect origin == model.origin(id)
      expect origin.originals.size + origin.invented_by.size > 0
      expect history.fate(id) == model.fate(id)
      expect history.trail(id) == model.trail(id, visible)
    }
  }
}

type Action = record(NodeCount) | record_edit | squash | squash_passes(u8, u8)
type Actions = List<Action> where it.size <= 20
type NodeCount = Int where 1 <= it <= 12

fn play(seed: u64, actions: [Action], compare_every: Int = 1) {
  var rng = random.new(seed)
  size = 1 + rng.below(12)
  var tree = random_tree(edit rng, [], size)
  var history = History.new("main.md", edit tree), squashed = Set<Int>()
  originals = List.filled_by(size, position => Known { ancestors: Set.of([id_at(0, position)]) })
  var model = Model { trees: [originals] }
  for at, action in actions {
    space = history.size()
    count = history.pass_count()
    match action {
      :record(_) | :record_edit => {
        var output = if action is :record(node_count) {
          random_tree(edit rng, tree.nodes(), node_count)
        } else {
          random_edit(edit rng, tree)
        }

        model.record(infer(tree, output))
        history.record(pass(count + 1).name, edit output)
        tree = output
        expect tree.nodes().map(node => node.id()) == model.ids(count + 1)
      }
      :squash => {
        history.squash()
        for number in 1..count { squashed.add(number) }
      }
      :squash_passes(a, b) => if count > 0 {
        ends = [1 + Int(a) % count, 1 + Int(b) % count].sorted()
        history.squash_passes(ends[0], ends[1])
        for number in ends[0]..ends[1] { squashed.add(number) }
      }
    }

    if action is :squash | :squash_passes(_, _) { expect history.size() <= space }
    if (at + 1) % compare_every == 0 { compare(model, history, squashed) }
  }
}

test "any passes and squashes agree with the model" (seed: u64, actions: Actions) {
  play(seed, actions)
}

test "ten passes that are then squashed in stages agree with the model" (seed: u64, a: u8, b: u8) {
  play(seed, List.filled(10, Action.record(12)) + [:squash_passes(a, b), :squash])
}

test "a history of many passes agrees with the model" {
  round: List<Action> = [:record(12), :record_edit, :record_edit, :record(6), :squash_passes(7, 30)]
  play(1, List.filled(40, round).flat_map(actions => actions) + [:squash], compare_every: 67)
}

test "each unmarked node gets the sources that the rules of inference give it" (seed: u64) {
  var rng = random.new(seed)
  for _ in 0..20 {
    size = 1 + rng.below(16)
    var input = random_tree(edit rng, [], size)
    var history = History.new("main.md", edit input), output = random_edit(edit rng, input)
    expected = infer(input, output)
    history.record("edit", edit output)
    for position, recipe in expected {
      origin = history.origin(id_at(1, position))
      expect Set.of(origin.originals.map(id => id.position)) == Set.of(recipe.sources)
      expect origin.invented_by.size == if recipe.is_invented { 1 } else { 0 }
    }
  }
}
