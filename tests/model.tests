// Compares histories of random passes with a plain model, in which every node of every tree carries
// its whole origin and nothing is ever squashed.

import origins { History, Id, Origin, Pass, Tree }
import random { Rng }

// What the model knows of a node. Its ancestors include itself.
data Known { ancestors: Set<Id> = Set(), inventors: Set<Int> = Set(), is_inferred: Bool = false }

// A node's value says how the pass marked it.
data Recipe { sources: List<Int> = [], is_invented: Bool = false }

data Model { trees: List<List<Known>> }

fn Model.record(edit self, recipes: [Recipe], guessed: [Bool]) {
  number = @trees.size
  var nodes = List<Known>()
  for position, recipe in recipes {
    var node = Known {
      ancestors: Set.of([Id { tree: number, position }]),
      is_inferred: guessed[position],
    }

    if recipe.is_invented { node.inventors.add(number) }
    for source in recipe.sources {
      known = @trees[number - 1][source]
      node.ancestors.add_all(known.ancestors)
      node.inventors.add_all(known.inventors)
      if known.is_inferred { node.is_inferred = true }
    }

    nodes.push(node)
  }

  @trees.push(nodes)
}

fn Model.origin(self, id: Id) -> Origin {
  known = @trees[id.tree][id.position]
  Origin {
    originals: known.ancestors.keys()
      .filter(other => other.tree == 0)
      .sorted_by(other => other.position),
    invented_by: known.inventors.keys().sorted().map(pass),
    is_inferred: known.is_inferred,
  }
}

fn Model.fate(self, id: Id) -> origins.Fate {
  for tree in id.tree..@trees.size {
    if @descendants(id, tree).is_empty() { return :removed_by(pass(tree)) }
  }

  :became(@descendants(id, @trees.size - 1))
}

fn Model.descendants(self, id: Id, tree: Int) -> List<Id> {
  @ids(tree).filter(other => @trees[tree][other.position].ancestors.has(id))
}

fn Model.ids(self, tree: Int) -> List<Id> {
  List.filled_by(@trees[tree].size, position => Id { tree, position })
}

fn pass(number: Int) -> Pass { Pass { number, name: "pass {number}" } }

// Makes a tree of any shape, whose nodes are marked in every way if there's an input.
fn random_tree(edit rng: Rng, input: [read Tree<Recipe>], size: Int) -> Tree<Recipe> {
  var nodes = List<Tree<Recipe>>()
  for _ in 0..size {
    nodes.push(if input.is_empty() { Tree.new(Recipe {}) } else { random_node(edit rng, input) })
  }

  while nodes.size > 1 {
    child = nodes.remove(nodes.size - 1)
    parent = rng.below(nodes.size)
    nodes[parent].children.push(child)
  }

  nodes.remove(0)
}

fn random_node(edit rng: Rng, input: [read Tree<Recipe>]) -> Tree<Recipe> {
  source = rng.below(input.size)
  kept = Tree.kept(input[source], Recipe { sources: [source] })
  match rng.below(8) {
    0 | 1 => Tree.new(Recipe {})
    2 => Tree.invented(Recipe { is_invented: true })
    3 => Tree.copy_of(kept)
    4 | 5 => {
      parts: List<Tree<Recipe>> = [kept, random_node(edit rng, input), random_node(edit rng, input)]
      Tree.merged(parts, Recipe {
        sources: parts.flat_map(part => part.value.sources),
        is_invented: parts.any(part => part.value.is_invented),
      })
    }
    else => kept
  }
}

// The model doesn't infer, so it takes each unmarked node's sources from the pass that was just
// recorded. It's given everything else by the recipes alone.
fn tell_model(edit model: Model, history: History, tree: Tree<Recipe>) {
  var recipes = tree.nodes().map(node => node.value)
  guessed = recipes.map(recipe => recipe == Recipe {})
  for position, edit recipe in recipes {
    if not guessed[position] { continue }
    sources = history.trail(Id { tree: history.pass_count(), position })[0].sources
    recipe = Recipe { sources: sources.map(id => id.position), is_invented: sources.is_empty() }
  }

  model.record(recipes, guessed)
}

// Asks both questions of every node of every tree. Only a tree in `squashed` may be refused.
fn compare(model: Model, history: History, squashed: Set<Int>) {
  for tree in 0..model.trees.size {
    for id in model.ids(tree) {
      origin = history.origin(id) catch e {
        expect e == :squashed_away(id) and squashed.has(tree)
        continue
      }

      expect origin == model.origin(id)
      expect origin.originals.size + origin.invented_by.size > 0
      expect history.fate(id) == model.fate(id)
    }
  }
}

type Action = record(NodeCount) | squash | squash_passes(u8, u8)
type NodeCount = Int where 1 <= it <= 12

fn play(seed: u64, actions: [Action]) {
  var rng = random.new(seed)
  size = 1 + rng.below(12)
  var tree = random_tree(edit rng, [], size)
  var history = History.new(edit tree), squashed = Set<Int>()
  originals =
    List.filled_by(size, position => Known { ancestors: Set.of([Id { tree: 0, position }]) })
  var model = Model { trees: [originals] }
  for action in actions {
    space = history.size()
    count = history.pass_count()
    match action {
      :record(node_count) => {
        tree = random_tree(edit rng, tree.nodes(), node_count)
        history.record(pass(count + 1).name, edit tree)
        tell_model(edit model, history, tree)
      }
      :squash => {
        history.squash()
        for number in 1..count { squashed.add(number) }
      }
      :squash_passes(a, b) => if count > 0 {
        ends = [1 + Int(a) % count, 1 + Int(b) % count].sorted()
        history.squash_passes(ends[0], ends[1])
        for number in ends[0]..ends[1] { squashed.add(number) }
      }
    }

    if action is not :record(_) { expect history.size() <= space }
    compare(model, history, squashed)
  }
}

test "any passes and squashes agree with the model" (seed: u64, actions: List<Action>) {
  play(seed, actions)
}

test "ten passes that are then squashed in stages agree with the model" (seed: u64, a: u8, b: u8) {
  play(seed, List.filled(10, Action.record(12)) + [:squash_passes(a, b), :squash])
}
