// Random passes for the model. Each node's value says how the pass marked it.

import origins { Tree }
import random { Rng }
import ./plain_inference { Recipe }

// Makes a tree of any shape, whose nodes are marked in every way if there's an input.
pub fn random_tree(edit rng: Rng, input: [read Tree<Recipe>], size: Int) -> Tree<Recipe> {
  var nodes = List<Tree<Recipe>>()
  for _ in 0..size {
    nodes.push(if input.is_empty() { Tree.new(Recipe {}) } else { random_node(edit rng, input) })
  }

  while nodes.size > 1 {
    child = nodes.remove(nodes.size - 1)
    parent = rng.below(nodes.size)
    nodes[parent].children.push(child)
  }

  nodes.remove(0)
}

// Changes the trees here and there, as a real pass does, and puts the others somewhere in the
// first. A tree that's drawn afresh seldom has a node that took a sibling's place.
pub fn random_edit(edit rng: Rng, trees: [Tree<Recipe>]) -> Tree<Recipe> {
  input = trees.flat_map(tree => tree.nodes())
  var output = edited(edit rng, trees[0], input, 0), start = trees[0].nodes().size
  for tree in trees[1..] {
    graft(edit rng, edit output, edited(edit rng, tree, input, start))
    start += tree.nodes().size
  }

  output
}

// Edits the trees, and then puts a few merges in the place of many nodes, whose children stay.
pub fn reusing_edit(edit rng: Rng, trees: [Tree<Recipe>]) -> Tree<Recipe> {
  input = trees.flat_map(tree => tree.nodes())
  var merges = List<Tree<Recipe>>()
  for _ in 0..=rng.below(2) {
    var parts = List<Tree<Recipe>>()
    for _ in 0..2 + rng.below(5) { parts.push(kept(input, rng.below(input.size))) }
    merges.push(merged(parts))
  }

  var output = random_edit(edit rng, trees)
  for _ in 0..rng.below(6) { graft(edit rng, edit output, random_tree(edit rng, [], 2)) }

  output.rewrite((take node) => {
    if rng.below(2) == 0 { return node }
    merge = merges[rng.below(merges.size)]
    var made = match rng.below(5) {
      0 => copied(merge)
      1 => merged([merge, merge])
      2 => merged([merge, random_node(edit rng, input)])
      else => merge
    }

    made.children = copy node.children
    made
  })
}

// Keeps every node of the first tree in its place, and half of the time then changes one thing.
pub fn nearly_idle_edit(edit rng: Rng, trees: [Tree<Recipe>]) -> Tree<Recipe> {
  input = trees.flat_map(tree => tree.nodes())
  target = rng.below(2 * trees[0].nodes().size)
  trees[0].map(_ => Recipe {}).rewrite((take node) => {
    source = node.id().position
    var made = kept(input, source), children = copy node.children
    if source == target {
      match rng.below(8) {
        0 => made = Tree.new(Recipe {})
        1 => made = copied(made)
        2 => made = merged([made])
        3 => rng.shuffle(edit children)
        4 => _ = children.pop()
        // This changes the shape, and leaves each node's position as it was.
        5 | 6 if children.size > 1 => {
          last = children.remove(children.size - 1)
          children[children.size - 1].children.push(last)
        }
        else => made = random_node(edit rng, input)
      }
    }

    made.children = children
    made
  })
}

fn graft(edit rng: Rng, edit tree: Tree<Recipe>, take branch: Tree<Recipe>) {
  at = rng.below(tree.children.size + 1)
  match rng.below(4) {
    0 if at < tree.children.size => graft(edit rng, edit tree.children[at], branch)
    1 if at < tree.children.size => tree.children[at] = branch
    2 => tree.children.append(take branch.children)
    else => tree.children.insert(at, branch)
  }
}

// The tree's nodes are those of the input from `start` on.
fn edited(
  edit rng: Rng,
  tree: Tree<Recipe>,
  input: [read Tree<Recipe>],
  start: Int,
) -> Tree<Recipe> {
  tree.map(_ => Recipe {}).rewrite((take node) => {
    source = start + node.id().position
    var children = copy node.children
    at = rng.below(children.size + 1)
    match rng.below(10) {
      0 => children.insert(at, random_node(edit rng, input))
      1 if at < children.size => _ = children.remove(at)
      2 if at < children.size => children[at] = Tree.new(Recipe {}, [children[at]])
      3 => rng.shuffle(edit children)
      4 if at < children.size => children[at] = copied(children[at])
      else => {}
    }

    var made = match rng.below(7) {
      0..=2 => kept(input, source)
      3..=5 => Tree.new(Recipe {})
      else => random_node(edit rng, input)
    }

    made.children = children
    made
  })
}

fn random_node(edit rng: Rng, input: [read Tree<Recipe>]) -> Tree<Recipe> {
  source = rng.below(input.size)
  match rng.below(12) {
    0 | 1 => Tree.new(Recipe {})
    2 => Tree.invented(Recipe { how: :invented, is_invented: true })
    3 => copied(kept(input, source))
    4 | 5 =>
      merged([kept(input, source), random_node(edit rng, input), random_node(edit rng, input)])
    6 => merged([random_tree(edit rng, input, 3)])
    7 => copied(random_node(edit rng, input))
    8 => {
      made = random_node(edit rng, input)
      Tree.kept(made, made.value)
    }
    else => kept(input, source)
  }
}

// A copy of what the pass has already made in some other way is made in that way too.
fn copied(tree: Tree<Recipe>) -> Tree<Recipe> {
  Tree.copy_of(tree).map(recipe => {
    Recipe { ..recipe, how: if recipe.how == :kept { :copied } else { recipe.how } }
  })
}

fn kept(input: [read Tree<Recipe>], source: Int) -> Tree<Recipe> {
  Tree.kept(input[source], Recipe { how: :kept, sources: [source] })
}

fn merged(take parts: List<Tree<Recipe>>) -> Tree<Recipe> {
  recipes = parts.flat_map(part => part.nodes().map(node => node.value))
  sources = recipes.flat_map(recipe => recipe.sources)
  is_invented = recipes.any(recipe => recipe.is_invented)
  Tree.merged(parts, Recipe {
    how: if sources.size > 0 { :merged } else if is_invented { :invented } else { :inferred },
    sources,
    is_invented,
    has_unmarked_part: recipes.any(recipe => recipe.how == :inferred or recipe.has_unmarked_part),
  })
}
