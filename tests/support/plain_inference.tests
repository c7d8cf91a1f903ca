// README.md's rules of inference, asked of one node at a time, for the model. This must share no
// code with the package. Nodes are named by their positions in document order.

import origins { How, Tree }

// How a pass made a node. It's `inferred`, with no sources yet, if the pass left it unmarked.
pub data Recipe {
  how: How = :inferred,
  sources: List<Int> = [],
  is_invented: Bool = false,
  has_unmarked_part: Bool = false,
}

// A pass's input and output, as each node's parent, and how each node of the output was marked.
data Rewrite { old_parents: List<Int?>, parents: List<Int?>, recipes: List<Recipe> }

// An added node stands beside or around its sources, so nothing below it replaces their children.
data Guess { sources: List<Int> = [], is_added: Bool = false }

// Returns the output's recipes, with the sources that each unmarked node should be given. The
// input is the old tree, and then those that the pass includes.
pub fn infer(input: [Tree<Recipe>], output: Tree<Recipe>) -> List<Recipe> {
  var recipes = output.nodes().map(node => node.value)
  rewrite = Rewrite { old_parents: parents(input), parents: parents([output]), recipes }
  var guesses = List<Guess>()
  for node, edit recipe in recipes {
    guesses.push(rewrite.guess(node, guesses))
    if recipe.how != :inferred { continue }
    recipe.sources = Set.of(guesses[node].sources).keys().sorted()
    recipe.is_invented = recipe.sources.is_empty()
  }

  recipes
}

fn Rewrite.guess(self, node: Int, earlier: [Guess]) -> Guess {
  if @recipes[node].how != :inferred { return Guess { sources: @recipes[node].sources } }
  guess = @from_below(node)
  if not guess.sources.is_empty() { return guess }
  parent = @parents[node] else return Guess { sources: [0] }

  // Rule 5 is the last resort, and rule 4 needs a parent that carries on an old one.
  origins = earlier[parent].sources
  first = origins.min() else return Guess {}
  if not earlier[parent].is_added and @replaced(node, parent, origins) is some(sibling) {
    return Guess { sources: [sibling] }
  }

  Guess { sources: [first], is_added: true }
}

// Rules 1 to 3, which give no sources if none of them applies.
fn Rewrite.from_below(self, node: Int) -> Guess {
  if node == 0 and @is_missing(0) { return Guess { sources: [0] } }
  var places = List<Int>(), lost = List<Int>(), lost_by_marked = List<Int>()
  for child in children(@parents, node) {
    place = @place(child) else continue
    places.push(place)
    if @old_parents[place] is some(parent) and @is_missing(parent) {
      lost.push(parent)
      if @recipes[child].how != :inferred { lost_by_marked.push(parent) }
    }
  }

  if not lost_by_marked.is_empty() { return Guess { sources: lost_by_marked } }
  if not lost.is_empty() { return Guess { sources: lost } }
  Guess { sources: places, is_added: true }
}

// Rule 4. The old siblings are the children of all of the parent's origins, and the nearest that
// stayed say which stretch of them this node is in.
fn Rewrite.replaced(self, node: Int, parent: Int, origins: [Int]) -> Int? {
  siblings = children(@parents, parent)
  old_siblings = Set.of(origins.flat_map(origin => children(@old_parents, origin))).keys().sorted()
  stayed = siblings.filter(other => @place(other) is some(at) and old_siblings.has(at))
  left = stayed.filter(other => other < node).max()
  right = stayed.filter(other => other > node).min()
  gap = between(siblings, left, right)

  old_left = if left is some(other) { @place(other) } else { none }
  old_right = if right is some(other) { @place(other) } else { none }
  lost = between(old_siblings, old_left, old_right)
    .filter(other => @is_missing(other) and not @is_rebuilt(other))

  for candidates in [gap, gap.filter(other => @is_unplaced(other))] {
    if candidates.size == lost.size { return lost[candidates.count(other => other < node)] }
  }

  none
}

// Returns where in the input a node sits, going only by it and what's below it.
fn Rewrite.place(self, node: Int) -> Int? {
  match @recipes[node].how {
    :kept | :merged => @recipes[node].sources.min()
    :copied => none
    :invented => children(@parents, node).filter_map(child => @place(child)).min()
    :inferred => @from_below(node).sources.min()
  }
}

fn Rewrite.is_missing(self, source: Int) -> Bool {
  not @recipes.any(recipe => recipe.how is :kept | :merged and recipe.sources.has(source))
}

fn Rewrite.is_rebuilt(self, source: Int) -> Bool {
  for node, recipe in @recipes {
    if recipe.how == :inferred and @from_below(node).sources.has(source) { return true }
  }

  false
}

fn Rewrite.is_unplaced(self, node: Int) -> Bool {
  @recipes[node].how == :inferred and @place(node) is none
}

fn between(nodes: [Int], left: Int?, right: Int?) -> List<Int> {
  nodes.filter(node => (left else -1) < node < (right else Int.max_value()))
}

fn children(parents: [Int?], parent: Int) -> List<Int> {
  List.filled_by(parents.size, node => node).filter(node => parents[node] == parent)
}

fn parents(trees: [Tree<Recipe>]) -> List<Int?> {
  var found = List<Int?>()
  for tree in trees {
    root = found.size
    found.push(none)
    for parent in parents(tree.children) { found.push(parent.map(at => root + 1 + at) else root) }
  }

  found
}
