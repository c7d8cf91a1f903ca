// These don't look at the rules for what counts as a guess. They run the same passes twice, once
// with every mark and once with some forgotten, and no answer may then be wrong without saying so.

import origins { History, Tree }
import random { Rng }
import ./support/random_passes { random_tree }

// Drops, invents, moves or merges one of the node's children. It copies nothing, since the source
// of an unmarked copy is still there, and nothing shows that it has another successor.
fn change(edit rng: Rng, take node: Tree<Int>) -> Tree<Int> {
  var changed = node
  size = changed.children.size
  at = rng.below(size + 1)
  match rng.below(8) {
    0 if at < size => _ = changed.children.remove(at)
    1 => changed.children.insert(at, Tree.invented(0))
    2 => rng.shuffle(edit changed.children)
    3 | 4 if at < size => changed.children.push(Tree.merged(changed.children.split_off(at), 0))
    else => {}
  }

  changed
}

fn forget_some(edit rng: Rng, take tree: Tree<Int>, one_in: Int) -> Tree<Int> {
  tree.rewrite((take node) => if rng.below(one_in) == 0 {
    Tree.new(0, node.children)
  } else {
    node
  })
}

test "forgetting marks never changes an origin or a fate without calling it a guess" (seed: u64) {
  var rng = random.new(seed)
  for _ in 0..10 { compare_twins(edit rng) }
}

fn compare_twins(edit rng: Rng) {
  size = 1 + rng.below(30)
  var marked = random_tree(edit rng, [], size).map(_ => 0)
  var truth = History.new("main.md", edit marked)
  var careless = copy marked, history = copy truth
  for _ in 0..4 {
    // A mark that's forgotten before the change may be that of a part of a merge.
    if rng.below(2) == 0 { careless = forget_some(edit rng, careless, one_in: 10) }
    var twin = copy rng
    marked = marked.rewrite((take node) => change(edit twin, node))
    careless = careless.rewrite((take node) => change(edit rng, node))
    if rng.below(2) == 0 { careless = forget_some(edit rng, careless, one_in: 10) }
    truth.record("pass", edit marked)
    history.record("pass", edit careless)
    if rng.below(2) == 0 { history.squash() }

    for node in marked.nodes() {
      origin = history.origin(node.id())
      expect origin.is_inferred or origin == truth.origin(node.id())
      expect not truth.origin(node.id()).is_inferred
    }

    for position in 0..size {
      original = history.id(0, position)
      expect history.fate(original).is_inferred or history.fate(original) == truth.fate(original)
      expect not truth.fate(original).is_inferred
    }
  }
}
