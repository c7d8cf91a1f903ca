// The rules that give an unmarked node its origin.

import origins { History, How, Id, Tree }
import random { Rng }
import ./support/helpers { Run, flat }
import ./support/random_passes { random_tree }

fn after(input: Str, output: Str) -> Run {
  var run = Run.new(input)
  run.pass("edit", output)
  run
}

test "a new root comes from the old root" {
  expect after("a(b(c))", "X").origin("X") == "a (inferred)"
  expect after("a(b(c))", "X(=c)").origin("X") == "a (inferred)"
}

test "a node that's rebuilt around kept children comes from their lost parent" {
  run = after("doc(sum(x y) z)", "=doc(=z X(=y =x))")
  expect run.origin("X") == "sum (inferred)" and run.fate("sum") == "X (inferred)"
  expect run.origin("x") == "x"
}

test "rebuilt nodes are matched level by level" {
  run = after("doc(p(q(x)))", "=doc(P(Q(=x)))")
  expect run.origin("P") == "p (inferred)" and run.origin("Q") == "q (inferred)"
}

test "a node that gathers the children of several lost parents comes from them all" {
  expect after("doc(p(x) q(y))", "=doc(X(=y =x))").origin("X") == "p, q (inferred)"
}

test "each piece of a node that was split comes from that node" {
  run = after("doc(body(sum(x y z)))", "=doc(BODY(OUTER(INNER(=x =y) =z)))")
  expect run.origin("INNER") == "sum (inferred)" and run.origin("OUTER") == "sum (inferred)"
  expect run.origin("BODY") == "body (inferred)"
}

test "a wrapper comes from what it wraps" {
  expect after("doc(x y z)", "=doc(X(=x =y) =z)").origin("X") == "x, y (inferred)"
  expect after("doc(x)", "X(=doc(=x))").origin("X") == "doc (inferred)"
}

test "an invented node doesn't hide the kept ones below it" {
  expect after("doc(p(x) q)", "=doc(X(+cast(=x)))").origin("X") == "p (inferred)"
}

test "a copy says nothing about its source's parent" {
  expect after("doc(let(x))", "=doc(+use(X(*x)))").origin("X") == "invented by edit (inferred)"
}

test "a parent that was only copied counts as lost" {
  expect after("doc(p(x))", "=doc(*p X(=x))").origin("X") == "p (inferred)"
}

test "an extra node comes from its parent" {
  run = after("doc(p(x))", "=doc(=p(=x X(Y)))")
  expect run.origin("X") == "p (inferred)" and run.origin("Y") == "p (inferred)"
}

test "what's inside an invented node is invented" {
  expect after("doc", "=doc(+menu(X(Y)))").origin("Y") == "invented by edit (inferred)"
}

test "a guess is still a guess after later passes" {
  var run = after("doc(p(x))", "=doc(X(=x))")
  run.pass("nothing", "=doc(=X(=x))")
  run.record("fold", Tree.merged([run.tree], "all"))
  expect run.origin("all") == "doc, p, x (inferred)"
}

test "a pass that marks nothing and keeps the shape is matched node for node" {
  run = after("a(b(c d) e(f))", "A(B(C D) E(F))")
  for name in ["a", "b", "c", "d", "e", "f"] {
    expect run.fate(name) == "{name.upper_ascii()} (inferred)"
  }
}

test "a node comes from the one whose place it took, whatever happened to other siblings" {
  run = after("doc(gone a b c d e)", "=doc(=a B =c +extra =d E)")
  expect run.origin("B") == "b (inferred)" and run.origin("E") == "e (inferred)"
  expect run.fate("gone") == "removed by edit (inferred)"
}

test "a marked node can take a place, or be added beside one" {
  expect after("doc(x p(a b))", "=doc(=x =p(*x B))").origin("B") == "b (inferred)"
  expect after("doc(a)", "=doc(+extra A)").origin("A") == "a (inferred)"
}

test "a node that's built around a copy comes from what it replaced" {
  run = after("doc(let(body) main(call))", "=doc(=main(X(*body)))")
  expect run.origin("X") == "call (inferred)" and run.fate("let") == "removed by edit (inferred)"
}

test "if it's unclear which sibling was replaced, the parent is blamed" {
  expect after("doc(a b)", "=doc(X)").origin("X") == "doc (inferred)"
  expect after("doc(a)", "=doc(X Y)").origin("Y") == "doc (inferred)"
  expect after("doc(a b c)", "=doc(=c X =a)").origin("X") == "doc (inferred)"
}

test "a node that moved away isn't replaced" {
  expect after("doc(p(a) q)", "=doc(=p(X) =q(=a))").origin("X") == "p (inferred)"
  expect after("doc(p(a(x)) q)", "=doc(=p(X) =q(A(=x)))").origin("X") == "p (inferred)"
}

test "the children of an added node replace nothing" {
  run = after("doc(a)", "=doc(X(Z) Y)")
  expect run.origin("Z") == "doc (inferred)" and run.fate("a") == "removed by edit (inferred)"
}

test "a node that was merged isn't missing" {
  expect after("doc(p(x) q)", "=doc(&p&q X(=x))").origin("X") == "x (inferred)"
  expect after("doc(p(a) b)", "=doc(=p(X) &a&b)").origin("X") == "p (inferred)"
  expect after("doc(a b)", "X(&doc&a(=b) =b)").origin("X") == "doc, b (inferred)"
}

test "a node that's rebuilt around a merge comes from the merge's lost parent" {
  expect after("doc(p(x y) q)", "=doc(X(&x&y))").origin("X") == "p (inferred)"
}

test "a merge with an unmarked part places its neighbors as any other merge does" {
  var run = Run.new("doc(p(a) q(r(b)))")
  merge = Tree<Text>.merged([run.node("a"), Tree.new("extra")], "merge")
  around = Tree<Text>.new("X", [merge, Tree.new("R", [run.node("b")])])
  run.record("edit", Tree.kept(run.tree, "doc", [around]))
  expect run.origin("X") == "p (inferred)"
}

test "a merge with no source is invented, and doesn't hide the kept nodes below it" {
  var run = Run.new("doc(p(x) q)")
  (part, how) = each((Tree<Text>.invented("y"), How.invented), (Tree<Text>.new("y"), How.inferred))
  merge = Tree<Text>.merged([Tree.invented("z"), part], "merge", [run.node("x")])
  run.record("edit", Tree.kept(run.tree, "doc", [Tree.new("X", [merge])]))
  expect run.origin("X") == "p (inferred)"
  expect run.history.trail(run.node("merge").id()).map(hop => hop.how) == [how]
}

test "a merge sits where its first source did, whatever the order of its parts" {
  merge = each("&x&y", "&y&x")
  expect after("doc(p(x) q(y))", "=doc(X({merge}))").origin("X") == "p (inferred)"
  expect after("doc(x y)", "=doc(X({merge}))").origin("X") == "x (inferred)"
  expect after("doc(x a y b)", "=doc({merge} A B)").origin("A") == "a (inferred)"
}

test "in lists that were joined, a node comes from the one whose place it took" {
  join = each("&l1&l2", "L")
  run = after("doc(l1(a b) l2(c d))", "=doc({join}(=a =c D))")
  expect run.origin("D") == "d (inferred)"
  expect run.fate("d") == "D (inferred)" and run.fate("b") == "removed by edit (inferred)"
}

test "the lost children of joined lists are paired in document order" {
  run = after("doc(l1(a) l2(b k c d e))", "=doc(&l1&l2(A B =k))")
  expect run.origin("A") == "a (inferred)" and run.origin("B") == "b (inferred)"
  expect run.fate(each("c", "d", "e")) == "removed by edit (inferred)"
}

// A list that lost more children than the new one has is searched apart from the others, and the
// random passes seldom make one.
test "joined lists of any sizes are matched, however many items are cut off each end" (seed: u64) {
  var rng = random.new(seed)
  for _ in 0..20 { join_and_cut(edit rng) }
}

fn join_and_cut(edit rng: Rng) {
  var tree = Tree.new(0, List.filled_by(2 + rng.below(3), _ => flat(2 + rng.below(8))))

  var history = History.new("main.md", edit tree)
  items = tree.children.flat_map(list => list.children)
  first = rng.below(items.size - 1)
  last = first + 1 + rng.below(min(items.size - first - 1, 5))
  rebuilt = List.filled(last - first - 1, Tree.new(0))
  lists = tree.children.map(list => Tree.kept(list, 0))
  tree.children = [Tree.merged(lists, 0, [items[first]].list() + rebuilt + [items[last]])]
  history.record("join", edit tree)
  for at, item in tree.children[0].children {
    expect history.origin(item.id()).originals == [items[first + at].id()]
  }
}

test "an extra node comes from the first of its parent's origins" {
  expect after("doc(a b)", "=doc(&b&a(X))").origin("X") == "a (inferred)"
  expect after("doc(p(x) q(y))", "=doc(PQ(=y =x X))").origin("X") == "p (inferred)"
  expect after("doc(x y)", "=doc(WRAP(=y =x X))").origin("X") == "x (inferred)"
}

test "each use of a node that's used twice says where it was" {
  expect after("doc(a b)", "=doc(=a =b X(=a))").origin("X") == "a (inferred)"
}

test "only a node that's marked as a copy is taken for one" {
  expect after("doc(x call)", "=doc(=x X(=x))").origin("X") == "x (inferred)"
  expect after("doc(x call)", "=doc(=x X(*x))").origin("X") == "call (inferred)"
}

test "a node under a new wrapper isn't matched with the one that it replaced" {
  (wrapper, expected) = each(("section", "x"), ("+section", "invented by edit"))
  run = after("doc(x a y)", "=doc({wrapper}(=x A =y))")
  expect run.origin("A") == "{expected} (inferred)"
  expect run.fate("a") == "removed by edit (inferred)"
}

test "a root that no rule places comes from the old root" {
  expect after("doc(a)", "X(*a(=doc))").origin("X") == "doc (inferred)"
}

// This doesn't look at the rules. Forgetting a mark must never put the blame on another node.
test "a pass that keeps the shape is matched node for node, whichever nodes it marks" (seed: u64) {
  var rng = random.new(seed)
  size = 1 + rng.below(30)
  var tree = random_tree(edit rng, [], size)
  var history = History.new("main.md", edit tree)
  unmarked_in_ten = 1 + rng.below(10)
  tree = tree.rewrite((take node) => {
    if rng.below(10) < unmarked_in_ten { Tree.new(node.value, node.children) } else { node }
  })

  history.record("rebuild", edit tree)
  for position, node in tree.nodes() {
    expect history.origin(node.id()).originals == [history.id(0, position)]
  }
}

// Nor does this. The nodes stay in order, and whatever is dropped is between marked ones, so each
// place is clear.
test "a pass that also joins and drops nodes is matched, whichever others it marks" (seed: u64) {
  var rng = random.new(seed)
  for _ in 0..10 {
    size = 1 + rng.below(30)
    var input = random_tree(edit rng, [], size)
    var history = History.new("main.md", edit input)
    var tree = input
      .map(_ => Truth {})
      .rewrite((take node) => { Tree.kept(node, Truth { source: node.id() }, node.children) })

    tree = tree.rewrite((take node) => join_some(edit rng, node))
    tree = tree.rewrite((take node) => forget_some(edit rng, node))
    history.record("join", edit tree)
    for node in tree.nodes() {
      source = node.value.source else continue
      expect history.origin(node.id()).originals == [source]
    }
  }
}

// The node that this one really came from, unless it's a merge.
data Truth { source: Id? = none, is_marked: Bool = true }

// Merges some of a node's children with the one before, and some with the node itself.
fn join_some(edit rng: Rng, take node: Tree<Truth>) -> Tree<Truth> {
  var parent = node
  for child in take parent.children.take() {
    match rng.below(5) {
      0 => parent = joined(parent, child)
      1 if parent.children.size > 0 => {
        previous = parent.children.remove(parent.children.size - 1)
        parent.children.push(joined(previous, child))
      }
      else => parent.children.push(child)
    }
  }

  parent
}

fn joined(first: Tree<Truth>, second: Tree<Truth>) -> Tree<Truth> {
  parts = [first, second].map(part => Tree.kept(part, part.value))
  Tree.merged(parts, Truth {}, first.children + second.children)
}

// May drop a child that has no unmarked neighbor, and may rebuild the node without its mark.
fn forget_some(edit rng: Rng, take node: Tree<Truth>) -> Tree<Truth> {
  var children = copy node.children
  at = rng.below(2 * children.size + 1)
  if at < children.size
      and [at - 1, at + 1].all(near => children.get(near)?.value.is_marked else true) {
    children.remove(at)
  }

  if node.value.source is none or rng.below(2) == 0 { return Tree.kept(node, node.value, children) }
  Tree.new(Truth { ..node.value, is_marked: false }, children)
}
