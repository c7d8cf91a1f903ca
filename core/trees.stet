// The tree that passes rewrite. Nothing here recurses, so a tree may be as deep as memory allows.

import ./id_sets { IdSet }
import ./ids { HistoryName, Id, Problem }
import ./shapes { Shape }

// What a pass says about where a node came from.
pub type Mark = unmarked | kept(Id) | copied(Id) | merged(Frozen<Parts>) | invented

// Whether the mark says that its node came from this one.
pub spec fn Mark.names(self, source: Id) -> Bool {
  match self {
    :kept(id) | :copied(id) => id == source
    :merged(parts) => parts.sources.has(source)
    :unmarked | :invented => false
  }
}

// Whether the mark says that the pass invented its node, or a part of it.
pub spec fn Mark.invents(self) -> Bool {
  self is :invented or (self is :merged(parts) and parts.has_invented_part)
}

// Whether the mark leaves its node, or a part of it, unaccounted for.
pub spec fn Mark.is_guess(self) -> Bool {
  self is :unmarked or (self is :merged(parts) and parts.has_unmarked_part)
}

// What went into a merge. It has no sources if all of its marked parts were invented.
pub data Parts {
  sources: IdSet = IdSet.new(),
  has_invented_part: Bool = false,
  has_unmarked_part: Bool = false,
}

// A node and everything below it. A pass may edit the value and the children as it likes, and may
// move the node anywhere. A node that was in the pass's input then counts as kept.
pub type Tree<T: Owned> { pub value: T, pub children: List<Tree<T>>, mark: Mark }

// Makes an unmarked node, whose origin is inferred when the pass is recorded.
pub fn Tree.new(take value: T, take children: List<Tree<T>> = []) -> Tree<T> {
  Tree { value, children, mark: :unmarked }
}

// Makes a node that comes from nothing in the pass's input.
pub fn Tree.invented(take value: T, take children: List<Tree<T>> = []) -> Tree<T> {
  Tree { value, children, mark: :invented }
}

// Makes a node that carries on as `source`, with a new value and new children.
pub fn Tree.kept<T: Owned, S: Owned>(
  source: Tree<S>,
  take value: T,
  take children: List<Tree<T>> = [],
) -> Tree<T> {
  Tree { value, children, mark: source.mark }
}

// Copies a node and everything below it.
pub fn Tree.copy_of<T: Owned + Copy>(source: Tree<T>) -> Tree<T> {
  (copy source).rewrite((take node) => match node.mark {
    :kept(id) => Tree { ..node, mark: :copied(id) }
    :unmarked | :copied(_) | :merged(_) | :invented => node
  })
}

// Makes one node that stands for all of `parts`, and for everything that's still below them. So
// take out any children that live on. The parts may be nodes that this pass has made. An unmarked
// one adds no origin, and makes the merge's a guess.
pub fn Tree.merged<T: Owned, S: Owned>(
  take parts: List<Tree<S>>,
  take value: T,
  take children: List<Tree<T>> = [],
) -> Tree<T> {
  claim every id: Id {
    result.mark.names(id) == any part in old parts { part.names_within(id) }
  }

  claim result.mark.invents() == any part in old parts { part.invents_within() }

  // It's unmarked just if no part was marked, and otherwise a guess just if some part wasn't.
  claim (result.mark is :unmarked)
    == (not result.mark.invents() and every id: Id { not result.mark.names(id) })
  claim result.mark.is_guess()
    == (result.mark is :unmarked or any part in old parts { part.guesses_within() })

  var all = Parts {}, merges = List<IdSet>(), waiting = parts
  while waiting.pop() is some(part) {
    invariant every id: Id {
      (any part in old parts { part.names_within(id) })
        == (all.sources.has(id)
          or (any set in merges { set.has(id) })
          or any part in waiting { part.names_within(id) })
    }

    invariant (any part in old parts { part.invents_within() })
      == (all.has_invented_part or any part in waiting { part.invents_within() })

    invariant (any part in old parts { part.guesses_within() })
      == (all.has_unmarked_part or any part in waiting { part.guesses_within() })

    all.add(part.mark, edit merges)
    waiting.append(take part.children)
  }

  all.sources.add_each(merges)
  Tree { value, children, mark: all.into_mark() }
}

// Whether the mark of this node, or of any below it, names that one.
spec fn Tree.names_within(self, id: Id) -> Bool {
  @mark.names(id) or any child in @children { child.names_within(id) }
}

spec fn Tree.invents_within(self) -> Bool {
  @mark.invents() or any child in @children { child.invents_within() }
}

spec fn Tree.guesses_within(self) -> Bool {
  @mark.is_guess() or any child in @children { child.guesses_within() }
}

// A merge's sources are set aside, since the same merge may be among the parts many times.
fn Parts.add(edit self, mark: Mark, edit merges: List<IdSet>) {
  claim every id: Id {
    (@sources.has(id) or any set in merges { set.has(id) })
      == ((old @sources).has(id) or (any set in old merges { set.has(id) }) or mark.names(id))
  }

  claim @has_invented_part == (old @has_invented_part or mark.invents())
  claim @has_unmarked_part == (old @has_unmarked_part or mark.is_guess())

  match mark {
    :unmarked => @has_unmarked_part = true
    :kept(id) | :copied(id) => @sources.add(id)
    :invented => @has_invented_part = true
    :merged(parts) => {
      merges.push(parts.sources)
      if parts.has_invented_part { @has_invented_part = true }
      if parts.has_unmarked_part { @has_unmarked_part = true }
    }
  }
}

fn Parts.into_mark(take self) -> Mark {
  if @sources.is_empty() and not @has_invented_part { :unmarked } else { :merged(Frozen.of(self)) }
}

// Returns the id that the node was given when its tree was recorded. During a pass, that's the id
// of the input node that it keeps or copies.
pub fn Tree.id(self) -> Id fails Problem {
  match @mark {
    :kept(id) | :copied(id) => id
    :unmarked | :merged(_) | :invented => fail :not_recorded
  }
}

// Returns a node that keeps this id, or else the first copy of that node in document order.
pub fn Tree.find(self, id: Id) -> read Tree<T>? {
  // Until a pass edits the tree, its ids are in document order, and lead straight to the node.
  var node: read Tree<T> = self
  while not node.keeps(id) {
    past = node.children.partition_point(child => {
      child.mark is :kept(other) and other.position <= id.position
    })

    if past == 0 { return @search(id) }
    node = node.children[past - 1]
  }

  node
}

fn Tree.search(self, id: Id) -> read Tree<T>? {
  var first_copy: read Tree<T>? = none
  for node in @nodes() {
    if node.keeps(id) { return node }
    if node.mark is :copied(copied) and first_copy is none and copied == id { first_copy = node }
  }

  first_copy
}

fn Tree.keeps(self, id: Id) -> Bool { @mark is :kept(kept) and kept == id }

// Lists the nodes in document order, in which a node comes before its children.
pub fn Tree.nodes(self) -> List<read Tree<T>> {
  var found = List<read Tree<T>>(), waiting: List<read Tree<T>> = [self]
  while waiting.pop() is some(node) {
    found.push(node)
    for child in reverse node.children { waiting.push(child) }
  }

  found
}

// Replaces each node with what `change` makes of it. It goes from left to right, and children come
// before their parent, so a node arrives with its children already rewritten.
pub fn Tree.rewrite<T: Owned, E>(take self, change: fn(take Tree<T>) -> Tree<T> fails E) -> Tree<T>
    fails E {
  assemble(take_apart(self), change)
}

// Makes a tree of the same shape, with each node's value converted, in document order. Every
// node is kept.
pub fn Tree.map<T: Owned, U: Owned, E>(self, convert: fn(T) -> U fails E) -> Tree<U> fails E {
  pieces = @nodes().map(node => {
    Piece { node: Tree.kept(node, convert(node.value)), child_count: node.children.size }
  })

  assemble(pieces, (take node) => node)
}

// Returns the nodes' marks in document order.
pub fn marks<T: Owned>(tree: Tree<T>) -> List<Mark> { tree.nodes().map(node => node.mark) }

pub fn shape<T: Owned>(tree: Tree<T>) -> Shape {
  Shape.new(tree.nodes().map(node => node.children.size))
}

// Gives each node its id as a part of that history's tree with that number, in place of its mark.
pub fn assign_ids<T: Owned>(edit tree: Tree<T>, history: HistoryName, number: Int) {
  tree.mark = :kept(Id { tree: number, position: 0, history })
  var position = 1
  for child in take tree.children.take() {
    var pieces = take_apart(child)
    for edit piece in pieces {
      piece.node.mark = :kept(Id { tree: number, position, history })
      position += 1
    }

    tree.children.push(assemble(pieces, (take node) => node))
  }
}

// A node whose children have been taken off.
type Piece<T: Owned> { node: Tree<T>, child_count: Size }

// Returns the tree's pieces in document order.
fn take_apart<T: Owned>(take tree: Tree<T>) -> List<Piece<T>> {
  var pieces = List<Piece<T>>(), waiting: List<Tree<T>> = [tree]
  while waiting.pop() is some(next) {
    var node = next
    child_count = node.children.size
    while node.children.pop() is some(child) { waiting.push(child) }
    pieces.push(Piece { node, child_count })
  }

  pieces
}

// Undoes `take_apart`, and passes each node through `finish` once it has all its children.
fn assemble<T: Owned, E>(
  take pieces: List<Piece<T>>,
  finish: fn(take Tree<T>) -> Tree<T> fails E,
) -> Tree<T> fails E {
  var unfinished = List<Piece<T>>()
  for piece in take pieces {
    var current = piece
    while current.node.children.size == current.child_count {
      node = finish(take current.node)
      current = unfinished.pop() else return node
      current.node.children.push(node)
    }

    unfinished.push(current)
  }

  panic("the pieces make up a whole tree")
}
