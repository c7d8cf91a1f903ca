// Tracks where every node came from across a series of tree rewrites, so that a late error can be
// blamed on the right piece of the original.

pub module

part proofs/asking, proofs/idle, proofs/recording

import ./core/chains
import ./core/families { Family }
import ./core/ids
import ./core/inference
import ./core/linking
import ./core/shapes { Shape }
import ./core/links { Link, Links }
import ./core/trails
import ./core/trees

pub type Tree<T: Owned> = trees.Tree<T>
pub type Id = ids.Id
pub type Pass = ids.Pass
pub type How = links.How
pub type Hop = trails.Hop
pub type Problem = ids.Problem

// Where a node came from. At least one of the lists has something in it, and both do for a merge
// of an original with something invented.
pub data Origin {
  originals: List<Id>,      // These are by history, and then in document order.
  invented_by: List<Pass>,  // These are by history, and then in the order that they ran.
  is_inferred: Bool,        // Some pass on the way left a node unmarked, so this answer is a guess.
}

// What became of a node. It's a guess if, in some pass, the node or something that came from it
// was a source of an `inferred` hop, or was a source of nothing while the pass had such a hop.
pub data Fate { outcome: Outcome, is_inferred: Bool }

// Nodes of the latest tree, in document order, or else the pass that removed the last thing that
// came from a node.
pub type Outcome = became(List<Id>) | removed_by(Pass)

// What `record_unless_idle` did with a pass.
pub type Recording = recorded | left_out

// The record of a tree's rewrites, and of the histories that they included. It holds none of the
// nodes' values.
pub type History { family: Family, latest: Shape }

// Starts a history, and gives each of the tree's nodes its id as an original. The name, such as a
// file's, is all that tells this history's nodes from another's.
pub fn History.new<T: Owned>(name: Str, edit tree: Tree<T>) -> History {
  claim result.family.own.name.value == name

  shared_name = Frozen.of(copy name)
  trees.assign_ids(edit tree, shared_name, 0)
  shape = trees.shape(tree)
  History { family: Family.new(shared_name, shape.size()), latest: shape }
}

// Records that the named pass made this tree from the latest one, and gives each node a new id.
// The pass may also build on the latest trees of the histories that it includes. If a node comes
// from any other tree, or a history's name would be repeated, this fails and changes nothing.
pub fn History.record<T: Owned>(edit self, name: Str, edit tree: Tree<T>, includes: [History] = [])
    fails Problem {
  claim if succeeds {
    @family.own.pass_names == old @family.own.pass_names + [name]
  } else {
    identical(self, old self)
  }

  claim if fails { identical(tree, old tree) }
  claim @family.own.name == old @family.own.name

  // A pass is refused for repeating a name, or for naming a node that isn't in one of the latest
  // trees, and for nothing else.
  spec marks = trees.marks(old tree)
  claim if (old self).would_repeat_a_name(includes) {
    fails :repeated_name(_)
  } else {
    fails == any mark in marks {
      any source: Id {
        mark.names(source)
          and not (old self).is_final(source)
          and not any other in includes { other.is_final(source) }
      }
    }
  }

  // The tree becomes the latest one.
  claim if succeeds {
    every node: Id {
      @is_final(node)
        == (@owns(node) and node.tree == @pass_count() and 0 <= node.position < marks.size)
    }
  }

  // It gains the included histories' names, originals and passes, and no others but this pass.
  claim if succeeds { @has_just(old self, includes) }

  // The pass goes on from each history that it builds on, in the same way.
  claim if succeeds {
    @goes_on_from(old self, marks) and every other in includes { @goes_on_from(other, marks) }
  }

  // It's credited with what it marked as invented, and each node that isn't marked, or has a part
  // that isn't, is called a guess.
  claim if succeeds {
    every position, mark in marks {
      @reports_mark(old self, includes, @id(@pass_count(), position), mark)
    }
  }

  var others = List<read Family>()
  for done, other in includes {
    invariant others.size == done
      and every at in 0..done { identical(others[at], includes[at].family) }

    others.push(other.family)
  }

  if @family.repeated_name(others) is some(repeated) { fail :repeated_name(repeated) }

  input = @family.next_input(others)
  proof input_is_latest_trees(self, includes, others, input)
  marked = linking.read_marks(trees.marks(tree), input) catch :other_history(id) {
    // A history that's inside has only older trees, unless the pass lists it.
    if @family.names.has(id.history) or others.any(other => other.names.has(id.history)) {
      fail :not_in_latest_tree(id)
    }

    fail :other_history(id)
  }

  shape = trees.shape(tree)
  for other in includes { @latest.append(other.latest) }
  var completed = inference.complete(@latest, shape, take marked.links, marked.merges)
  linking.mark_duplicates_as_copies(edit completed, input.size)
  links = Links.new(completed, take marked.merges)
  @family.record(name, links, others)
  @latest = shape
  proof pass_is_recorded(old self, self, includes, others, input, marks, links.list)
  trees.assign_ids(edit tree, @family.own.name, @pass_count())
}

// Like `record`, but leaves the pass out if it's idle: it includes nothing, and its output has the
// latest tree's shape, with each node kept in its place. Its values may differ. The history and the
// tree then stay as they are, so the next pass builds on the same ids.
pub fn History.record_unless_idle<T: Owned>(
  edit self,
  name: Str,
  edit tree: Tree<T>,
  includes: [History] = [],
) -> Recording fails Problem {
  claim (succeeds and result == :left_out)
    == (includes.is_empty()
      and (old self).keeps_in_place(trees.marks(old tree))
      and trees.shape(old tree) == old @latest)
  claim if fails or result == :left_out { identical(self, old self) and identical(tree, old tree) }

  if includes.is_empty() and @is_kept_in_place(tree) { return :left_out }
  @record(name, edit tree, includes)
  :recorded
}

// This goes by the marks, and not by what inference would make of them. An unmarked node's origin
// is a guess even if the shape is the same, and only a recorded pass can say so.
fn History.is_kept_in_place<T: Owned>(self, tree: Tree<T>) -> Bool {
  marks = trees.marks(tree)
  if marks.size != @family.own.latest_size() { return false }
  for position, mark in marks {
    if not (mark is :kept(id) and id == @id(@pass_count(), position)) { return false }
  }

  trees.shape(tree) == @latest
}

// Returns how many passes have been recorded, which is also the number of the latest tree.
pub fn History.pass_count(self) -> Size { @family.own.pass_count() }

// Returns this history's id for a position in a tree, whether or not there's such a node.
pub fn History.id(self, tree: Int, position: Int) -> Id { @family.own.id(tree, position) }

// Says where a node came from. It can be a node of any tree that hasn't been squashed away.
pub fn History.origin(self, id: Id) -> Origin fails Problem {
  claim if not @knows(id.history) { fails :other_history(_) }
  claim if succeeds { result.originals.size > 0 or result.invented_by.size > 0 }
  claim if @is_final(id) { succeeds and result.is_inferred == @guesses(id) }

  claim if succeeds and @is_final(id) {
    every original: Id { result.originals.has(original) == @traces(id, original) }
  }

  claim if succeeds and @is_final(id) {
    every pass: Pass { result.invented_by.has(pass) == @credits(id, pass) }
  }

  var origin = Origin { originals: [], invented_by: [], is_inferred: false }
  visits = @family.follow_back(@family.locate(id))
  for done, visit in visits {
    invariant @lists(origin, visits[..done])
    invariant if done > 0 and visits[done - 1].roots.inventors.size > 0 {
      origin.invented_by.size > 0
    }

    log = @family.log(visit.member)
    log.add_originals(edit origin.originals, visit.roots.entries)
    log.add_passes(edit origin.invented_by, visit.roots.inventors)
    if visit.roots.is_inferred { origin.is_inferred = true }
  }

  proof if @is_final(id) { origin_is_listed(self, id, origin, visits) }
  proof origin_is_not_empty(self, origin, visits)
  origin
}

// Says what became of a node. It can be an original, or a node of any later tree that hasn't
// been squashed away.
pub fn History.fate(self, id: Id) -> Fate fails Problem {
  claim if not @knows(id.history) { fails :other_history(_) }
  claim if @is_original(id) { succeeds and result.is_inferred == @doubts(id) }
  claim if succeeds and result.outcome is :became(nodes) { nodes.size > 0 }

  claim if succeeds and @is_original(id) {
    every node: Id {
      (result.outcome is :became(nodes) and nodes.has(node)) == @traces(node, id)
    }
  }

  claim if succeeds and @is_original(id) {
    every pass: Pass { (result.outcome == :removed_by(pass)) == @removes(pass, id) }
  }

  first = @family.locate(id)
  spec member = first.member
  fate = @family.follow_forward(first)
  proof if @is_original(id) { original_is_in_one_member(self, id, member) }
  outcome: Outcome = match fate.outcome {
    :became(nodes) => :became(@family.own.ids_in(@pass_count(), nodes))
    :removed_by(pass) => :removed_by(pass)
  }

  Fate { outcome, is_inferred: fate.is_inferred }
}

// Explains an origin, with a hop for the node and for each of its ancestors, by history and then
// newest first. An original needs none.
pub fn History.trail(self, id: Id) -> List<Hop> fails Problem {
  claim if not @knows(id.history) { fails :other_history(_) }

  trails.trail(@family, @family.locate(id))
}

// Saves space by forgetting the trees between the original and the latest one, here and in what's
// kept of each included history. No origin or fate of the nodes that are left changes, but their
// trails get shorter. A tree stays if forgetting it could take more space, as when a large merge is
// then copied many times.
pub fn History.squash(edit self) {
  claim @answers_like(old self)
  claim @size() <= (old self).size()

  @family.squash()
  proof like_logs_answer_alike(self, old self)
}

// Like `squash`, but only forgets the trees between its own passes with these numbers.
pub fn History.squash_passes(edit self, first: Int, last: Int) fails Problem {
  claim fails == not 1 <= first <= last <= @pass_count()
  claim if succeeds { @answers_like(old self) } else { identical(self, old self) }
  claim @size() <= (old self).size()

  if not 1 <= first <= last <= @pass_count() { fail :unknown_passes(first, last) }
  @family.squash_own(first, last)
  proof like_logs_answer_alike(self, old self)
}

// Counts the numbers that are stored for the passes, including those of the histories inside, which
// is what squashing saves. Each takes at most eight bytes.
pub fn History.size(self) -> Int { @family.size() }

// The claims above are written in terms of these definitions.

pub spec fn History.owns(self, id: Id) -> Bool { id.history == @family.own.name }

// Whether this is the name of the history, or of one that's inside it.
pub spec fn History.knows(self, name: ids.HistoryName) -> Bool { @family.names.list.has(name) }

// Whether the id names an original of the history, or of one that's inside it.
pub spec fn History.is_original(self, id: Id) -> Bool {
  any member in 0..=@family.included.size { @family.log(member).has_original(id) }
}

// Whether the history, or one that's inside it, ran this pass.
pub spec fn History.has_pass(self, pass: Pass) -> Bool {
  any member in 0..=@family.included.size { @family.log(member).has_pass(pass) }
}

// Whether the id names a node of the latest tree.
pub spec fn History.is_final(self, id: Id) -> Bool {
  @owns(id) and id.tree == @pass_count() and 0 <= id.position < @family.own.latest_size()
}

// Whether the recorded links lead from a final node back to an original.
pub spec fn History.traces(self, node: Id, original: Id) -> Bool {
  @is_final(node) and any member in 0..=@family.included.size {
    @family.log(member).has_original(original)
      and @family.leads(node.position, member, original.position)
  }
}

// Whether they lead from a final node back to something that this pass invented.
pub spec fn History.credits(self, node: Id, pass: Pass) -> Bool {
  @is_final(node) and any member in 0..=@family.included.size {
    @family.log(member).has_pass(pass) and @family.credits(node.position, member, pass.number)
  }
}

// Whether something of an original was in this pass's input, and nothing was in its output.
pub spec fn History.removes(self, pass: Pass, original: Id) -> Bool {
  any member in 0..=@family.included.size {
    @family.log(member).has_original(original) and any outer in 0..=@family.included.size {
      @family.log(outer).has_pass(pass)
        and @family.drops(member, [original.position], outer, pass.number)
    }
  }
}

// Whether some final node is traced to an original.
pub spec fn History.has_remains(self, original: Id) -> Bool {
  any node: Id { @traces(node, original) }
}

// Whether a link on the way back from a final node was inferred.
pub spec fn History.guesses(self, node: Id) -> Bool {
  @is_final(node)
    and any member in 0..=@family.included.size { @family.guesses(node.position, member) }
}

// Whether some pass put an original's fate in doubt.
pub spec fn History.doubts(self, original: Id) -> Bool {
  any member in 0..=@family.included.size {
    @family.log(member).has_original(original) and @family.doubts(member, original.position)
  }
}

// Whether there's a mark for each final node, which keeps it at the position that it has.
spec fn History.keeps_in_place(self, marks: [trees.Mark]) -> Bool {
  marks.size == @family.own.latest_size() and every position, mark in marks {
    mark is :kept(id) and @is_final(id) and id.position == position
  }
}

spec fn History.would_repeat_a_name(self, includes: [History]) -> Bool {
  any at, other in includes {
    any name: ids.HistoryName {
      other.knows(name) and (@knows(name) or any before in 0..at { includes[before].knows(name) })
    }
  }
}

pub spec fn History.is_last_pass(self, pass: Pass) -> Bool {
  @family.own.has_pass(pass) and pass.number == @pass_count()
}

spec fn History.has_just(self, before: History, includes: [History]) -> Bool {
  (every name: ids.HistoryName {
    @knows(name) == (before.knows(name) or any other in includes { other.knows(name) })
  })
    and (every id: Id {
      @is_original(id)
        == (before.is_original(id) or any other in includes { other.is_original(id) })
    })
    and every pass: Pass {
      @has_pass(pass)
        == (@is_last_pass(pass)
          or before.has_pass(pass)
          or any other in includes { other.has_pass(pass) })
    }
}

// Whether the answers about the originals and passes of a history that the last pass built on are
// those that it gave, and then what the pass did.
spec fn History.goes_on_from(self, before: History, marks: [trees.Mark]) -> Bool {
  (every position, mark in marks {
    mark is :unmarked or @follows_mark(before, @id(@pass_count(), position), mark)
  })
    and (every pass: Pass { not (before.has_pass(pass) and @is_last_pass(pass)) })
    and every original: Id {
      if before.is_original(original) {
        @adds_blame(before, original) and @adds_doubt(before, original)
      }
    }
}

// Whether a node of the last pass has just those of a history's originals and inventors that the
// nodes which its mark names had there.
spec fn History.follows_mark(self, before: History, node: Id, mark: trees.Mark) -> Bool {
  (every original: Id {
    if before.is_original(original) {
      @traces(node, original)
        == any source: Id { mark.names(source) and before.traces(source, original) }
    }
  })
    and every pass: Pass {
      if before.has_pass(pass) {
        @credits(node, pass)
          == any source: Id { mark.names(source) and before.credits(source, pass) }
      }
    }
}

// Whether the last pass is credited with a node just if its mark says that it invented something,
// and the node's origin is a guess just if its mark or a source's origin is. Of an unmarked node,
// this only asks that its origin be called a guess. The node's hop has to be `inferred` just if it
// or a part of it was unmarked.
spec fn History.reports_mark(
  self,
  before: History,
  includes: [History],
  node: Id,
  mark: trees.Mark,
) -> Bool {
  step = @family.own.steps.last() else return false
  if step.is_guess(node.position) != mark.is_guess() { return false }
  if mark is :unmarked { return @guesses(node) }
  @guesses(node)
      == (mark.is_guess()
        or before.guesses_a_source(mark)
        or any other in includes { other.guesses_a_source(mark) })
    and every pass: Pass {
      if @is_last_pass(pass) { @credits(node, pass) == mark.invents() }
    }
}

spec fn History.guesses_a_source(self, mark: trees.Mark) -> Bool {
  any source: Id { mark.names(source) and @guesses(source) }
}

// Whether the last pass is blamed for removing an original just if it dropped what was left of it,
// and each other pass is blamed just if it was before.
spec fn History.adds_blame(self, before: History, original: Id) -> Bool {
  every pass: Pass {
    @removes(pass, original)
      == if @is_last_pass(pass) {
        before.has_remains(original) and not @has_remains(original)
      } else {
        before.removes(pass, original)
      }
  }
}

// Whether an original's fate is a guess just if it was before the last pass, or that pass's hops
// cast doubt on something that was left of it.
spec fn History.adds_doubt(self, before: History, original: Id) -> Bool {
  step = @family.own.steps.last() else return false
  any base in 0..=@family.included.size {
    any start in 0..=step.input_size() {
      @family.continues(before.family, base, start)
        and @doubts(original)
          == (before.doubts(original) or any node: Id {
            before.traces(node, original) and step.hops_cast_doubt_on(start + node.position)
          })
    }
  }
}

// Whether two histories have the same originals and final nodes, and link them in the same way.
pub spec fn History.answers_like(self, other: History) -> Bool {
  @family.has_logs_like(other.family)
    and (every id: Id {
      @is_original(id) == other.is_original(id) and @is_final(id) == other.is_final(id)
    })
    and (every node: Id, original: Id { @traces(node, original) == other.traces(node, original) })
    and (every node: Id, pass: Pass { @credits(node, pass) == other.credits(node, pass) })
    and (every pass: Pass, original: Id {
      @removes(pass, original) == other.removes(pass, original)
    })
    and every id: Id {
      @guesses(id) == other.guesses(id) and @doubts(id) == other.doubts(id)
    }
}
