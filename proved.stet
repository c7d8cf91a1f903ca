// The rules that take more than one call to state. This file is only here for its proofs, and the
// package's users can't import it.

import ./core/trees
import ./origins { Fate, History, Id, Origin, Pass, Problem, Tree }

// A final node is traced to an original exactly when that original is said to have become it. Here
// and below, the original may be that of any history inside.
pub proof fn questions_agree(history: History, node: Id, original: Id) {
  require history.is_final(node), history.is_original(original)

  claim if history.origin(node) returns origin and history.fate(original) returns fate {
    origin.originals.has(original) == (fate.outcome is :became(nodes) and nodes.has(node))
  }
}

// Returns a final node's origin before and after a squash, of all the passes or of some.
pub fn origins_around_squash(
  edit history: History,
  passes: (Int, Int)?,
  node: Id,
) -> (Origin, Origin) {
  claim if (old history).is_final(node) and passes is none { succeeds }

  claim if succeeds and (old history).is_final(node) {
    result.0.is_inferred == result.1.is_inferred
      and (every original: Id {
        result.0.originals.has(original) == result.1.originals.has(original)
      })
      and every pass: Pass {
        result.0.invented_by.has(pass) == result.1.invented_by.has(pass)
      }
  }

  before = history.origin(node)
  if passes is some((first, last)) { history.squash_passes(first, last) } else { history.squash() }
  (before, history.origin(node))
}

// Returns an original's fate before and after a squash, of all the passes or of some.
pub fn fates_around_squash(
  edit history: History,
  passes: (Int, Int)?,
  original: Id,
) -> (Fate, Fate) {
  claim if (old history).is_original(original) and passes is none { succeeds }

  claim if succeeds and (old history).is_original(original) {
    result.0.is_inferred == result.1.is_inferred
  }

  claim if succeeds and (old history).is_original(original) {
    match result.0.outcome {
      :removed_by(pass) => result.1.outcome == :removed_by(pass)
      :became(before) => result.1.outcome is :became(after)
        and every node: Id { before.has(node) == after.has(node) }
    }
  }

  before = history.fate(original)
  if passes is some((first, last)) { history.squash_passes(first, last) } else { history.squash() }
  (before, history.fate(original))
}

// Returns an original's fate before and after a pass.
pub fn fates_around_pass(
  edit history: History,
  name: Str,
  edit tree: Tree<Int>,
  includes: [History],
  original: Id,
) -> (Fate, Fate) {
  claim if succeeds and (old history).is_original(original) {
    moves_no_blame(result.0, result.1, history, name)
  }

  before = history.fate(original)
  history.record(name, edit tree, includes)
  (before, history.fate(original))
}

// Returns an original's fate in its own history, and then in one that has just included that.
pub fn fates_around_include(
  edit history: History,
  name: Str,
  edit tree: Tree<Int>,
  includes: [History],
  at: Int,
  original: Id,
) -> (Fate, Fate) {
  require 0 <= at < includes.size

  claim if succeeds and includes[at].is_original(original) {
    moves_no_blame(result.0, result.1, history, name)
  }

  before = includes[at].fate(original)
  history.record(name, edit tree, includes)

  // Taking the parts one at a time saves the prover a long search.
  spec other = includes[at]
  prove if other.is_original(original) {
    history.is_original(original)
      and (not other.doubts(original) or history.doubts(original))
      and (every pass: Pass {
        if other.removes(pass, original) { history.removes(pass, original) }
      })
      and (every pass: Pass {
        if history.removes(pass, original) {
          other.removes(pass, original) or history.is_last_pass(pass)
        }
      })
      and every pass: Pass {
        if history.is_last_pass(pass) { pass.name == name }
      }
  }

  (before, history.fate(original))
}

// Returns whether a pass that isn't left out ends just as it does if the caller doesn't ask, and
// one that's left out wouldn't have been refused.
pub fn asking_changes_nothing_else(
  history: History,
  name: Str,
  tree: Tree<Int>,
  includes: [History],
) -> ProofOnly<Bool> {
  claim result

  var asked = copy history, asked_tree = copy tree, plain = copy history, plain_tree = copy tree
  var problem: Problem? = none
  plain.record(name, edit plain_tree, includes) catch e { problem = e }
  recording = asked.record_unless_idle(name, edit asked_tree, includes) catch e {
    return proof_only(problem == e)
  }

  proof_only(
    problem is none
      and (recording == :left_out
        or (identical(asked, plain) and identical(asked_tree, plain_tree)))
  )
}

// If a pass is left out, returns the origin of the final node at a position, and then the one that
// it would have had if the pass had been recorded.
pub fn origins_without_pass(
  edit history: History,
  name: Str,
  edit tree: Tree<Int>,
  position: Int,
) -> (Origin, Origin)? {
  claim if succeeds
      and result is some((left_out, recorded))
      and history.is_final(history.id(history.pass_count(), position)) {
    is_same_origin(left_out, recorded)
  }

  var plain = copy history, plain_tree = copy tree
  if history.record_unless_idle(name, edit tree) == :recorded { return none }
  plain.record(name, edit plain_tree)
  node = history.id(history.pass_count(), position)
  later = plain.id(plain.pass_count(), position)
  proof if history.is_final(node) {
    origins.idle_pass_keeps_origin(history, plain, trees.marks(tree), node, later)
  }

  (history.origin(node), plain.origin(later))
}

// The same for an original's fate.
pub fn fates_without_pass(
  edit history: History,
  name: Str,
  edit tree: Tree<Int>,
  original: Id,
) -> (Fate, Fate)? {
  claim if succeeds and result is some((left_out, recorded)) and history.is_original(original) {
    left_out.is_inferred == recorded.is_inferred and every pass: Pass {
      (left_out.outcome == :removed_by(pass)) == (recorded.outcome == :removed_by(pass))
    }
  }

  var plain = copy history, plain_tree = copy tree
  if history.record_unless_idle(name, edit tree) == :recorded { return none }
  plain.record(name, edit plain_tree)
  proof if history.is_original(original) {
    origins.idle_pass_keeps_fate(history, plain, trees.marks(tree), original)
  }

  (history.fate(original), plain.fate(original))
}

spec fn is_same_origin(a: Origin, b: Origin) -> Bool {
  a.is_inferred == b.is_inferred
    and (every original: Id { a.originals.has(original) == b.originals.has(original) })
    and every pass: Pass { a.invented_by.has(pass) == b.invented_by.has(pass) }
}

// What was removed stays removed by the same pass, what goes now is blamed on the history's last
// one, and no guess has become certain.
spec fn moves_no_blame(before: Fate, after: Fate, history: History, name: Str) -> Bool {
  (not before.is_inferred or after.is_inferred) and match before.outcome {
    :removed_by(pass) => after.outcome == :removed_by(pass)
    :became(_) => if after.outcome is :removed_by(pass) {
      history.is_last_pass(pass) and pass.name == name
    }
  }
}
