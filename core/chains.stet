// Follows nodes through a chain of steps. Each one's input is the output of the one before it, and
// then any nodes that it includes.
//
// So the chain's *entries* are its first tree, and then all that's included, in order. They're
// numbered as if the included nodes had waited behind the first tree from the start.

part proofs/chains

import ./steps { Step }

// What some nodes lead back to: entries and passes, both in ascending order.
pub data Roots { entries: List<Int>, inventors: List<Int>, is_inferred: Bool }

// Follows nodes of the chain's last tree all the way back.
pub fn follow_back(steps: [Step], take last: List<Int>) -> Roots {
  claim every entry: Int {
    result.entries.has(entry) == any node in old last { descends(steps, node, entry) }
  }

  claim every pass: Int {
    result.inventors.has(pass) == any node in old last { is_invented_by(steps, node, pass) }
  }

  claim result.is_inferred == any node in old last { rests_on_guess(steps, node) }
  claim (old last).is_empty() or result.entries.size > 0 or result.inventors.size > 0

  var walk = Walk.new(steps, last), inventors = List<Int>(), is_inferred = false
  for done, step in reverse steps {
    // The trail can only run out at something that was invented or included.
    invariant (old last).is_empty()
      or walk.nodes.size > 0
      or inventors.size > 0
      or walk.included.size > 0
    invariant walk.offset == shrinkage(steps[..done])

    invariant every entry: Int {
      (any node in old last { descends(steps, node, entry) })
        == (walk.included.has(entry) or any at in walk.nodes { descends(steps[..done], at, entry) })
    }

    invariant every pass: Int {
      (any node in old last { is_invented_by(steps, node, pass) })
        == (inventors.has(pass) or any at in walk.nodes { is_invented_by(steps[..done], at, pass) })
    }

    invariant (any node in old last { rests_on_guess(steps, node) })
      == (is_inferred or any at in walk.nodes { rests_on_guess(steps[..done], at) })

    spec after = walk.nodes
    made = walk.cross(step)
    if made.any(at => step.hows[at] == :inferred) { is_inferred = true }
    inventors.extend(step.inventors.gather(made))
    proof step_back(steps[..done], steps[..done + 1], after, walk.nodes)
  }

  inventors.sort()
  Roots { entries: walk.into_entries(), inventors, is_inferred }
}

// A walk from nodes of a chain's last tree back to its entries. `nodes` are in the input of the
// last step that it crossed, and `included` are the entries that it has set aside on the way.
pub type Walk { nodes: List<Int>, included: List<Int>, offset: Int }

pub fn Walk.new(steps: [Step], take last: List<Int>) -> Walk {
  Walk { nodes: last, included: [], offset: entry_offset(steps) }
}

// Goes back across the next step, and returns the nodes of its output that are on the way.
pub fn Walk.cross(edit self, step: Step) -> List<Int> {
  claim @offset == old @offset - step.shrinkage()
  claim every node: Int {
    result.has(node) == ((old @nodes).has(node) and node < step.output_size())
  }

  claim every source: Int {
    @nodes.has(source) == any node in old @nodes { step.sources.has(node, source) }
  }

  claim every entry: Int {
    @included.has(entry)
      == ((old @included).has(entry)
        or any node in old @nodes { node >= step.output_size() and entry == node + old @offset })
  }

  claim result.size + @included.size == old @nodes.size + old @included.size
  claim every node in result { step.sources.row(node).is_empty() or @nodes.size > 0 }

  // The nodes past the end of a tree came in later, so no earlier step needs to look at them.
  var made = @nodes.take()
  for node in made {
    if node >= step.output_size() { @included.push(node + @offset) }
  }

  made.retain(node => node < step.output_size())
  @nodes = step.sources.gather(made)
  @offset -= step.shrinkage()
  made
}

// Returns the entry that the last step to be crossed included at this position of its input.
pub fn Walk.entry_at(self, position: Int) -> Int { position + @offset }

// Returns the entries that were reached, in ascending order, once every step has been crossed.
pub fn Walk.into_entries(take self) -> List<Int> {
  var entries = take @nodes, included = take @included
  included.sort()
  entries.append(included)
  entries
}

// Returns what to add to the position of a node that's waiting after these steps, to get its number
// as an entry.
fn entry_offset(steps: [Step]) -> Int {
  claim result == shrinkage(steps)

  steps.sum(step => step.shrinkage())
}

// What some entries lead on to: nodes of the chain's last tree, or else the pass that removed the
// last of them.
pub type Outcome = became(List<Int>) | removed_by(Int)

pub data Fate { outcome: Outcome, is_inferred: Bool }

// Follows entries as far as they go. They have to be from one tree.
pub fn follow_forward(steps: [Step], entries: [Int]) -> Fate {
  require entries.size > 0
  proved require is_chain(steps)

  claim every last: Int {
    (result.outcome is :became(nodes) and nodes.has(last))
      == any entry in entries { descends(steps, last, entry) }
  }

  claim if result.outcome is :became(nodes) { nodes.size > 0 }

  // The pass that's named is the first whose output has nothing of them.
  claim if result.outcome is :removed_by(pass) {
    every tree: Int {
      (any entry in entries { lasts(steps, entry, tree) }) == (tree < pass)
    }
  }

  claim result.is_inferred == any entry in entries { is_doubted(steps, entry) }

  start = steps_waited(steps, entries.min() else panic("there are entries"))
  prove every entry in entries { is_untouched(steps[..start], entry) } by {
    waiting_changes_nothing(steps[..start], entry)
  }

  offset = entry_offset(steps[..start])
  var nodes = entries.map(entry => entry - offset), is_inferred = false
  for done in start..steps.size {
    invariant is_inferred == any entry in entries { is_doubted(steps[..done], entry) }

    // The loop returns as soon as nothing is left.
    invariant nodes.size > 0
    invariant every tree: Int {
      (any entry in entries { lasts(steps[..done], entry, tree) })
        == (done > start and tree <= steps[done - 1].last_pass)
    }

    invariant done == start or every entry in entries { not is_waiting(steps[..done], entry) }

    step = steps[done]
    proof step_forward(steps[..done], steps[..done + 1], entries, nodes)
    if step.doubts_any(nodes) { is_inferred = true }
    next = step.sources.successors(nodes)
    prove shrinkage(steps[..done + 1]) == shrinkage(steps[..done]) + step.shrinkage()
    prove if done == start {
      every entry in entries { nodes.has(entry - offset) }
    }

    prove every entry in entries { not is_waiting(steps[..done + 1], entry) }

    if next.is_empty() {
      prove every entry in entries { ends_within(steps, done + 1, entry) } by {
        stays_gone(steps, done + 1, entry)
      }

      last_tree = step.last_tree_of(nodes) else panic("something was left before this step")
      return Fate { outcome: :removed_by(last_tree + 1), is_inferred }
    }

    nodes = next
  }

  Fate { outcome: :became(nodes), is_inferred }
}

// Returns how many steps come before the one that takes an entry in.
fn steps_waited(steps: [Step], entry: Int) -> Size {
  claim result <= steps.size and is_waiting(steps[..result], entry)

  var position = entry
  for done, step in steps {
    invariant position == entry - shrinkage(steps[..done]) and is_waiting(steps[..done], entry)

    if position < step.input_size() { return done }
    position -= step.shrinkage()
  }

  steps.size
}

// Joins the steps on either side of each tree between the passes `first` and `last`, wherever
// that's sure not to take more space.
pub fn squashed(take steps: List<Step>, first: Int, last: Int) -> List<Step> {
  proved require is_chain(steps)

  claim is_chain(result) and has_same_ends(result, old steps)
  claim gives_same_answers(result, old steps)
  claim space(result) <= space(old steps)

  // A join works through both steps, so a large one mustn't take in many small ones one at a time.
  // Those are joined with each other first, which leaves only a few.
  fewer = join_in_order(steps, Scope { first, last, skips_lopsided: true })
  join_in_order(fewer, Scope { first, last, skips_lopsided: false })
}

// Which joins to make. One is lopsided if the earlier step is over twice the size of the later.
data Scope { first: Int, last: Int, skips_lopsided: Bool }

fn join_in_order(take steps: List<Step>, scope: Scope) -> List<Step> {
  proved require is_chain(steps)

  claim is_chain(result) and has_same_ends(result, old steps)
  claim gives_same_answers(result, old steps)
  claim space(result) <= space(old steps)

  var done = List<Step>()
  for count, step in take steps {
    // What's done so far can stand in for the steps that it was made from.
    invariant gives_same_answers(done, (old steps)[..count])
    invariant is_chain(done) and has_same_ends(done, (old steps)[..count])
    invariant space(done) <= space((old steps)[..count])

    proof extend_both(done, (old steps)[..count], step)
    done.push(step)
    while done.size >= 2 and is_in_scope(done[done.size - 2], done[done.size - 1], scope) {
      invariant space(done) <= space((old steps)[..count + 1])
      decreases done.size

      if not join_last_two(edit done) { break }
    }
  }

  done
}

// Returns false, and leaves the two apart, if joining them could take more space.
fn join_last_two(edit steps: List<Step>) -> Bool {
  require steps.size >= 2
  proved require is_chain(steps)

  claim steps.size == old steps.size - if result { 1 } else { 0 }
  claim is_chain(steps) and has_same_ends(steps, old steps)
  claim gives_same_answers(steps, old steps)
  claim space(steps) <= space(old steps)

  joined = steps[steps.size - 2].joined(steps[steps.size - 1]) else return false
  steps.truncate(steps.size - 2)
  steps.push(joined)

  // Taking the kinds of answer one at a time saves the prover a long search.
  proof join_keeps_links(old steps, steps)
  proof join_keeps_origins(old steps, steps)
  proof join_keeps_fates(old steps, steps)
  true
}

fn is_in_scope(earlier: Step, later: Step, scope: Scope) -> Bool {
  scope.first <= earlier.last_pass < scope.last
    and not (scope.skips_lopsided and earlier.size() > 2 * later.size())
}

// Whether a path of links leads from a node of the chain's last tree to an entry, or the node is
// that entry and is still waiting.
pub spec fn descends(steps: [Step], node: Int, entry: Int) -> Bool {
  step = steps.last() else return node == entry
  if node >= step.output_size() { return entry == node + shrinkage(steps) }
  any source: Int {
    step.sources.has(node, source) and descends(steps[..steps.size - 1], source, entry)
  }
}

// Whether a pass invented a node of the chain's last tree, or anything that it came from.
pub spec fn is_invented_by(steps: [Step], node: Int, pass: Int) -> Bool {
  step = steps.last() else return false
  step.inventors.has(node, pass) or any source: Int {
    step.sources.has(node, source) and is_invented_by(steps[..steps.size - 1], source, pass)
  }
}

// Whether a link was inferred on the way to a node of the chain's last tree.
pub spec fn rests_on_guess(steps: [Step], node: Int) -> Bool {
  step = steps.last() else return false
  step.is_guess(node) or any source: Int {
    step.sources.has(node, source) and rests_on_guess(steps[..steps.size - 1], source)
  }
}

// Whether something of an entry got at least as far as this tree, which may be one that was
// squashed away. It's false if there are no steps.
pub spec fn lasts(steps: [Step], entry: Int, tree: Int) -> Bool {
  step = steps.last() else return false
  lasts(steps[..steps.size - 1], entry, tree) or any node: Int {
    descends(steps[..steps.size - 1], node, entry) and step.lasts(node, tree)
  }
}

// Whether, in some step, the fate of an entry or of anything that came from it is a guess.
pub spec fn is_doubted(steps: [Step], entry: Int) -> Bool {
  step = steps.last() else return false
  is_doubted(steps[..steps.size - 1], entry) or any node: Int {
    descends(steps[..steps.size - 1], node, entry) and step.doubts(node)
  }
}

// Whether two chains trace every node to the same entries and the same inventors, and agree on
// how long each entry lasted, and on which origins and fates are guesses.
pub spec fn gives_same_answers(a: [Step], b: [Step]) -> Bool {
  (every node: Int, entry: Int { descends(a, node, entry) == descends(b, node, entry) })
    and (every node: Int { rests_on_guess(a, node) == rests_on_guess(b, node) })
    and (every entry: Int, tree: Int { lasts(a, entry, tree) == lasts(b, entry, tree) })
    and (every entry: Int { is_doubted(a, entry) == is_doubted(b, entry) })
    and every node: Int, pass: Int {
      is_invented_by(a, node, pass) == is_invented_by(b, node, pass)
    }
}

// How many numbers the steps store.
pub spec fn space(steps: [Step]) -> Int { steps.sum(step => step.size()) }

pub spec fn shrinkage(steps: [Step]) -> Int {
  steps.sum(step => step.input_size() - step.output_size())
}

// Whether each step starts at the tree where the one before it ended.
pub spec fn is_chain(steps: [Step]) -> Bool {
  every at in 1..steps.size {
    steps[at - 1].last_pass + 1 == steps[at].first_pass
      and steps[at - 1].output_size() <= steps[at].input_size()
  }
}

// Whether two chains have the same entries, and end at the same tree. The first may take its
// entries in sooner.
pub spec fn has_same_ends(a: [Step], b: [Step]) -> Bool {
  if a.size == 0 or b.size == 0 { return a.size == b.size }
  a[0].first_pass == b[0].first_pass
    and a[0].input_size() >= b[0].input_size()
    and shrinkage(a) == shrinkage(b)
    and a[a.size - 1].last_pass == b[b.size - 1].last_pass
    and a[a.size - 1].output_size() == b[b.size - 1].output_size()
}

// Whether none of the steps has taken an entry in.
pub spec fn is_waiting(steps: [Step], entry: Int) -> Bool {
  step = steps.last() else return true
  entry >= step.output_size() + shrinkage(steps)
}
