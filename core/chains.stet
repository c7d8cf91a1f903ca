// Follows nodes through a chain of steps, in which each one's output is the next one's input.

import ./steps { Step }

// What a node leads back to: nodes of the chain's first tree, and passes.
pub data Roots { originals: List<Int>, inventors: List<Int>, is_inferred: Bool }

// Follows a node of the chain's last tree all the way back.
pub fn follow_back(steps: [Step], node: Int) -> Roots {
  var nodes: List<Int> = [node], inventors = List<Int>(), is_inferred = false
  for step in reverse steps {
    if nodes.any(at => step.hows[at] == :inferred) { is_inferred = true }
    inventors = step.inventors.gather(nodes) + inventors
    nodes = step.sources.gather(nodes)
  }

  Roots { originals: nodes, inventors, is_inferred }
}

// What a node leads on to: nodes of the chain's last tree, or else the pass that removed it.
pub type Outcome = became(List<Int>) | removed_by(Int)

// Follows a node of the chain's first tree as far as it goes.
pub fn follow_forward(steps: [Step], node: Int) -> Outcome {
  var nodes: List<Int> = [node]
  for step in steps {
    next = step.successors.gather(nodes)
    if next.is_empty() {
      last_tree = step.last_tree_of(nodes) else panic("something was left before this step")
      return :removed_by(last_tree + 1)
    }

    nodes = next
  }

  :became(nodes)
}

// Joins the steps on either side of each tree between the passes `first` and `last`, wherever
// that's sure not to take more space.
pub fn squashed(take steps: List<Step>, first: Int, last: Int) -> List<Step> {
  var done = List<Step>()
  for step in take steps {
    var current = step
    while done.last() is some(earlier) and should_join(earlier, current, first, last) {
      current = earlier.joined(current)
      done.pop()
    }

    done.push(current)
  }

  done
}

fn should_join(earlier: Step, later: Step, first: Int, last: Int) -> Bool {
  first <= earlier.last_pass < last
    and earlier.joined_size_limit(later) <= earlier.size() + later.size()
}
