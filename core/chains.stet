// Follows nodes through a chain of steps, in which each one's output is the next one's input.

import ./steps { Step }

// What a node leads back to: nodes of the chain's first tree, and passes.
pub data Roots { originals: List<Int>, inventors: List<Int> }

// Follows a node of the chain's last tree all the way back.
pub fn follow_back(steps: [Step], node: Int) -> Roots {
  var nodes: List<Int> = [node], inventors = List<Int>()
  for step in reverse steps {
    inventors = step.inventors.gather(nodes) + inventors
    nodes = step.sources.gather(nodes)
  }

  Roots { originals: nodes, inventors }
}
