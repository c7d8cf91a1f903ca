// A step links the nodes of one tree to those of the next. Nodes are named by their positions, and
// passes by their numbers.

import ./rows { Rows }

// How a node was made. It's `inferred` if the pass left it unmarked.
pub type How = kept | copied | invented | merged | inferred

// Where one output node of a pass came from. The sources are in ascending order.
pub data Link { how: How, sources: List<Int>, is_invented: Bool = false }

pub type Step {
  pub readonly last_pass: Int,
  // For each output node, how it was made, the input nodes that it came from, and the passes that
  // invented it or a part of it.
  pub readonly hows: List<How>,
  pub readonly sources: Rows,
  pub readonly inventors: Rows,
  // For each input node, the output nodes that came from it, and the number of the step's last tree
  // in which anything was left of it.
  pub readonly successors: Rows,
  last_trees: List<Int>,
}
  claim @hows.size == @sources.size() and @inventors.size() == @sources.size()
  claim @last_trees.size == @successors.size()

  // The links are the same in both directions.
  claim every node: Int, source: Int { @sources.has(node, source) == @successors.has(source, node) }

  // No node comes from nowhere.
  claim every node in 0..@sources.size() {
    @sources.row(node).size > 0 or @inventors.row(node).size > 0
  }

pub fn Step.of_pass(pass: Int, input_size: Size, links: [Link]) -> Step {
  require every link in links { link.is_invented or link.sources.size > 0 }

  require every link in links {
    every source in link.sources { 0 <= source < input_size }
  }

  claim result.last_pass == pass
  claim result.input_size() == input_size and result.output_size() == links.size

  var sources = Rows.new(), inventors = Rows.new()
  for link in links {
    sources.push(link.sources)
    if link.is_invented { inventors.push([pass]) } else { inventors.push([]) }
  }

  successors = sources.inverted(input_size)
  last_trees = List.filled_by(input_size, node => {
    if successors.row(node).is_empty() { pass - 1 } else { pass }
  })

  hows = links.map(link => link.how)
  Step { last_pass: pass, hows, sources, inventors, successors, last_trees }
}

pub fn Step.input_size(self) -> Size { @successors.size() }

pub fn Step.output_size(self) -> Size { @sources.size() }

// Returns the number of the step's last tree in which anything was left of these input nodes, or
// none if there are no nodes.
pub fn Step.last_tree_of(self, nodes: [Int]) -> Int? { nodes.map(node => @last_trees[node]).max() }
