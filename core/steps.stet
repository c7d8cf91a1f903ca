// A step links the nodes of one tree to those of the next. Nodes are named by their positions, and
// passes by their numbers.

import ./rows { Rows }

// Where one output node of a pass came from.
pub data Link { sources: List<Int>, is_invented: Bool }

pub type Step {
  pub readonly last_pass: Int,
  pub readonly input_size: Size,
  // For each output node, the input nodes that it came from, and the passes that invented it or a
  // part of it.
  pub readonly sources: Rows,
  pub readonly inventors: Rows,
}
  claim @inventors.size() == @sources.size()

  claim every node: Int, source: Int {
    if @sources.has(node, source) { 0 <= source < @input_size }
  }

  // No node comes from nowhere.
  claim every node in 0..@sources.size() {
    @sources.row(node).size > 0 or @inventors.row(node).size > 0
  }

pub fn Step.of_pass(pass: Int, input_size: Size, links: [Link]) -> Step {
  require every link in links { link.is_invented or link.sources.size > 0 }

  require every link in links {
    every source in link.sources { 0 <= source < input_size }
  }

  claim result.last_pass == pass
  claim result.input_size == input_size and result.output_size() == links.size

  var sources = Rows.new(), inventors = Rows.new()
  for link in links {
    sources.push(link.sources)
    if link.is_invented { inventors.push([pass]) } else { inventors.push([]) }
  }

  Step { last_pass: pass, input_size, sources, inventors }
}

pub fn Step.output_size(self) -> Size { @sources.size() }
