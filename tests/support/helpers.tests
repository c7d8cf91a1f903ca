// Trees that are written as text, and other things that several files of tests use.

import origins { Fate, History, Hop, Id, Origin, Pass, Recording, Tree }

// Reads a tree that's written as in "add(x neg(y))".
pub fn parse(text: Str) -> Tree<Text> {
  var open: List<Tree<Text>> = [Tree.new("")]
  spaced = text.replace("(", "( ").replace(")", " )")
  for word in spaced.words() {
    if word.strip_suffix("(") is some(name) {
      open.push(Tree.new(name))
      continue
    }

    node = if word == ")" { open.pop() else panic("unbalanced") } else { Tree<Text>.new(word) }
    open[open.size - 1].children.push(node)
  }

  open[0].children.remove(0)
}

// Writes a tree as `parse` reads it.
pub fn show(tree: Tree<Text>) -> Text {
  if tree.children.is_empty() { return tree.value }
  "{tree.value}({tree.children.map(show).join(" ")})"
}

// Returns a tree in which each node but the last has one child.
pub fn chain(size: Int) -> Tree<Int> {
  var tree = Tree.new(size - 1)
  for n in reverse 0..size - 1 { tree = Tree.new(n, [tree]) }
  tree
}

// Returns a root with this many children, which have none.
pub fn flat(child_count: Int) -> Tree<Int> { Tree.new(0, List.filled(child_count, Tree.new(0))) }

pub fn pass_of(history: Str, number: Int, name: Str) -> Pass {
  Pass { number, name, history: Frozen.of(copy history) }
}

// The fate of a node that this pass removed, for certain.
pub fn removed_by(history: Str, number: Int, name: Str) -> Fate {
  Fate { outcome: :removed_by(pass_of(history, number, name)), is_inferred: false }
}

// Returns all that a history says about the nodes of these trees.
pub fn answers(history: History, trees: [Tree<Text>]) -> List<(Id, Origin, Fate, List<Hop>)> {
  ids = trees.flat_map(tree => tree.nodes()).map(node => node.id())
  ids.map(id => (id, history.origin(id), history.fate(id), history.trail(id)))
}

// Lists the trees after the original that a squash has left.
pub fn visible_trees(history: History) -> List<Int> {
  history.trail(history.id(history.pass_count(), 0)).map(hop => hop.node.tree).reversed()
}

// The ways in which a pass can build on a node. None of them adds another source.
pub table Use          | is_merge: Bool {
  plainly              | false
  by_kept              | false
  by_copy_of           | false
  by_map               | false
  merged_alone         | true
  merged_again         | true
  merged_as_copy       | true
  merged_with_copy     | true
  merged_with_invented | true
  merged_with_unmarked | true
}

pub fn used<T: Owned + Copy>(node: Tree<T>, use: Use) -> Tree<T> {
  value = node.value
  match use {
    :plainly => node
    :by_kept => Tree.kept(node, value)
    :by_copy_of => Tree.copy_of(node)
    :by_map => node.map(same => same)
    :merged_alone => Tree.merged([node], value)
    :merged_again => Tree.merged([Tree<T>.merged([node], value)], value)
    :merged_as_copy => Tree.merged([Tree.copy_of(node)], value)
    :merged_with_copy => Tree.merged([node, Tree.copy_of(node)], value)
    :merged_with_invented => Tree.merged([Tree.invented(value), node], value)
    :merged_with_unmarked => Tree.merged([Tree.invented(value), node, Tree.new(value)], value)
  }
}

// A history with its first and latest trees, so that a test can name nodes by their values.
pub data Run {
  original: Tree<Text>,
  tree: Tree<Text>,
  history: History,
  included_originals: List<Tree<Text>> = [],
}

pub fn Run.new(text: Str, name: Str = "main.md") -> Run {
  var tree = parse(text)
  history = History.new(name, edit tree)
  Run { original: tree, tree, history }
}

// Returns the first node of the latest tree that has this value, with its children.
pub fn Run.node(self, value: Str) -> Tree<Text> { named([@tree], value) }

pub fn Run.record(edit self, name: Str, take output: Tree<Text>, includes: [Run] = []) {
  _ = @add_pass(name, output, includes, may_leave_out: false)
}

pub fn Run.record_unless_idle(
  edit self,
  name: Str,
  take output: Tree<Text>,
  includes: [Run] = [],
) -> Recording {
  @add_pass(name, output, includes, may_leave_out: true)
}

fn Run.add_pass(
  edit self,
  name: Str,
  take output: Tree<Text>,
  includes: [Run],
  may_leave_out: Bool,
) -> Recording {
  var tree = output, recording = Recording.recorded
  histories = includes.map(run => run.history)
  if may_leave_out {
    recording = @history.record_unless_idle(name, edit tree, histories)
  } else {
    @history.record(name, edit tree, histories)
  }

  @tree = tree
  for run in includes { @included_originals.append(run.originals()) }
  recording
}

fn Run.originals(self) -> List<Tree<Text>> { [@original] + @included_originals }

pub fn Run.pass(edit self, name: Str, output: Str, includes: [Run] = []) {
  @record(name, @output(output, includes), includes)
}

// Builds a pass's output, which is written as for `parse`. There "=x" keeps the node x, "*x" copies
// it, "&x&y" merges x and y without their children, "+x" is invented, and any other node is
// unmarked.
pub fn Run.output(self, text: Str, includes: [Run] = []) -> Tree<Text> {
  input = [@tree] + includes.map(run => run.tree)
  parse(text).rewrite((take node) => {
    value = node.value[1..]
    match node.value[0] {
      '=' => Tree.kept(named(input, value), value, node.children)
      '*' => Tree.kept(Tree.copy_of(named(input, value)), node.value, node.children)
      '&' => {
        parts = value.split('&').map(part => Tree<Text>.kept(named(input, part), part))
        Tree.merged(parts, value, node.children)
      }
      '+' => Tree.invented(value, node.children)
      else => node
    }
  })
}

// Describes the origin of the first node of the latest tree that has this value.
pub fn Run.origin(self, value: Str) -> Text {
  origin = @history.origin(@node(value).id())
  var words = origin.originals.map(id => value_at(@originals(), id))
  words.append(origin.invented_by.map(pass => "invented by {pass.name}"))
  words.join(", ") + if origin.is_inferred { " (inferred)" } else { "" }
}

// Describes what became of the first original that has this value.
pub fn Run.fate(self, value: Str) -> Text {
  fate = @history.fate(named(@originals(), value).id())
  words: Text = match fate.outcome {
    :became(ids) => ids.map(id => value_at([@tree], id)).join(", ")
    :removed_by(pass) => "removed by {pass.name}"
  }

  words + if fate.is_inferred { " (inferred)" } else { "" }
}

// Returns part.md, after a pass that dropped its note.
pub fn stripped_part() -> Run {
  var part = Run.new("body(note text link)", "part.md")
  part.pass("strip", "=body(=text =link)")
  part
}

// Returns main.md, after a pass that included the part and kept just its link.
pub fn expanded(part: Run) -> Run {
  var main = Run.new("doc(title slot)")
  main.pass("expand", "=doc(=title =link)", [part])
  main
}

fn named(trees: [Tree<Text>], value: Str) -> Tree<Text> {
  nodes = trees.flat_map(tree => tree.nodes())
  at = nodes.find_where(node => node.value == value) else panic("no node is called {value}")
  nodes[at]
}

fn value_at(trees: [Tree<Text>], id: Id) -> Text {
  trees.filter_map(tree => tree.find(id)?.value).first() else panic("there's no {id}")
}
