// Merges a code block's lines and splits them into tokens in one pass, then prunes and squashes.

import origins { History, Id, Outcome, Pass, Tree }

const line_count = 5000
const token_count = 30_000

type Split = kept | copied | reused | by_turns | included

data Block { tree: Tree<Text>, history: History, lines: List<Id> }

fn check_cost(history: History, start: MonotonicTime) {
  if history.size() >= 1_000_000 { panic("the size should be under a million") }
  if Clock.monotonic() - start >= 2s { panic("each step should take under two seconds") }
}

fn check_origin(history: History, token: Id, lines: [Id]) {
  origin = history.origin(token)
  if origin.originals != lines or not origin.invented_by.is_empty() or origin.is_inferred {
    panic("a token should come from just its lines, for certain")
  }
}

fn check_fate(history: History, line: Id, outcome: Outcome) {
  fate = history.fate(line)
  if fate.outcome != outcome or fate.is_inferred { panic("a line has the wrong fate") }
}

fn child_ids(tree: Tree<Text>) -> List<Id> { tree.children.map(child => child.id()) }

fn highlighted(split: Split) -> Block {
  var code = Tree<Text>("code", List.filled_by(line_count, at => Tree<Text>("line {at}")))
  var history = History.new(if split == :included { "code.txt" } else { "main.md" }, edit code)
  lines = child_ids(code)
  start = Clock.monotonic()
  parts = code.children.take()
    .chunks(if split == :by_turns { line_count / 2 } else { line_count })
    .map(chunk => copy chunk)
  merges = parts.map(part => Tree<Text>.merged(part, "text"))
  for at in 0..token_count {
    merge = merges[at % merges.size]
    code.children.push(match split {
      :kept | :by_turns | :included => Tree.kept(merge, "token")
      :copied => Tree.copy_of(merge)
      :reused => merge
    })
  }

  var includes = List<History>()
  if split == :included {
    var root = Tree<Text>("doc")
    includes.push(replace(edit history, History.new("main.md", edit root)))
    code = Tree.kept(root, "doc", code.children)
  }

  history.record("highlight", edit code, includes)
  check_cost(history, start)
  Console.print("{split}: {history.size()} numbers in {Clock.monotonic() - start}")
  Block { tree: code, history, lines }
}

fn check_tokens(block: Block, merge_count: Int) {
  tokens = child_ids(block.tree)
  merges = block.lines.chunks(line_count / merge_count).list()
  for at in [0, 1, token_count - 2, token_count - 1] {
    lines = merges[at % merge_count]
    check_origin(block.history, tokens[at], lines)
    [hop] = block.history.trail(tokens[at]) else panic("a token should have one hop")
    if hop.how != :merged or hop.sources != lines { panic("the hop should merge the lines") }
  }

  made = List.filled_by(token_count / merge_count, at => tokens[at * merge_count])
  check_fate(block.history, block.lines[0], :became(made))
}

fn check_pruning(left: Size) {
  var block = highlighted(:kept)
  start = Clock.monotonic()
  block.tree.children.truncate(left)
  block.history.record("prune", edit block.tree)
  check_cost(block.history, start)

  size = block.history.size()
  pruned = Clock.monotonic()
  block.history.squash()
  check_cost(block.history, pruned)
  if block.history.size() > size { panic("the squash raised the size") }

  tokens = child_ids(block.tree)
  for token in tokens { check_origin(block.history, token, block.lines) }
  prune = Pass { number: 2, name: "prune", history: block.tree.id().history }
  outcome: Outcome = if left == 0 { :removed_by(prune) } else { :became(tokens) }
  for line in block.lines { check_fate(block.history, line, outcome) }
}

fn main() {
  for split in Split.all {
    check_tokens(highlighted(split), if split == :by_turns { 2 } else { 1 })
  }

  check_pruning(left: 2)
  check_pruning(left: 0)
}
