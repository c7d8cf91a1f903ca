// A step links the nodes of one tree to those of a later one, across one pass or several that were
// squashed. Nodes are named by their positions, and passes by their numbers.
//
// The positions past the end of a tree are those of nodes that are *waiting* for a later pass to
// include them. A step leaves those as they are, so they follow its output in the same order.

part proofs/steps

import ./endings { Ending }
import ./links { How, Link, Links }
import ./rows { Rows }
import ./sources { Sources }

pub type Step {
  pub readonly first_pass: Int,
  pub readonly last_pass: Int,
  // For each output node, how it was made, the input nodes that it came from, and the passes that
  // invented it or a part of it.
  pub readonly hows: List<How>,
  pub readonly sources: Sources,
  pub readonly inventors: Rows,
  // For each input node, how the step ended for it.
  endings: List<Ending>,
}
  claim @hows.size == @sources.output_size() and @inventors.size() == @sources.output_size()
  claim @endings.size == @sources.input_size()
  claim @first_pass <= @last_pass
  claim every node: Int, pass: Int {
    if @inventors.has(node, pass) { @first_pass <= pass <= @last_pass }
  }

  // An input node lasts at least as far as the step's input, and to its end only if it's linked.
  claim every node, ending in @endings {
    @first_pass - 1 <= ending.last_tree() <= @last_pass
      and (ending.last_tree() == @last_pass) == any later: Int { @sources.has(later, node) }
  }

  // No node comes from nowhere.
  claim every node in 0..@sources.output_size() {
    @sources.row(node).size > 0 or @inventors.row(node).size > 0
  }

pub fn Step.of_pass(pass: Int, input_size: Size, links: Links) -> Step {
  require every link in links.list { link.is_invented or link.sources.list().size > 0 }

  claim result.first_pass == pass and result.last_pass == pass
  claim result.input_size() == input_size and result.output_size() == links.list.size

  claim every node in 0..links.list.size {
    result.hows[node] == links.list[node].reported_how()
      and result.sources.row(node) == links.list[node].sources.list()
      and result.inventors.row(node) == if links.list[node].is_invented { [pass] } else { [] }
  }

  claim every node: Int { result.doubts(node) == result.hops_cast_doubt_on(node) }

  var inventors = Rows.new()
  for done, link in links.list {
    // Each link so far has its row. Saying so saves the prover a long search.
    invariant inventors.size() == done and every node in 0..done {
      inventors.row(node) == if links.list[node].is_invented { [pass] } else { [] }
    }

    if link.is_invented { inventors.push([pass]) } else { inventors.push([]) }
  }

  hows = links.list.map(link => link.reported_how())
  sources = Sources.of_links(links, input_size)
  var endings = List.filled(input_size, Ending.new(pass - 1, is_doubtful: false))
  sources.extend_endings(edit endings, hows.map(how => Ending.new(pass, how == :inferred)))
  if hows.has(:inferred) {
    // Any node whose origin was guessed might really have come from one that was removed.
    for edit ending in endings {
      if ending.last_tree() < pass { ending = Ending.new(pass - 1, is_doubtful: true) }
    }
  }

  Step { first_pass: pass, last_pass: pass, hows, sources, inventors, endings }
}

pub fn Step.input_size(self) -> Size { @sources.input_size() }

pub fn Step.output_size(self) -> Size { @sources.output_size() }

// Returns how much lower a waiting node's position is after the step than before it.
pub fn Step.shrinkage(self) -> Int { @input_size() - @output_size() }

// Returns the number of the step's last tree in which anything was left of these input nodes, or
// none if there are no nodes.
pub fn Step.last_tree_of(self, nodes: [Int]) -> Int? {
  claim (result is none) == nodes.is_empty()
  claim if result is some(last) {
    @first_pass - 1 <= last <= @last_pass and every tree: Int {
      (tree <= last) == any node in nodes { @lasts(node, tree) }
    }
  }

  nodes.map(node => @endings[node].last_tree()).max()
}

// Says whether the fate in this step of any of these input nodes is a guess.
pub fn Step.doubts_any(self, nodes: [Int]) -> Bool {
  claim result == any node in nodes { @doubts(node) }

  nodes.any(node => @endings[node].is_doubtful())
}

// Returns one step that does the work of this one and the next, and includes what either does, or
// none if that could be larger than the two are. It can be far larger: if n nodes are merged and
// then copied m times, n + m links become n * m. That happens even if one pass did both, since a
// joined step has no bundles.
pub fn Step.joined(self, next: Step) -> Step? {
  require @output_size() <= next.input_size() and @last_pass + 1 == next.first_pass

  claim if result is some(both) {
    both.does_both(self, next) and both.size() <= @size() + next.size()
  }

  room = @size() + next.size()
  if @output_size() == next.input_size() { return @joined_directly(next, room) }
  wide = @widened(next.input_size())
  prove every node in @input_size()..wide.input_size() {
    wide.sources.has(node - @shrinkage(), node)
  }

  wide.joined_directly(next, room)
}

// Returns a step that says the same as this one, but has that many output nodes, since it takes in
// the first waiting nodes and keeps them.
fn Step.widened(self, output_size: Size) -> Step {
  require output_size >= @output_size()

  claim result.first_pass == @first_pass and result.last_pass == @last_pass
  claim result.output_size() == output_size and result.shrinkage() == @shrinkage()
  claim every node: Int, source: Int {
    result.sources.has(node, source) == (node < output_size and @links(node, source))
  }

  claim every node: Int, pass: Int {
    result.inventors.has(node, pass) == @inventors.has(node, pass)
  }

  claim every node: Int, tree: Int {
    result.lasts(node, tree)
      == (@lasts(node, tree)
        or (@input_size() <= node < result.input_size() and tree <= @last_pass))
  }

  claim every node: Int {
    result.is_guess(node) == @is_guess(node) and result.doubts(node) == @doubts(node)
  }

  var wide = copy self
  for _ in @output_size()..output_size { wide.keep_one_more() }
  wide
}

fn Step.keep_one_more(edit self) {
  @hows.push(:kept)
  @sources.keep_one_more()
  @inventors.push([])
  @endings.push(Ending.new(@last_pass, is_doubtful: false))
}

// Joins this step with one that includes nothing, if the result is sure to fit in the room.
fn Step.joined_directly(self, next: Step, room: Int) -> Step? {
  require @output_size() == next.input_size() and @last_pass + 1 == next.first_pass

  claim if result is some(both) { both.does_both(self, next) and both.size() <= room }

  if not @fits_joined(next, room) { return none }
  var hows = List<How>(), rows = Rows.new(), inventors = Rows.new()
  for node in 0..next.output_size() {
    invariant @is_joined_up_to(next, node, hows, rows, inventors)

    middles = next.sources.row(node)
    proof rows_have_the_links(next, node)
    hows.push(@combined_how(middles, next.hows[node]))
    rows.push(@sources.gather(middles))
    inventors.push(@inventors.gather(middles) + next.inventors.row(node))
  }

  // The joined `hows` can't say which fates are in doubt. They lose the guesses about nodes that
  // were later removed, and spread a guess about one part of a merge to the others.
  var endings = copy @endings
  @sources.extend_endings(edit endings, next.endings)
  sources = Sources.new(rows, @input_size())
  prove every node in 0..@input_size() {
    (endings[node].last_tree() == next.last_pass) == any later: Int { sources.has(later, node) }
  }

  Step { first_pass: @first_pass, last_pass: next.last_pass, hows, sources, inventors, endings }
}

fn Step.combined_how(self, nodes: [Int], then: How) -> How {
  claim (result == :inferred) == (then == :inferred or any node in nodes { @is_guess(node) })

  var how = then
  for node in nodes {
    if Int(@hows[node]) > Int(how) { how = @hows[node] }
  }

  how
}

// Counts the numbers that the step stores.
pub fn Step.size(self) -> Int {
  2 * @output_size() + @input_size() + @sources.size() + @inventors.item_count()
}

// Says whether a joined step is sure to fit in the room, without building it. This gives up once
// the room is used, since counting n * m links would be slow too.
fn Step.fits_joined(self, next: Step, room: Int) -> Bool {
  claim if result { @size_across(next, next.output_size()) <= room }

  var size = 2 * @input_size()
  for node in 0..next.output_size() {
    // This is the limit for the nodes so far.
    invariant size == @size_across(next, node)

    size += 3 + next.inventors.row(node).size
    spec before = size
    middles = next.sources.row(node)
    for done, middle in middles {
      invariant size
        == before
          + 2 * @sources.total_size(middles[..done])
          + @inventors.total_size(middles[..done])

      size += 2 * @sources.row(middle).size + @inventors.row(middle).size
    }

    if size > room { return false }
  }

  size <= room
}

// Whether there's such an output node, and a link on its way through the step was inferred.
pub spec fn Step.is_guess(self, node: Int) -> Bool {
  0 <= node < @hows.size and @hows[node] == :inferred
}

// Whether there's such an input node, and something of it got at least as far as this tree.
pub spec fn Step.lasts(self, node: Int, tree: Int) -> Bool {
  0 <= node < @endings.size and tree <= @endings[node].last_tree()
}

// Whether a node after the step came from one before it, or is the same waiting node.
pub spec fn Step.links(self, node: Int, source: Int) -> Bool {
  @sources.has(node, source)
    or (node >= @output_size() and source == node + @input_size() - @output_size())
}

// Whether this step says just what those two do, one after the other.
pub spec fn Step.does_both(self, first: Step, next: Step) -> Bool {
  @first_pass == first.first_pass
    and @last_pass == next.last_pass
    and @input_size() == next.input_size() + first.input_size() - first.output_size()
    and @output_size() == next.output_size()
    and (every node: Int, source: Int {
      @sources.has(node, source) == first.links_across(next, node, source)
    })
    and (every node: Int, pass: Int {
      @inventors.has(node, pass) == first.credits_across(next, node, pass)
    })
    and (every node: Int { @is_guess(node) == first.guesses_across(next, node) })
    and (every node: Int, tree: Int {
      @lasts(node, tree)
        == (first.lasts(node, tree)
          or any middle: Int { first.links(middle, node) and next.lasts(middle, tree) })
    })
    and every node: Int {
      @doubts(node)
        == (first.doubts(node)
          or any middle: Int { first.links(middle, node) and next.doubts(middle) })
    }
}

// Whether an output node of the next step came from an input node of this one.
pub spec fn Step.links_across(self, next: Step, node: Int, source: Int) -> Bool {
  any middle: Int { next.sources.has(node, middle) and @links(middle, source) }
}

// Whether a pass of either step invented it, or something that it came from.
pub spec fn Step.credits_across(self, next: Step, node: Int, pass: Int) -> Bool {
  next.inventors.has(node, pass) or any middle: Int {
    next.sources.has(node, middle) and @inventors.has(middle, pass)
  }
}

// Whether a link on its way through either step was inferred.
pub spec fn Step.guesses_across(self, next: Step, node: Int) -> Bool {
  next.is_guess(node) or any middle: Int { next.sources.has(node, middle) and @is_guess(middle) }
}

// Whether there's such an input node, and its fate in the step is a guess.
pub spec fn Step.doubts(self, node: Int) -> Bool {
  0 <= node < @endings.size and @endings[node].is_doubtful()
}

// When that's so in a step of one pass: the node is a source of an inferred hop, or it's the source
// of nothing and some hop is inferred.
pub spec fn Step.hops_cast_doubt_on(self, node: Int) -> Bool {
  0 <= node < @input_size()
    and if any later: Int { @sources.has(later, node) } {
      any later: Int { @sources.has(later, node) and @is_guess(later) }
    } else {
      any later: Int { @is_guess(later) }
    }
}

pub spec fn Step.is_one_pass(self) -> Bool {
  @first_pass == @last_pass and every node: Int { @doubts(node) == @hops_cast_doubt_on(node) }
}

// Whether a step of one pass has this link for an output node.
pub spec fn Step.stores(self, node: Int, link: Link) -> Bool {
  0 <= node < @output_size()
    and @hows[node] == link.reported_how()
    and @sources.row(node) == link.sources.list()
    and @inventors.row(node) == if link.is_invented { [@last_pass] } else { [] }
}
