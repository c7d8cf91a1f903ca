import random
import ./links { Link }
import ./positions { Positions }
import ./reused_merges { ReusedMerges }

// Makes links whose sources are often those of an earlier one.
fn random_links(edit rng: random.Rng, input_size: Int) -> Links {
  var links = List<Link>(), merges = ReusedMerges.new()
  for node in 0..rng.below(20) {
    if node > 0 and rng.below(3) > 0 {
      earlier = rng.below(node)
      merges.add_use(node, earlier, links[earlier].sources)
      links.push(links[earlier])
    } else {
      links.push(Link { how: :merged, sources: Positions.of(some_of(edit rng, input_size)) })
    }
  }

  Links.new(links, merges)
}

fn below(size: Int) -> List<Int> { List.filled_by(size, at => at) }

fn some_of(edit rng: random.Rng, size: Int) -> List<Int> {
  below(size).filter(_ => rng.below(2) == 0)
}

test "sources agree with a plain list for each node, and take no more space" (seed: u64) {
  var rng = random.new(seed), input_size = rng.below(10)
  links = random_links(edit rng, input_size)
  var plain = links.list.map(link => copy link.sources.list())
  var sources = Sources.of_links(links, input_size)
  for _ in 0..rng.below(3) {
    sources.keep_one_more()
    plain.push([input_size])
    input_size += 1
  }

  expect List.filled_by(sources.output_size(), node => copy sources.row(node)) == plain

  nodes = some_of(edit rng, plain.size)
  expect sources.gather(nodes) == below(input_size).filter(at => nodes.any(n => plain[n].has(at)))
  inputs = some_of(edit rng, input_size)
  expect sources.successors(inputs)
    == below(plain.size).filter(n => plain[n].any(at => inputs.has(at)))

  later = plain.map(_ => Ending.new(rng.below(9), is_doubtful: rng.below(9) == 0))
  var endings = List.filled(input_size, Ending.new(2, is_doubtful: false))
  sources.extend_endings(edit endings, later)
  for at, ending in endings {
    made = below(plain.size).filter(n => plain[n].has(at)).map(n => later[n])
    expect ending.last_tree() == (made.map(other => other.last_tree()) + [2]).max()
    expect ending.is_doubtful() == made.any(other => other.is_doubtful())
  }

  all_rows = [sources.backward, sources.forward].flat_map(side => [side.rows, side.bundles].list())
  stored = all_rows.sum(rows => rows.size() + rows.item_count())
  expect sources.size() == stored
  expect stored <= input_size + plain.sum(row => 1 + 2 * row.size)
}
