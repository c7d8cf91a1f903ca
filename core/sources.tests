import random

// Makes links whose sources are often those of an earlier one.
fn random_links(edit rng: random.Rng, input_size: Int) -> List<Link> {
  var links = List<Link>()
  for node in 0..rng.below(20) {
    if node > 0 and rng.below(3) > 0 {
      earlier = rng.below(node)
      links.push(Link { ..links[earlier], first_use: links[earlier].first_use else earlier })
    } else {
      links.push(Link { how: :merged, sources: Frozen.of(some_of(edit rng, input_size)) })
    }
  }

  links
}

fn below(size: Int) -> List<Int> { List.filled_by(size, at => at) }

fn some_of(edit rng: random.Rng, size: Int) -> List<Int> {
  below(size).filter(_ => rng.below(2) == 0)
}

test "sources agree with a plain list for each node, and take no more space" (seed: u64) {
  var rng = random.new(seed), input_size = rng.below(10)
  var links = random_links(edit rng, input_size)
  var sources = Sources.of_links(links, input_size)
  for _ in 0..rng.below(3) {
    sources.keep_one_more()
    links.push(Link { how: :kept, sources: Frozen.of([input_size].list()) })
    input_size += 1
  }

  plain = links.map(link => link.sources.value)
  expect List.filled_by(sources.output_size(), node => copy sources.row(node)) == plain

  nodes = some_of(edit rng, plain.size)
  expect sources.gather(nodes) == below(input_size).filter(at => nodes.any(n => plain[n].has(at)))
  inputs = some_of(edit rng, input_size)
  expect sources.successors(inputs)
    == below(plain.size).filter(n => plain[n].any(at => inputs.has(at)))

  values = plain.map(_ => rng.below(9))
  expect sources.highest_of_successors(values, 2) == below(input_size).map(at => {
    below(plain.size).filter(n => plain[n].has(at) and values[n] > 2).map(n => values[n]).max()
      else 2
  })

  stored = [sources.backward, sources.forward].sum(rows => rows.size() + rows.item_count())
  expect sources.size() == stored
  expect stored <= input_size + plain.sum(row => 1 + 2 * row.size)
}
