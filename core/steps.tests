import ./positions { Positions }

// The proof that a squash never grows a history takes `size` at its word, so this counts for
// itself. sources.tests does the same for the sources.
fn Step.stored_count(self) -> Int {
  @hows.size + @endings.size + @sources.size() + @inventors.size() + @inventors.item_count()
}

test "a step's size counts every number that it stores" {
  first = Step.of_pass(1, 4, Links.new([
    Link { how: :merged, sources: Positions.of([0, 1, 3]), is_invented: true },
    Link { how: :copied, sources: Positions.of([1]) },
    Link { how: :invented, sources: Positions.of([]), is_invented: true },
  ]))

  second = Step.of_pass(
    2,
    each(3, 5),
    Links.new([Link { how: :merged, sources: Positions.of([0, 1, 2]), is_invented: true }]),
  )
  both = first.joined(second) else panic("the join saves space")
  for step in [first, second, both] { expect step.size() == step.stored_count() }
}
