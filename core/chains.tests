import ./positions { Positions }
import ./links { Link, Links }

fn kept(source: Int) -> Link { Link { how: :kept, sources: Positions.of([source]) } }

// This starts on a b. Pass 1 drops b, pass 2 includes c d and makes d a, and pass 3 includes e and
// merges it with both. So the entries are a b c d e.
fn including_chain() -> List<Step> {
  [
    Step.of_pass(1, 2, Links.new([kept(0)])),
    Step.of_pass(2, 3, Links.new([kept(2), kept(0)])),
    Step.of_pass(3, 3, Links.new([
      Link { how: :merged, sources: Positions.of([0, 1, 2]) },
      kept(2),
    ])),
  ]
}

test "included nodes are followed both ways, whichever passes are squashed" {
  (first, last) = each((1, 1), (1, 2), (2, 3), (1, 3))
  steps = squashed(including_chain(), first, last)
  expect steps.size == 3 - (last - first)
  expect follow_back(steps, [0]).entries == [0, 3, 4] and follow_back(steps, [1]).entries == [4]

  outcomes = List.filled_by(5, entry => follow_forward(steps, [entry]).outcome)
  expect outcomes == [:became([0]), :removed_by(1), :removed_by(2), :became([0]), :became([0, 1])]
  expect follow_forward(steps, [2, 3]).outcome == :became([0])
}

test "a guess before a node was included doesn't put its fate in doubt" {
  var steps: List<Step> = [
    Step.of_pass(1, 2, Links.new([Link { how: :inferred, sources: Positions.of([0]) }])),
    Step.of_pass(2, 3, Links.new([kept(1)])),
  ]

  if each(false, true) { steps = squashed(steps, 1, 2) }
  expect follow_forward(steps, [1]) == Fate { outcome: :removed_by(1), is_inferred: true }
  expect follow_forward(steps, [3]) == Fate { outcome: :removed_by(2), is_inferred: false }
  expect follow_back(steps, [0]) == Roots { entries: [2], inventors: [], is_inferred: false }
}
