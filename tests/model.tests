// Histories of random passes, squashes and includes, compared with a plain model.

import origins { Problem }
import random
import ./support/model_driver { Action, Actions, File, compare, play, random_action }
import ./support/plain_inference { infer }
import ./support/random_passes { random_edit, reusing_edit }

test "any passes and squashes agree with the model" (seed: u64, actions: Actions) {
  play(seed, actions)
}

test "ten passes that are then squashed in stages agree with the model" (seed: u64, a: u8, b: u8) {
  play(seed, List.filled(10, Action.record(12)) + [:squash_passes(a, b), :squash])
}

test "passes that are idle, or nearly, agree with the model" (seed: u64) {
  round = List.filled(5, Action.record_little(true))
  play(seed, round + [:record(12)] + round + [:squash] + round)
}

test "passes that use a merge many times agree with the model" (seed: u64, a: u8, b: u8) {
  round: List<Action> = [:record(12), :record_reuse, :record_reuse, :record_little(false)]
  play(seed, round + [:squash_passes(a, b), :record(2), :squash])
}

test "a history of many passes agrees with the model" {
  round: List<Action> = [:record(12), :record_edit, :record_edit, :record(6), :squash_passes(7, 30)]
  play(1, List.filled(40, round).flat_map(actions => actions) + [:squash], compare_every: 67)
}

test "each unmarked node gets the sources that the rules of inference give it" (seed: u64) {
  var rng = random.new(seed)
  for round in 0..60 {
    var files = List<File>()
    for number in 0..(if round % 2 == 0 { 1 } else { 2 + rng.below(2) }) {
      size = 1 + rng.below(16)
      files.push(File.new(edit rng, "{number}.md", size))
    }

    input = files.map(file => file.tree)
    ids = files.flat_map(file => file.model.ids(0))
    var history = copy files[0].history
    var output = if round < 40 {
      random_edit(edit rng, input)
    } else {
      reusing_edit(edit rng, input)
    }

    expected = infer(input, output)
    history.record("edit", edit output, files[1..].map(file => file.history))
    for position, recipe in expected {
      origin = history.origin(history.id(1, position))
      expect Set.of(origin.originals) == Set.of(recipe.sources.map(source => ids[source]))
      expect origin.invented_by.size == if recipe.is_invented { 1 } else { 0 }
    }
  }
}

// Any file may include any others, and goes on being rewritten and squashed after it's included.
test "files that include each other agree with the model" (seed: u64) {
  set_time_limit(120s)
  var rng = random.new(seed), files = List<File>()
  for number in 0..6 {
    size = 1 + rng.below(4)
    files.push(File.new(edit rng, "{number}.md", size))
  }

  for _ in 0..24 {
    // The first files are the busiest, so that they get passes on both sides of an include.
    at = min(rng.below(files.size), rng.below(files.size))
    var others = List<File>()
    for _ in 0..rng.below(3) { others.push(files[rng.below(files.size)]) }
    names = ([files[at]] + others).flat_map(file => file.model.family().map(model => model.name))
    if List.filled_by(names.size, n => n).first_where(n => names[..n].has(names[n])) is some(n) {
      expect files[at].act(edit rng, :record_edit, others) fails Problem.repeated_name(name)
        and name.value == names[n]
      others.clear()
    }

    action = random_action(edit rng)
    files[at].act(edit rng, action, others)
    if rng.below(4) == 0 { compare(files[at].model, files[at].history) }
  }

  for file in files { compare(file.model, file.history) }
}
