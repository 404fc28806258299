import random
import ./fixtures { measured_with_rules }
import ./model { Model }
import ./ruling { random_rules }
import ./trial { alone, random_ruled_trial }

// A wide switch between two narrow ones. Most arms join the next switch, and the others return or
// go back to their own.
fn switches(edit rng: random.Rng) -> Model {
  var successors = List<List<Int>>()
  for width in [1 + rng.below(3), 5 + rng.below(8), 1 + rng.below(3)] {
    first = successors.size
    next = first + width + 1
    successors.push(List.filled_by(width, arm => first + 1 + arm))
    for _ in 0..width {
      successors.push(match rng.below(16) {
        0 => []
        1 => [first]
        2 => [next, first]
        else => [next]
      })
    }
  }

  successors.push([])
  Model { successors }
}

test "the paths that are one decision away are the model's, around a wide switch" (seed: u64) {
  var rng = random.new(seed)
  model = switches(edit rng)
  drawn = random_rules(alone(model), edit rng, rng.below(8)).filter(rule => rule.items.size > 1)
  trial = random_ruled_trial(edit rng, model, drawn, most_runs: 200)
  (coverage, remaining) = measured_with_rules(model.file(), trial.trace_file, trial.rule_file)
  forks = Forks(coverage.cut.numbering, remaining)
  expected = trial.untested
    .filter(row => row.distance == 1)
    .filter_map(row => "{row.number} like {try row.nearest}")
  for wanted in [1, 2, 3, 5, 13, 1000] {
    expect find(coverage, forks, Size(wanted)).map(it => "{it.number} like {it.nearest}")
      == expected.first_items(wanted)
  }
}
