import random
import ./fixtures { measured, measured_with_rules }
import ./model { Model, random_model }
import ./rules
import ./ruling { random_rules }
import ./samples { if_blocks }
import ./trial { alone, random_ruled_trial }
import ./walks { Walk }

fn closest_of_all(coverage: Coverage, limit: Size) -> List<Suggestion> {
  closest(coverage, Remaining(coverage.cut, rules.Rules([])), limit)
}

// The program's suggestions and then the model's, as each one's distance, number and nearest path.
fn found_and_expected(model: Model, runs: [List<Int>], limit: Size) -> (List<Text>, List<Text>) {
  paths = model.paths()
  tested = runs.flat_map(run => model.paths_taken(run)).filter_map(path => paths.find(path))

  found = closest_of_all(measured(model.file(), model.trace_file(runs)), limit).map(suggestion => {
    nearest = if suggestion.nearest is some(number) { "{number}" } else { "-1" }
    "({suggestion.rank.distance}, {suggestion.rank.number}, {nearest})"
  })

  best = model.ranked_untested(tested)
  (
    found,
    best.first_items(limit).map(row => "({row.distance}, {row.number}, {row.nearest else -1})"),
  )
}

test "the suggestions are the best of all paths, measured from all tested ones" (seed: u64) {
  var rng = random.new(seed)
  model = random_model(edit rng)
  runs = List.filled_by(rng.below(1 + rng.below(40)), _ => model.random_run(edit rng))
  (found, expected) = found_and_expected(model, runs, Size(rng.below(1 + rng.below(30))))
  expect found == expected
}

// A function with no loops, whose blocks have up to five arms in any order.
fn wide_model(edit rng: random.Rng) -> Model {
  size = 4 + rng.below(8)
  successors = List.filled_by(size, block => {
    var later = List.filled_by(size - block - 1, step => block + 1 + step)
    rng.shuffle(edit later)
    copy later.first_items(if block == 0 { 5 } else { rng.below(5) })
  })

  Model { successors }
}

test "the suggestions are the best, when all but a few parts are covered" (seed: u64) {
  var rng = random.new(seed)
  model = wide_model(edit rng)
  avoided = List.filled_by(rng.below(5), _ => 1 + rng.below(model.successors.size - 1))
  var runs = model.paths()
    .map(path => path.blocks)
    .filter(run => rng.below(10) > 0 and not run.any(block => avoided.has(block)))
  rng.shuffle(edit runs)

  for limit in 1..=8 {
    (found, expected) = found_and_expected(model, runs, Size(limit))
    expect found == expected
  }
}

fn ifs(count: Int) -> Coverage { measured("function f\n{if_blocks(count)}", "") }

test "the one untested path among 1,024 is found, and then there are none" {
  var coverage = ifs(10)
  for number in (List.filled_by(1024, at => at).filter(at => at != 700) + [700]) {
    if number == 700 {
      expect closest_of_all(coverage, 5).map(it => "{it.rank.number} {it.rank.distance}")
        == ["700 1"]
    }

    var arms = List<Size>()
    for bit in reverse 0..10 {
      arms += if (number >> bit) & 1 == 1 { [1] } else { [0, 0] }
    }

    coverage.record(Walk { arms, has_returned: true }, "t")
  }

  expect closest_of_all(coverage, 5).is_empty()
}

test "among 2 to the 300 paths, the closest differ by one decision" {
  var coverage = ifs(300)
  coverage.record(Walk { arms: List.filled(600, 0), has_returned: true }, "t")
  found = closest_of_all(coverage, 301)
  expect found[299].rank == Rank { distance: 1, number: Nat.from_u64(2).pow(299) }
  expect found[300].rank == Rank { distance: 2, number: Nat.from_u64(3) }
}

test "a path that's 61 decisions away is found without trying the ways to it" {
  coverage = measured("function f\nguard -> out c0\nout\n{if_blocks(60)}", "trace t\nf:guard out")
  expect closest_of_all(coverage, 2).map(it => "{it.rank.number} {it.rank.distance}")
    == ["1 61", "2 61"]
}

fn closest_with_rules(graph: Str, runs: Str, rules_text: Str, limit: Size) -> List<Suggestion> {
  (coverage, remaining) = measured_with_rules(graph, runs, rules_text)
  closest(coverage, remaining, limit)
}

test "with rules, the suggestions are the best of the paths that remain" (seed: u64) {
  var rng = random.new(seed)
  model = if rng.below(2) == 0 { wide_model(edit rng) } else { random_model(edit rng, 12) }
  drawn = random_rules(alone(model), edit rng, 1 + rng.below(6))
  trial = random_ruled_trial(edit rng, model, drawn, most_runs: 100)
  for limit in [1, 2, 3, 5, 8, 100] {
    found = closest_with_rules(model.file(), trial.trace_file, trial.rule_file, Size(limit))
    expect found.map(
      it => "{it.rank.distance} {it.rank.number} {it.nearest.map(n => "{n}") else "-1"}"
    )
      == trial.untested.first_items(limit)
        .map(row => "{row.distance} {row.number} {row.nearest else -1}")
  }
}

test "a path that the rules put far away is found without trying the ways to it" {
  // After the ifs there's a short way out, which is ruled out, and a long one.
  graph = """
    function f
    guard -> out c0
    out
    {if_blocks(60)} -> out long
    long -> a b
    a -> b
    b -> out c
    c
    """

  found = closest_with_rules(graph, "trace t\nf:guard out", "f c60->out", 2)
  expect found.map(it => "{it.rank.number} {it.rank.distance}") == ["2 64", "3 64"]
}
