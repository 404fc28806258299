// Draws the random inputs that several tests compare with the models. Like those, it calls none of
// the program's code.
import random
import ./expansion { Expansion, expand, expand_all, paths_of_calls }
import ./model { Model, Untested }
import ./ruling { ModelRule, first_line_met, rule_file }
import ./world { Run, World, random_world }

// A program and some runs of it. `expansions` has an item for each function.
pub data Trial { world: World, expansions: List<Expansion>, runs: List<Run> }

// Each run is stopped after a random number of blocks, up to `most_blocks`.
pub fn random_trial(edit rng: random.Rng, depth: Int, run_count: Int, most_blocks: Int) -> Trial {
  world = small_world(edit rng, max(depth, 1))
  runs = List.filled_by(run_count, _ => world.random_run(edit rng, 1 + rng.below(most_blocks)))
  Trial { world, expansions: expand_all(world, depth), runs }
}

// Draws programs until one has a call to expand, and few enough paths for the model to list.
fn small_world(edit rng: random.Rng, depth: Int) -> World {
  loop {
    world = random_world(edit rng, most_blocks: 4)
    sizes = List.filled_by(world.models.size, at => expand(world, at, depth).stacks.size)
    if sizes[0] > expand(world, 0, 0).stacks.size and sizes.all(size => size <= 24) { return world }
  }
}

// Each tested path's number, and the first run that took it.
pub fn Trial.tested(self, function: Int) -> Map<Int, Int> {
  paths = @expansions[function].model.paths()
  var tested = Map<Int, Int>()
  for at, run in @runs {
    for call in paths_of_calls(@expansions, run).filter(call => call.function == function) {
      for path in call.paths {
        _ = tested.get_or_insert(paths.find(path) else panic("a run takes listed paths"), at)
      }
    }
  }

  tested
}

// A world that has just this function.
pub fn alone(model: Model) -> World {
  World { models: [model], calls: [model.successors.map(_ => [])] }
}

// The files for one function's rules and runs, and the untested paths that remain, closest first.
pub data RuledTrial { rule_file: Text, trace_file: Text, untested: List<Untested> }

// Draws fewer than `most_runs` runs, and keeps those that disprove no rule. So from a few of the
// paths that remain to nearly all are tested.
pub fn random_ruled_trial(
  edit rng: random.Rng,
  model: Model,
  rules: [ModelRule],
  most_runs: Int,
) -> RuledTrial {
  expansion = expand(alone(model), 0, 0)
  is_kept = expansion.model.paths().map(path => first_line_met(rules, expansion, path) is none)
  paths = model.paths()
  var runs = List<List<Int>>(), tested = Set<Int>()
  for _ in 0..rng.below(1 + rng.below(most_runs)) {
    run = model.random_run(edit rng)
    taken = model.paths_taken(run).filter_map(path => paths.find(path))
    if taken.all(number => is_kept[number]) {
      runs.push(run)
      tested.extend(taken)
    }
  }

  RuledTrial {
    rule_file: rule_file(rules).replace("f0", "f"),
    trace_file: model.trace_file(runs),
    untested: model.ranked_untested(tested.keys()).filter(row => is_kept[row.number]),
  }
}
