// Draws the random inputs that several tests compare with the models. Like those, it calls none of
// the program's code.
import random
import ./expansion { Expansion, expand, expand_all, paths_of_calls }
import ./world { Run, World, random_world }

// A program and some runs of it. `expansions` has an item for each function.
pub data Trial { world: World, expansions: List<Expansion>, runs: List<Run> }

// Each run is stopped after a random number of blocks, up to `most_blocks`.
pub fn random_trial(edit rng: random.Rng, depth: Int, run_count: Int, most_blocks: Int) -> Trial {
  world = small_world(edit rng, max(depth, 1))
  runs = List.filled_by(run_count, _ => world.random_run(edit rng, 1 + rng.below(most_blocks)))
  Trial { world, expansions: expand_all(world, depth), runs }
}

// Draws programs until one has a call to expand, and few enough paths for the model to list.
fn small_world(edit rng: random.Rng, depth: Int) -> World {
  loop {
    world = random_world(edit rng, most_blocks: 4)
    sizes = List.filled_by(world.models.size, at => expand(world, at, depth).stacks.size)
    if sizes[0] > expand(world, 0, 0).stacks.size and sizes.all(size => size <= 24) { return world }
  }
}

// Each tested path's number, and the first run that took it.
pub fn Trial.tested(self, function: Int) -> Map<Int, Int> {
  paths = @expansions[function].model.paths()
  var tested = Map<Int, Int>()
  for at, run in @runs {
    for call in paths_of_calls(@expansions, run).filter(call => call.function == function) {
      for path in call.paths {
        _ = tested.get_or_insert(paths.find(path) else panic("a run takes listed paths"), at)
      }
    }
  }

  tested
}
