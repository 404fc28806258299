import random
import ./expansion { expand }
import ./inlining { Inlined }
import ./model { Model }
import ./program
import ./rules
import ./ruling { first_line_met, random_rules, rule_file }
import ./traces
import ./world { World }

// A wide switch between two narrow ones. Most arms join the next switch, and the others return or
// go back to their own.
fn switches(edit rng: random.Rng) -> Model {
  var successors = List<List<Int>>()
  for width in [1 + rng.below(3), 5 + rng.below(8), 1 + rng.below(3)] {
    first = successors.size
    next = first + width + 1
    successors.push(List.filled_by(width, arm => first + 1 + arm))
    for _ in 0..width {
      successors.push(match rng.below(16) {
        0 => []
        1 => [first]
        2 => [next, first]
        else => [next]
      })
    }
  }

  successors.push([])
  Model { successors }
}

test "the paths that are one decision away are the model's, around a wide switch" (seed: u64) {
  var rng = random.new(seed)
  model = switches(edit rng)
  world = World { models: [model], calls: [model.successors.map(_ => [])] }
  expansion = expand(world, 0, 0)
  drawn = random_rules(world, edit rng, rng.below(8)).filter(rule => rule.items.size > 1)
  paths = model.paths()
  is_kept = expansion.model.paths().map(path => first_line_met(drawn, expansion, path) is none)

  // From a few of the paths that remain to nearly all are tested.
  var runs = List<List<Int>>(), tested = Set<Int>()
  for _ in 0..rng.below(1 + rng.below(200)) {
    run = model.random_run(edit rng)
    taken = model.paths_taken(run).filter_map(path => paths.find(path))
    if taken.all(number => is_kept[number]) {
      runs.push(run)
      tested.extend(taken)
    }
  }

  parsed = program.parse(model.file())
  var coverage = Coverage(Inlined { program: parsed, depth: 0, keeps_origins: true }.cut(0))
  traces.parse(parsed, model.trace_file(runs), trace => {
    coverage.record(trace.calls[0].walk, trace.name)
  })

  remaining = Remaining(coverage.cut, rules.parse(parsed, rule_file(drawn).replace("f0", "f")))
  expected = model.ranked_untested(tested.keys())
    .filter(row => row.distance == 1 and is_kept[row.number])
    .filter_map(row => "{row.number} like {try row.nearest}")
  for wanted in [1, 2, 3, 5, 13, 1000] {
    expect find(coverage, remaining, Size(wanted)).map(it => "{it.number} like {it.nearest}")
      == expected.first_items(wanted)
  }
}
