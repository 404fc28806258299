import random
import ./fixtures { cut }
import ./model { ModelPath, random_model }

test "a switch outranks an if, which outranks a guard" {
  cut_graph = cut("""
    function f
      guard -> out first
      first -> then second
      then -> second
      second -> otherwise switch
      otherwise -> switch
      switch -> a b out
      a -> out
      b -> out
      out
    """)

  count = cut_graph.numbering.path_count()
  expect ranked(cut_graph).map(branch => "{branch.block} {branch.factor(count)}")
    == ["switch 260", "first 185", "second 185", "guard 108"]
}

// Where a path goes from a block, if it passes through it and doesn't return there.
fn after(path: ModelPath, block: Int) -> Int? {
  at = try path.blocks.find(block)
  path.blocks.get(at + 1) else path.back_to
}

test "each branch leaves the paths that the model counts, fewest first" (seed: u64) {
  var rng = random.new(seed)
  model = random_model(edit rng)
  paths = model.paths()
  var expected = List<Text>()
  for block, targets in model.successors {
    if targets.size < 2 or not paths.any(path => path.blocks.has(block)) { continue }
    kept = targets.map(target => paths.count(path => (after(path, block) else target) == target))
    expected.push("b{block} {targets.size} {kept.max() else 0}")
  }

  branches = ranked(cut(model.file()))
  expect branches.map(it => "{it.block} {it.arm_count} {it.paths_without}").sorted()
    == expected.sorted()
  expect branches.filter_map(branch => branch.paths_without.to_u64()).is_sorted()
}
