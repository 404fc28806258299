import random
import ./expansion { deepest_fit }
import ./inlining { Inlined }
import ./world { tangled_world }

test "the first function that's too large, and the depth that fits, are the model's" (seed: u64) {
  var rng = random.new(seed)
  world = tangled_world(edit rng, 1 + rng.below(9), 4)
  parsed = program.parse(world.file())
  functions = List.filled_by(world.models.size, at => Size(at)).filter(_ => rng.below(3) > 0)
  for limit in [rng.below(20), rng.below(200), rng.below(2000)] {
    fits = functions.map(function => deepest_fit(world, function, limit, 0).blocks)
    for depth in [0, 1, 2, 3, 4, 5, 6, 255] {
      expected = fits.find_where(fit => fit < depth).map(at => {
        Excess { function: functions[at], deepest_fit: u8(fits.sorted()[0]) }
      })

      expect find_excess(parsed, functions, u8(depth), limit) == expected
    }
  }
}

test "the blocks that are counted are just those that expanding makes" (seed: u64) {
  var rng = random.new(seed)
  parsed = program.parse(tangled_world(edit rng, 1 + rng.below(6), 4).file())
  depth = u8(rng.below(5))
  cut = Inlined { program: parsed, depth }.cut(0)
  made = cut.places.count(place => place is :block(_)) + cut.unreachable.size
  added = made - parsed.function(0).blocks.size
  expect find_excess(parsed, [0], depth, added) is none
  if added > 0 {
    expect find_excess(parsed, [0], depth, added - 1) is not none
  }
}

test "the last of 255 levels can be the one that doesn't fit" {
  ring = List.filled_by(300, at => "function f{at}\na calls f{(at + 1) % 300}\n").join("")
  parsed = program.parse(ring)
  expect find_excess(parsed, [7], 255, 510) is none
  expect find_excess(parsed, [7], 255, 509) == Excess { function: 7, deepest_fit: 254 }
}
