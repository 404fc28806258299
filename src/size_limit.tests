import random
import ./expansion { deepest_fit }
import ./inlining { Inlined }
import ./world { random_world, tangled_world }

fn blocks_only(blocks: Int) -> Amount { Amount { blocks, edges: 1 << 40 } }

test "the first function that's too large, its limit and the depth that fits are the model's" (
  seed: u64,
) {
  var rng = random.new(seed)
  world = tangled_world(edit rng, 1 + rng.below(9), 4)
  parsed = program.parse(world.file())
  functions = List.filled_by(world.models.size, at => Size(at)).filter(_ => rng.below(3) > 0)
  for most in [20, 200, 2000] {
    limit = Amount { blocks: rng.below(most), edges: rng.below(most) }
    found = functions.map(function => deepest_fit(world, function, limit.blocks, limit.edges))
    for depth in [0, 1, 2, 3, 4, 5, 6, 255] {
      expected = found.find_where(fit => fit.both < depth).map(at => Excess {
        function: functions[at],
        unit: if found[at].blocks < depth { :blocks } else { :edges },
        deepest_fit: u8(found.map(fit => fit.both).sorted()[0]),
      })

      expect find_excess(parsed, functions, u8(depth), limit) == expected
      expect fitting(parsed, functions, u8(depth), limit)
        == functions.filter(function => find_excess(parsed, [function], u8(depth), limit) is none)
    }
  }
}

test "the blocks that are counted are just those that expanding makes" (seed: u64) {
  var rng = random.new(seed)
  parsed = program.parse(tangled_world(edit rng, 1 + rng.below(6), 4).file())
  depth = u8(rng.below(5))
  cut = Inlined { program: parsed, depth }.cut(0)
  made = cut.places.count(place => place is :block(_)) + cut.unreachable.size
  added = made - parsed.function(0).blocks.size
  expect find_excess(parsed, [0], depth, blocks_only(added)) is none
  if added > 0 {
    expect find_excess(parsed, [0], depth, blocks_only(added - 1)) is not none
  }
}

test "each edge that expanding makes within a call is counted" (seed: u64) {
  var rng = random.new(seed)
  parsed = program.parse(random_world(edit rng, most_blocks: 4).file())
  depth = u8(rng.below(4))
  cut = Inlined { program: parsed, depth, keeps_origins: true }.cut(0)
  var made = 0
  for node, origin in cut.origins {
    if origin.instance == 0 { continue }
    edges = cut.numbering.nodes[node].edges
    made += edges.count(edge => cut.origins[edge.target].instance == origin.instance)
  }

  // Edges that are out of reach count too, but they aren't numbered.
  if cut.unreachable.is_empty() {
    expect find_excess(parsed, [0], depth, Amount { ..max_added, edges: made }) is none
  }

  if made > 0 {
    expect find_excess(parsed, [0], depth, Amount { ..max_added, edges: made - 1 }) is not none
  }
}

test "the last of 255 levels can be the one that doesn't fit" {
  ring = List.filled_by(300, at => "function f{at}\na calls f{(at + 1) % 300}\n").join("")
  parsed = program.parse(ring)
  expect find_excess(parsed, [7], 255, blocks_only(510)) is none
  expect find_excess(parsed, [7], 255, blocks_only(509))
    == Excess { function: 7, unit: :blocks, deepest_fit: 254 }
}
