import random
import ./expansion { expand }
import ./inlining { Inlined }
import ./program
import ./ruling { first_line_met, random_rules, rule_file }
import ./samples { if_blocks }
import ./world { World, random_world }

fn cut_and_remaining(graph: Str, rules_text: Str, depth: u8 = 0) -> (CutGraph, Remaining) {
  inlined = Inlined { program: program.parse(graph), depth, keeps_origins: true }
  cut = inlined.cut(0)
  remaining = Remaining(cut, rules.parse(inlined.program, rules_text))
  (cut, remaining)
}

// Draws programs until f0 has several paths, but few enough for the model to list.
fn listable_world(edit rng: random.Rng, depth: Int) -> World {
  loop {
    world = random_world(edit rng, most_blocks: if depth == 0 { 12 } else { 5 })
    if 5 <= expand(world, 0, depth).stacks.size <= 24 { return world }
  }
}

test "the paths that remain are the model's" (seed: u64) {
  var rng = random.new(seed)
  depth = rng.below(3)
  world = listable_world(edit rng, depth)
  expansion = expand(world, 0, depth)
  paths = expansion.model.paths()
  for count in [2, 6, 12, 24] {
    drawn = random_rules(world, edit rng, count)
    (cut, remaining) = cut_and_remaining(world.file(), rule_file(drawn), u8(depth))
    kept = paths.map(path => first_line_met(drawn, expansion, path) is none)
    expect remaining.count.to_u64() == u64(kept.count(is_kept => is_kept))
    for from in 0..=paths.size {
      expect remaining.first_from(cut.numbering, Nat.from_u64(u64(from)))
        == kept[from..].find(true).map(at => Nat.from_u64(u64(from + at)))
    }
  }
}

// Ifs in a row, and a last one that may run z.
fn ifs(count: Int) -> Text { "function f\n{if_blocks(count)} -> z end\nz -> end\nend\n" }

fn count_of(graph: Str, count: Int, rule: fn(Int) -> Text) -> Nat {
  cut_and_remaining(graph, List.filled_by(count, at => "f {rule(at)}\n").join("")).1.count
}

fn two_to_the(power: Size) -> Nat { Nat.from_u64(1).shl(power) }

test "rules that share an item are counted together, whichever end it's at" {
  expect count_of(ifs(200), 200, at => "z t{at}") == two_to_the(200).add(Nat.from_u64(1))
  expect count_of(ifs(200), 200, at => "t0 t{1 + at % 199} z")
    == two_to_the(200).add(two_to_the(199)).add(Nat.from_u64(1))
}

test "rules that can't be met, or that add nothing to another, aren't kept track of" {
  expect count_of(ifs(200), 100, at => "t{at} t{at + 100} c{at + 100}->c{at + 101}")
    == two_to_the(201)
  expect count_of(ifs(200), 100, at => "t{at} t{at + 100}\nf t{at + 100}") == two_to_the(101)
}

test "a rule is forgotten once a path has passed the way to its early return" {
  blocks = List.filled_by(200, at => {
    "c{at} -> log{at} t{at} c{at + 1}\nlog{at} -> out{at}\nout{at}\nt{at} -> c{at + 1}\n"
  })

  // A return at each if but the first loses the half of its paths that ran the last one's block.
  expect count_of("function f\n{blocks.join("")}c200", 199, at => "t{at} out{at + 1}")
    == two_to_the(200).add(two_to_the(199))
}

test "the count is right with hundreds of rules open at once, and numbers of several limbs" (
  seed: u64,
) {
  var rng = random.new(seed)

  // Each of the first three ifs rules out some of the other 197.
  others = List.filled_by(197, at => at + 3)
  tied = List.filled_by(3, _ => others.filter(_ => rng.below(3) > 0))
  var rules_text = "", expected = Nat.zero()
  for first, later in tied {
    for other in later { rules_text.add("f t{first} t{other}\n") }
  }

  for run in 0..8 {
    free = others.count(
      other => [0, 1, 2].all(first => (run >> first) & 1 == 0 or not tied[first].has(other))
    )
    expected = expected.add(two_to_the(free + 1))
  }

  expect cut_and_remaining(ifs(200), rules_text).1.count == expected
}

test "counting stops at whichever part of its budget runs out" {
  inlined = Inlined { program: program.parse(ifs(20)), depth: 0, keeps_origins: true }
  crossed = rules.parse(inlined.program, List.filled_by(8, at => "f t{at} t{at + 12}\n").join(""))
  cut = inlined.cut(0)
  expect Remaining(cut, crossed, Budget { steps_left: 10_000 }) fails budget.TooTangled {}
  expect Remaining(cut, crossed, Budget { bytes_left: 50_000 }) fails budget.TooTangled {}

  // That's less memory than all the states take together.
  enough = Budget { steps_left: 100_000, bytes_left: 100_000 }
  expect Remaining(cut, crossed, enough).count == Nat.from_u64(3).pow(8).shl(5)
}
