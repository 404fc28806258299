import random
import ./model { Model }
import ./ruling { ModelRule, first_disproof, rule_file }
import ./samples { two_entries }
import ./world { World, run_file }

fn outcome(graph_file: Str, trace_file: Str, rules_text: Str, depth: u8) -> Text {
  parsed = program.parse(graph_file)
  study = Study(parsed, depth, rules.parse(parsed, rules_text))
  var checker = Checker(study)
  {
    traces.parse(parsed, trace_file, trace => checker.check(trace))
    checker.finish()
  } catch Disproof(disproof) {
    return "{disproof.line} {disproof.trace_name}"
  }

  "none"
}

test "a path that only an expansion has disproves a rule, and in its turn" {
  runs = "trace first\nf:entry x y out\ntrace second\nf:entry stuck ..."
  expect outcome(two_entries, runs, "f entry out", 0) == "none"
  expect outcome(two_entries, runs, "f entry out", 1) == "1 first"
  expect outcome(two_entries, runs, "f stuck\nf entry out", 1) == "2 first"
  expect outcome(two_entries, runs, "f entry out\nf (again) y", 1) == "1 first"
  expect outcome(two_entries, runs, "f (again) y\nf entry out", 1) == "1 first"
}

fn is_knotted(blocks: Str) -> Bool {
  has_loop_with_several_entries(program.parse("function f\n{blocks}").function(0))
}

test is_knotted {
  "a -> a b\nb -> c a\nc -> b"  => false
  "a -> b c\nb -> c\nc -> b"    => true
  "a\nd -> b c\nb -> c\nc -> b" => false
}

// f0 calls f1, whose edges lead anywhere. Some of its blocks call f2, which may call f3, which
// never returns.
fn knotted_world(edit rng: random.Rng) -> World {
  knot = List.filled_by(6, block => {
    var targets: List<Int> = [1, 2, 3, 4, 5]
    rng.shuffle(edit targets)
    copy targets.first_items(if block == 5 { 0 } else { 2 })
  })

  World {
    models: [
      Model { successors: [[]] },
      Model { successors: knot },
      Model { successors: [[]] },
      Model { successors: [[0]] },
    ],
    calls: [
      [[1]],
      List.filled_by(6, block => if block > 0 and rng.below(4) == 0 {
        [2 + rng.below(2)]
      } else {
        []
      }),
      [[3]],
      [[]],
    ],
  }
}

test "the disproof is the model's, where calls that never return move a loop's cut" (seed: u64) {
  var rng = random.new(seed)
  world = knotted_world(edit rng)
  depth = 1 + rng.below(3)
  runs = List.filled_by(4, _ => world.random_run(edit rng, 12))
  for first in ["(again)", "b0", "b1", "b2"] {
    for second in 3..6 {
      drawn = [ModelRule { function: 1, items: [first, "b{second}"] }]
      expected = first_disproof(world, drawn, runs, depth).map(((at, line)) => "{line} t{at}")
      expect outcome(world.file(), run_file(runs), rule_file(drawn), u8(depth))
        == (expected else "none")
    }
  }
}
