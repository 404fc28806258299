// Traces that take a path that `--never` rules out.
import random
import server/scenarios { run_command }
import /src/ruling { first_disproof, random_rules, rule_file }
import /src/samples { shop_graph, shop_rules, shop_runs, two_entries, vast_graph }
import /src/trial { Trial, random_trial }
import /src/world { run_file }
import ./machine { refused, with_files }

test "an unfinished path disproves a rule, even for a function that isn't asked about"
    with scenarios {
  runs = "{shop_runs}\ntrace courier is down\n  checkout:entry member items ship courier ..."
  with_files(shop_graph, runs, shop_rules, () => {
    command = each(
      "report graph",
      "report graph -f price",
      "untested graph price",
      "encode graph",
      "summary graph",
    )
    expect run_command("{command} runs --never rules --inline {each(0, 1)}")
      == refused(1, "rules:2: this happens in trace courier is down")
  })
}

test "a callee's loop doesn't hide a disproof, but the function's own parts two items"
    with scenarios {
  looping = "function f\ns -> a\na calls g -> a b\nb\nfunction g\nx -> x y\ny"
  runs = "trace twice\nf:s a x y a x y b\ntrace once\nf:s a x x y b"
  with_files(looping, runs, "f s b", () => {
    expect run_command("report graph runs --never rules --inline {each(0, 1)}")
      == refused(1, "rules:1: this happens in trace once")
  })
}

test "a path that only an expansion has disproves a rule, though it isn't asked about"
    with scenarios {
  runs = "trace straight through\nf:entry x y out"
  with_files(two_entries, runs, "# Only an expansion has this path.\nf entry out", () => {
    expect run_command("report graph runs -f spin --inline 1 --never rules")
      == refused(1, "rules:2: this happens in trace straight through")
  })
}

test "a disproof is reported in place of a refusal of --inline" with scenarios {
  with_files(vast_graph, "trace crash\nmain:a ...", "main a", () => {
    command = each(
      "report graph",
      "report graph -f f0",
      "untested graph main",
      "encode graph",
      "summary graph",
    )
    expect run_command("{command} runs --inline 255 --never rules")
      == refused(1, "rules:1: this happens in trace crash")
  })
}

test "every command finds the model's first disproof, and encode is otherwise unchanged" (seed: u64)
    with scenarios {
  var rng = random.new(seed)
  depth = rng.below(4)
  Trial { world, runs, .. } =
    random_trial(edit rng, depth, run_count: 1 + rng.below(6), most_blocks: 20)
  drawn = random_rules(world, edit rng, 1 + rng.below(4))
  named = "f{rng.below(world.models.size)}"
  with_files(world.file(), run_file(runs), rule_file(drawn), () => {
    (at, line) = first_disproof(world, drawn, runs, depth) else {
      expect run_command("encode graph runs --inline {depth} --never rules")
        == run_command("encode graph runs --inline {depth}")
      return
    }

    for command in [
      "report graph",
      "report graph -f {named}",
      "untested graph {named}",
      "encode graph",
      "summary graph",
    ] {
      expect run_command("{command} runs --inline {depth} --never rules")
        == refused(1, "rules:{line}: this happens in trace t{at}")
    }
  })
}
