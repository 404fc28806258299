// The paths that `--never` rules out, and those that remain.
import random
import server/scenarios { CommandResult, run_command, write_file }
import /src/ranking { Counts, model_summary }
import /src/ruling { first_disproof, first_line_met, random_rules, rule_file }
import /src/samples { if_blocks, scan_graph, shop_graph, shop_rules, shop_runs }
import /src/trial { Trial, random_trial }
import /src/world { run_file }
import ./machine { printed, refused, suggestions_in, with_files }

test "every command rejects a wrong rule, even for a function that it isn't about" with scenarios {
  with_files(shop_graph, shop_runs, "price sale\ncheckout guest member->ship\n", () => {
    command = each(
      "report graph -f price",
      "untested graph price runs",
      "list graph price",
      "decode graph price 0",
      "encode graph runs",
      "summary graph",
    )
    expect run_command("{command} --never rules")
      == refused(1, "rules:2: checkout has no edge member->ship")
    expect run_command("{command} --never missing") == refused(2, "missing: no such file or folder")
  })
}

test "list and decode show a ruled-out path, and name the first rule that it meets" with scenarios {
  rules_text = [
    "checkout (again) add->items",
    "",
    "checkout collect guest",
    "checkout entry ship->collect",
    "checkout member guest",
  ].join("\r\n")

  with_files(shop_graph, rules: rules_text, () => {
    expect run_command("list graph checkout --never rules") == printed([
      "0  entry member items add (back to items)",
      "1  entry member items ship post done",
      "2  entry member items ship courier done",
      "3  entry member items ship collect done  # ruled out by line 4",
      "4  entry guest items add (back to items)",
      "5  entry guest items ship post done",
      "6  entry guest items ship courier done",
      "7  entry guest items ship collect done  # ruled out by line 3",
      "8  (again) items add (back to items)  # ruled out by line 1",
      "9  (again) items ship post done",
      "10  (again) items ship courier done",
      "11  (again) items ship collect done",
    ])
    expect run_command("decode graph checkout 7 6 --never rules") == printed([
      "7  entry guest items ship collect done  # ruled out by line 3",
      "6  entry guest items ship courier done",
    ])
  })
}

test "decode keeps the order of its numbers, and counts a comment among the lines" with scenarios {
  rules_text = """
    # Members are always posted to, and nobody collects an empty order.
    checkout member ship->courier
    checkout entry collect
    """

  with_files(shop_graph, rules: rules_text, () => {
    expect run_command("decode graph checkout 11 03 6 2 --never rules") == printed([
      "11  (again) items ship collect done",
      "3  entry member items ship collect done  # ruled out by line 3",
      "6  entry guest items ship courier done",
      "2  entry member items ship courier done  # ruled out by line 2",
    ])
  })
}

test "any part of a block counts as it, but a callee's loop isn't its caller's" with scenarios {
  looping = "function f\na calls g -> a b\nb\nfunction g\nx -> x y\ny"
  with_files(looping, rules: "f (again) b\nf a a->b", () => {
    expect run_command("list graph f --from 4 --inline 1 --never rules") == printed([
      "4  (again) a a/g:x a/g:y a+1 (back to a)",
      "5  (again) a a/g:x a/g:y a+1 b  # ruled out by line 1",
      "6  (again) a/g:x (back to a/g:x)",
      "7  (again) a/g:x a/g:y a+1 (back to a)",
      "8  (again) a/g:x a/g:y a+1 b  # ruled out by line 2",
    ])
  })
}

test "list and decode keep each path's number, and mark the model's paths" (seed: u64)
    with scenarios {
  var rng = random.new(seed)
  depth = rng.below(4)
  Trial { world, expansions, .. } = random_trial(edit rng, depth, run_count: 0, most_blocks: 0)
  drawn = random_rules(world, edit rng, rng.below(16))
  with_files(world.file(), rules: rule_file(drawn), () => {
    for function, expansion in expansions {
      var listed = "", numbers = ""
      for number, path in expansion.model.paths() {
        listed.add("{number}  {expansion.text(path)}")
        if first_line_met(drawn, expansion, path) is some(line) {
          listed.add("  # ruled out by line {line}")
        }

        listed.add("\n")
        numbers.add(" {number}")
      }

      for command in ["list graph f{function} -n 100000", "decode graph f{function}{numbers}"] {
        expect run_command("{command} --inline {depth} --never rules")
          == CommandResult { stdout: listed }
      }
    }
  })
}

test "report counts the paths that remain, even if there are none" with scenarios {
  graph = "{scan_graph}\nfunction dead\na -> b c\nb\nc"
  runs = "trace two items\nscan:entry head test odd head test even head done"
  with_files(graph, runs, "scan entry even\nscan (again) odd\nscan entry done\ndead a", () => {
    expect run_command("report graph runs -n 1 --never rules") == printed([
      "scan: 3 of 3 paths tested (100.00%), 3 ruled out",
      "  Branches that multiply paths most:",
      "    x1.50  head (2 arms)",
      "",
      "dead: 0 of 0 paths tested, 2 ruled out",
      "  Branches that multiply paths most:",
      "    x2.00  a (2 arms)",
      "",
      "In all, 3 of 3 paths tested (100.00%), 5 ruled out",
    ])
  })
}

// 100 ifs in a row, a trace that skips them all, and rules that no two neighbors both run.
fn with_tied_ifs(scene: fn()) {
  runs = "trace none\nf:{List.filled_by(101, at => "c{at}").join(" ")}"
  rules_text = List.filled_by(99, at => "f t{at} t{at + 1}\n").join("")
  with_files("function f\n{if_blocks(100)}", runs, rules_text, scene)
}

test "a vast number of paths is counted exactly" with scenarios {
  with_tied_ifs(() => {
    expect run_command("report graph runs -n 0 --never rules") == printed([
      "f: 1 of 927372692193078999176 paths tested (<0.01%), 1267650599300856709303624206200 ruled out",
    ])
  })
}

test "untested skips ruled-out paths, which a rule finds in each copy by itself" with scenarios {
  calls_graph = """
    function main
      a calls g g -> b c
      b -> c
      c
    function g
      s -> x m
      x -> m
      m -> y e
      y
      e
    """

  runs = "trace one\nmain:a g:s x m e g:s m y main:c"
  with_files(calls_graph, runs, "g x y\ng s->m e\nmain a->b", () => {
    expect run_command("untested graph main runs --inline 1 --never rules") == printed([
      "11  a a/g:s a/g:x a/g:m a/g:e a+1 a+1/g:s a+1/g:x a+1/g:m a+1/g:e a+2 c",
      "19  a a/g:s a/g:m a/g:y a+1 a+1/g:s a+1/g:x a+1/g:m a+1/g:e a+2 c",
      "21  a a/g:s a/g:m a/g:y a+1 a+1/g:s a+1/g:m a+1/g:y a+2 c",
    ])
    expect run_command("untested graph main runs --inline 1 --never rules -n 1").stderr
      == "pathnum: there are more, starting with --from 19\n"
    expect run_command("untested graph main runs --inline 1 --never rules -n 3").stderr == ""
  })
}

test "untested jumps over a vast number of ruled-out paths" with scenarios {
  with_tied_ifs(() => {
    start = List.filled_by(49, at => "c{2 * at} t{2 * at} c{2 * at + 1}").join(" ")
    expect run_command("untested graph f runs -n 2 --never rules") == CommandResult {
      stdout: printed([
        "422550200076076467165567735125  {start} c98 t98 c99 c100",
        "422550200076076467165567735126  {start} c98 c99 t99 c100",
      ]).stdout,
      stderr: "pathnum: there are more, starting with --from 422550200076076467165567735127\n",
    }
  })
}

test "report suggests only paths that remain, and keeps the whole graph's factors" with scenarios {
  with_files(shop_graph, shop_runs, shop_rules, () => {
    expect run_command("report graph runs -n 3 --never rules") == printed([
      "checkout: 3 of 9 paths tested (33.33%), 3 ruled out",
      "  Branches that multiply paths most:",
      "    x2.00  ship (3 arms)",
      "    x1.50  entry (2 arms)",
      "    x1.33  items (2 arms)",
      "  Untested paths closest to tested ones:",
      "    4  entry guest items add (back to items)",
      "      like 0 (trace member buys a sale item), but take entry -> guest",
      "    5  entry guest items ship post done",
      "      like 6 (trace guest buys nothing), but take ship -> post",
      "    8  (again) items add (back to items)",
      "      like 0 (trace member buys a sale item), but take (start) -> (again) items",
      "",
      "price: 1 of 2 paths tested (50.00%)",
      "  Branches that multiply paths most:",
      "    x2.00  entry (2 arms)",
      "  Untested paths closest to tested ones:",
      "    1  entry total",
      "      like 0 (trace member buys a sale item), but take entry -> total",
      "",
      "In all, 4 of 11 paths tested (36.36%), 3 ruled out",
    ])
  })
}

test "each path is just one of tested, untested and ruled out, as in the model" (seed: u64)
    with scenarios {
  var rng = random.new(seed)
  depth = rng.below(4)
  trial = random_trial(edit rng, depth, run_count: rng.below(4), most_blocks: 30)
  Trial { world, expansions, runs } = trial
  drawn = random_rules(world, edit rng, 12)
    .filter(rule => first_disproof(world, [rule], runs, depth) is none)
  limit = 1 + rng.below(12)

  with_files(world.file(), run_file(runs), rule_file(drawn), () => {
    options = "--inline {depth} --never rules"
    var sections = List<Text>(), counts = List<Counts>()
    for function, expansion in expansions {
      paths = expansion.model.paths()
      is_kept = paths.map(path => first_line_met(drawn, expansion, path) is none)
      tested = trial.tested(function).keys()
      untested = expansion.model.ranked_untested(tested).filter(row => is_kept[row.number])
      lines = untested.map(row => (row.number, "{row.number}  {expansion.text(paths[row.number])}"))
      expect run_command("untested graph f{function} runs -n 100000 {options}")
        == CommandResult { stdout: lines.sorted().map(line => "{line.1}\n").join("") }

      report = run_command("report graph runs -f f{function} -n {limit} {options}").stdout
      ruled_out = paths.size - tested.size - untested.size
      expect report.starts_with("f{function}: {tested.size} of {tested.size + untested.size} path")
      expect report.lines()[0]
        .ends_with(if ruled_out == 0 { "%)" } else { ", {ruled_out} ruled out" })
      expect suggestions_in(report).filter(line => not line.starts_with("like"))
        == lines.first_items(limit).map(line => line.1)
      sections.push(report)
      counts.push(Counts {
        name: "f{function}",
        tested: tested.size,
        untested: untested.size,
        ruled_out,
      })
    }

    whole = run_command("report graph runs -n {limit} {options}").stdout
    expect whole.cut_text("\nIn all, ").0 == sections.join("\n")
    expect run_command("summary graph runs -n {limit} {options}")
      == CommandResult { stdout: model_summary(counts, limit) }
  })
}

// In f, each of 20 ifs is tied to one that comes 20 later.
const tangled_rules = List.filled_by(20, at => "f t{at} t{at + 20}\n").join("")

// `main` calls f, and `other` doesn't.
fn with_tangled_rules(scene: fn()) {
  graph_file = "function other\na\nfunction main\na calls f\nfunction f\n{if_blocks(40)}"
  with_files(graph_file, "", tangled_rules, scene)
}

test "rules that are too tangled are refused by the commands that have to count them"
    with scenarios {
  with_tangled_rules(() => {
    (command, function) = each(
      ("report graph", "f"),
      ("untested graph f runs", "f"),
      ("report graph --inline 1", "main"),
      ("summary graph -n 0", "f"),
      ("summary graph --inline 1", "main"),
    )
    expect run_command("{command} --never rules")
      == refused(2, "the rules are too tangled to count the paths of {function}")
  })
}

test "rules that are too tangled are refused in a graph of one function" with scenarios {
  with_files("function f\n{if_blocks(40)}", rules: tangled_rules, () => {
    expect run_command("summary graph -n 0 --never rules")
      == refused(2, "the rules are too tangled to count the paths of f")
  })
}

test "tangled rules don't stop the commands that don't count them" with scenarios {
  with_tangled_rules(() => {
    expect run_command("report graph -f main -n 0 --never rules")
      == printed(["main: 0 of 1 path tested (0.00%)"])
    expect run_command("decode graph f 0 --never rules").stdout
      .ends_with("  # ruled out by line 1\n")
    expect run_command("list graph f -n 1 --never rules").stdout
      .ends_with("  # ruled out by line 1\n")
    expect run_command("encode graph runs --never rules") == printed([])
  })
}

test "a mistake in a trace is reported in place of tangled rules" with scenarios {
  with_tangled_rules(() => {
    write_file("runs", "trace wrong\nother:a a")
    command = each("report graph", "summary graph", "untested graph f")
    expect run_command("{command} runs --never rules --inline {each(0, 1)}")
      == refused(1, "runs:2: trace wrong: a comes after other has returned")
  })
}
