// The command line and the exit codes. The tests of each command's answers are in end_to_end/.
import random
import server/scenarios { run_command, start_command, write_file }
import ./samples { clamp_graph, clamp_runs, price_graph, shop_graph, shop_runs }
import ./end_to_end/machine { refused, with_files }

test "a graph that's wrong or missing is reported" with scenarios {
  with_files(clamp_graph, clamp_runs, () => {
    write_file("typo", "function f\n  a -> b\n")
    expect run_command("list typo f") == refused(1, "typo:2: f has no block b")
    expect run_command("list missing f") == refused(2, "missing: no such file or folder")
    expect run_command("--help").stdout.contains("usage")
  })
}

test "a reader that goes away ends the tool with 141" with scenarios {
  with_files(clamp_graph, clamp_runs, () => {
    process = start_command("list graph main")
    process.close_output()
    expect process.wait_for_exit(1m) == 141
  })
}

test "the help doesn't offer to repeat --never" with scenarios {
  with_files(clamp_graph, clamp_runs, () => {
    help = run_command(each("--help", "report -h", "help list"))
    expect help.exit_code == 0
    expect help.stdout.contains("  rule out the paths that this file says can't happen\n")
  })
}

test "a second --never is refused, and doesn't drop the first" with scenarios {
  with_files(price_graph, "trace sale\nprice:entry sale total\n", "price sale\n", () => {
    write_file("more", "price entry->total\n")
    expect run_command("summary graph runs --never rules --never more")
      == refused(2, "--never can only be given once")
  })
}

// The file `rules` has a mistake, so a command that answers has ignored it.
test "no rules file is ignored, wherever and however it's given" (seed: u64) with scenarios {
  var rng = random.new(seed)
  commands: List<List<Text>> = [
    ["report", "graph", "runs", "-f price -f checkout"],
    ["summary", "graph", "-n 1 -n 2"],
    ["untested", "graph", "price", "runs"],
    ["list", "graph", "price", "--inline 1 --inline 2"],
    ["decode", "graph", "price", "0"],
    ["encode", "graph", "runs"],
    ["report", "missing"],
  ]

  with_files(shop_graph, shop_runs, "price nowhere\n", () => {
    write_file("empty", "")
    for command in commands {
      others = List.filled_by(rng.below(3), _ => ["rules", "empty", "missing"][rng.below(3)])
      var words = copy command
      for file in others + ["rules"] {
        words.insert(rng.below(words.size + 1), "--never{[" ", "="][rng.below(2)]}{file}")
      }

      expect run_command(words.join(" "))
        == if not others.is_empty() {
          refused(2, "--never can only be given once")
        } else if command.has("missing") {
          refused(2, "missing: no such file or folder")
        } else {
          refused(1, "rules:1: price has no block nowhere")
        }
    }
  })
}
