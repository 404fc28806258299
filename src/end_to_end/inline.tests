// Paths that run through calls, with `--inline`.
import random
import server/scenarios { CommandResult, run_command }
import /src/expansion { paths_of_calls }
import /src/samples { clamp_graph, clamp_runs }
import /src/trial { Trial, random_trial }
import /src/world { run_file }
import ./machine { printed, suggestions_in, with_files }

test "with --inline, a function's paths run through its calls" with scenarios {
  with_files(clamp_graph, clamp_runs, () => {
    expect run_command("report graph runs --inline 1 -n 0") == printed([
      "main: 3 of 10 paths tested (30.00%)",
      "",
      "clamp: 1 of 4 paths tested (25.00%)",
      "",
      "In all, 4 of 14 paths tested (28.57%)",
    ])

    through_clamp = "body/clamp:low body/clamp:raise body/clamp:high body/clamp:out"
    line = "1  entry check body {through_clamp} body+1 (back to check)"
    expect run_command("encode graph runs --inline 1").stdout.contains("\n  main {line}\n")
    expect run_command("--inline 1 decode graph main 1") == printed([line])
  })
}

test "with --inline, a block named a+1 isn't printed like the rest of a" with scenarios {
  graph = "function f\ns -> a a+1\na calls g g\na+1 calls g\nfunction g\nx -> x y\ny"
  with_files(graph, () => {
    expect run_command("decode graph f 8 10 --inline 1") == printed([
      "8  (again) a+1/g:x (back to a+1/g:x)",
      `10  (again) "a+1"/g:x (back to "a+1"/g:x)`,
    ])
  })
}

test "with --inline, list quotes every part of a block named a+1" with scenarios {
  with_files("function f\ns -> a a+1\na calls g\na+1 calls g\nfunction g\nx -> y z\ny\nz", () => {
    expect run_command("list graph f --inline 1 --from 1 -n 2") == CommandResult {
      stdout: printed(["1  s a a/g:x a/g:z a+1", `2  s "a+1" "a+1"/g:x "a+1"/g:y "a+1"+1`]).stdout,
      stderr: "pathnum: there are more, starting with --from 3\n",
    }
  })
}

test "with --inline, encode gives each recursive call its own paths" with scenarios {
  graph = """
    function main
      entry calls walk -> done
      done
    function walk
      node -> kids leaf
      kids calls walk walk
      leaf
    """

  runs = """
    trace whole tree
      main:entry walk:node kids node leaf node leaf main:done
    trace crash
      main:entry walk:node kids node leaf node leaf ...
    """

  with_files(graph, runs, () => {
    expect run_command("encode graph runs --inline 2") == printed([
      "trace whole tree",
      "  main 0  entry entry/walk:node entry/walk:kids entry+1 done",
      "  walk 0  node kids",
      "  walk 1  node leaf",
      "  walk 1  node leaf",
      "trace crash",
      "  walk 1  node leaf",
    ])
  })
}

test "with --inline, the paths, coverage and suggestions are the model's" (seed: u64)
    with scenarios {
  var rng = random.new(seed)
  depth = 1 + rng.below(3)
  trial = random_trial(edit rng, depth, run_count: rng.below(8), most_blocks: 40)
  limit = 1 + rng.below(12)

  with_files(trial.world.file(), run_file(trial.runs), () => {
    for function, expansion in trial.expansions {
      paths = expansion.model.paths()
      listed = List.filled_by(paths.size, number => "{number}  {expansion.text(paths[number])}")
      tested = trial.tested(function)

      var untested = "", suggested = List<Text>()
      for number, line in listed {
        if not tested.has(number) { untested.add("{line}\n") }
      }

      for path in expansion.model.ranked_untested(tested.keys()).first_items(limit) {
        suggested.push(listed[path.number])
        if path.nearest is some(near) { suggested.push("like {near} (trace t{tested[near]})") }
      }

      expect run_command("list graph f{function} -n 100000 --inline {depth}")
        == CommandResult { stdout: listed.join("\n") + "\n" }
      expect run_command("untested graph f{function} runs -n 100000 --inline {depth}")
        == CommandResult { stdout: untested }

      report = run_command("report graph runs -f f{function} -n {limit} --inline {depth}").stdout
      expect report.starts_with("f{function}: {tested.size} of {paths.size} path")
      expect suggestions_in(report) == suggested
    }
  })
}

test "encode keeps the calls' order, and a whole report is its functions' reports" (seed: u64)
    with scenarios {
  var rng = random.new(seed)
  depth = rng.below(4)
  Trial { world, expansions, runs } =
    random_trial(edit rng, depth, run_count: rng.below(8), most_blocks: 40)
  paths = expansions.map(expansion => expansion.model.paths())
  trace_file = run_file(runs)
  var encoded = ""
  for at, run in runs {
    encoded.add("trace t{at}\n")
    for call in paths_of_calls(expansions, run) {
      for path in call.paths {
        number = paths[call.function].find(path) else panic("a run takes listed paths")
        encoded.add("  f{call.function} {number}  {expansions[call.function].text(path)}\n")
      }
    }
  }

  with_files(world.file(), trace_file, () => {
    expect run_command("encode graph runs - --inline {depth}", input: trace_file)
      == CommandResult { stdout: encoded.repeat(2) }

    sections = List.filled_by(world.models.size, function => {
      run_command("report graph runs -f f{function} --inline {depth}").stdout
    })

    whole = run_command("report graph - --inline {depth}", input: trace_file).stdout
    expect whole.cut_text("\nIn all, ").0 == sections.join("\n")
  })
}
