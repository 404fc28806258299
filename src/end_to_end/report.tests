// `report`, with neither `--inline` nor `--never`.
import random
import server/scenarios { CommandResult, run_command, write_file }
import /src/model { random_model }
import /src/samples { clamp_graph, clamp_runs, scan_graph }
import ./machine { printed, refused, with_files }

test "report gives each function's coverage, and the total" with scenarios {
  with_files(clamp_graph, clamp_runs, () => {
    expect run_command("report graph runs runs -n 0") == printed([
      "main: 3 of 4 paths tested (75.00%)",
      "",
      "clamp: 1 of 4 paths tested (25.00%)",
      "",
      "In all, 4 of 8 paths tested (50.00%)",
    ])
    expect run_command("report graph -f clamp -n 0")
      == printed(["clamp: 0 of 4 paths tested (0.00%)"])
    expect run_command("report graph -f other") == refused(2, "there's no function other")

    write_file("dead", "function f\na\nb -> c\nc")
    expect run_command("report dead -n 0")
      == printed(["f: 0 of 1 path tested (0.00%)", "  Blocks that no path reaches: b c"])
  })
}

test "with no traces, report lists the top branches and the simplest paths" with scenarios {
  with_files(clamp_graph, clamp_runs, () => {
    expect run_command("report graph -f clamp -n 1") == printed([
      "clamp: 0 of 4 paths tested (0.00%)",
      "  Branches that multiply paths most:",
      "    x2.00  low (2 arms)",
      "  Untested paths with the fewest decisions:",
      "    0  low raise high lower out",
    ])
    expect run_command("report graph -n -1").exit_code == 2
  })
}

test "report says how to reach each suggestion from a test" with scenarios {
  with_files(clamp_graph, clamp_runs, () => {
    expect run_command("report graph runs") == printed([
      "main: 3 of 4 paths tested (75.00%)",
      "  Branches that multiply paths most:",
      "    x2.00  check (2 arms)",
      "  Untested paths closest to tested ones:",
      "    2  (again) check body (back to check)",
      "      like 0 (trace one small item), but take (start) -> (again) check",
      "",
      "clamp: 1 of 4 paths tested (25.00%)",
      "  Branches that multiply paths most:",
      "    x2.00  low (2 arms)",
      "    x2.00  high (2 arms)",
      "  Untested paths closest to tested ones:",
      "    0  low raise high lower out",
      "      like 1 (trace one small item), but take high -> lower",
      "    3  low high out",
      "      like 1 (trace one small item), but take low -> high",
      "    2  low high lower out",
      "      like 1 (trace one small item), but take low -> high, high -> lower",
      "",
      "In all, 4 of 8 paths tested (50.00%)",
    ])
  })
}

test "report suggests the paths that are farther away after the nearest" with scenarios {
  graph = """
    function clamp
      low -> raise high
      raise -> high
      high -> lower out
      lower -> out
      out -> log done
      log -> done
      done
      unused -> out
    """

  runs = "trace in range\nclamp:low high out done\ntrace logged\nclamp:low high out log done"
  with_files(graph, runs, () => {
    expect run_command("report graph runs -n 9") == printed([
      "clamp: 2 of 8 paths tested (25.00%)",
      "  Blocks that no path reaches: unused",
      "  Branches that multiply paths most:",
      "    x2.00  low (2 arms)",
      "    x2.00  high (2 arms)",
      "    x2.00  out (2 arms)",
      "  Untested paths closest to tested ones:",
      "    2  low raise high out log done",
      "      like 6 (trace logged), but take low -> raise",
      "    3  low raise high out done",
      "      like 7 (trace in range), but take low -> raise",
      "    4  low high lower out log done",
      "      like 6 (trace logged), but take high -> lower",
      "    5  low high lower out done",
      "      like 7 (trace in range), but take high -> lower",
      "    0  low raise high lower out log done",
      "      like 6 (trace logged), but take low -> raise, high -> lower",
      "    1  low raise high lower out done",
      "      like 7 (trace in range), but take low -> raise, high -> lower",
    ])
  })
}

test "with no traces, a loop's paths go by their decisions and then by number" with scenarios {
  with_files(scan_graph, () => {
    expect run_command("report graph -n 3") == printed([
      "scan: 0 of 6 paths tested (0.00%)",
      "  Branches that multiply paths most:",
      "    x1.50  head (2 arms)",
      "    x1.50  test (2 arms)",
      "  Untested paths with the fewest decisions:",
      "    2  entry head done",
      "    5  (again) head done",
      "    0  entry head test odd (back to head)",
    ])
  })
}

test "coverage, the untested paths and the suggested ones are the model's" (seed: u64)
    with scenarios {
  var rng = random.new(seed)
  model = random_model(edit rng)
  runs = List.filled_by(rng.below(8), _ => model.random_run(edit rng))
  taken = runs.flat_map(run => model.paths_taken(run))
  paths = model.paths()
  var untested = ""
  for number, path in paths {
    if not taken.has(path) { untested.add("{number}  {path.text()}\n") }
  }

  with_files(model.file(), model.trace_file(runs), () => {
    expect run_command("untested graph f runs -n 100000") == CommandResult { stdout: untested }
    tested = paths.count(path => taken.has(path))
    report = run_command("report graph runs -n 100000").stdout
    expect report.starts_with("f: {tested} of {paths.size} path")
    for number, path in paths {
      expect report.contains("\n    {number}  {path.text()}\n") == not taken.has(path)
    }
  })
}
