// `untested`, `list`, `decode` and `encode`, with neither `--inline` nor `--never`.
import server/scenarios { CommandResult, run_command }
import /src/samples { clamp_graph, clamp_runs, shop_graph }
import ./machine { printed, refused, with_files }

test "untested says that there are more only if there are" with scenarios {
  with_files(clamp_graph, clamp_runs, () => {
    expect run_command("untested graph main runs -n 1")
      == printed(["2  (again) check body (back to check)"])
    expect run_command("untested graph clamp runs -n 1").stderr
      == "pathnum: there are more, starting with --from 2\n"
  })
}

test "list prints paths in order, and says where it stopped" with scenarios {
  with_files(clamp_graph, clamp_runs, () => {
    expect run_command("list graph clamp") == printed([
      "0  low raise high lower out",
      "1  low raise high out",
      "2  low high lower out",
      "3  low high out",
    ])
    expect run_command("list graph clamp --from 3 -n 1") == printed(["3  low high out"])
    expect run_command("list graph clamp --from 4") == printed([])
    expect run_command("list graph clamp --from 1 -n 1") == CommandResult {
      stdout: "1  low raise high out\n",
      stderr: "pathnum: there are more, starting with --from 2\n",
    }
  })
}

test "decode prints each path, or nothing if a number is wrong" with scenarios {
  with_files(clamp_graph, clamp_runs, () => {
    expect run_command("decode graph main 2 01")
      == printed(["2  (again) check body (back to check)", "1  entry check done"])
    expect run_command("decode graph main 0 4")
      == refused(2, "main has no path 4, since its numbers are below 4")
    expect run_command("decode graph main -1") == refused(2, "-1 isn't a path number")
    expect run_command("decode graph other 0") == refused(2, "there's no function other")
  })
}

test "decode refuses the first number that's past a loop's paths" with scenarios {
  with_files(shop_graph, () => {
    expect run_command("decode graph checkout 0 12")
      == refused(2, "checkout has no path 12, since its numbers are below 12")
  })
}

test "encode prints the paths of each call" with scenarios {
  with_files(clamp_graph, clamp_runs, () => {
    expected = printed([
      "trace empty list",
      "  main 1  entry check done",
      "trace one small item",
      "  main 0  entry check body (back to check)",
      "  main 3  (again) check done",
      "  clamp 1  low raise high out",
    ])
    expect run_command("encode graph runs") == expected
    expect run_command("encode graph -", input: clamp_runs) == expected
  })
}
