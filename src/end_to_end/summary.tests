// `summary`. Its counts are compared with a model's in never.tests.
import server/scenarios { run_command, write_file }
import /src/samples { if_blocks, shop_graph, shop_runs }
import ./machine { printed, refused, with_files }

test "summary has a line for each function that -n allows, and a total of them all" with scenarios {
  with_files(shop_graph, shop_runs, () => {
    whole = printed([" 25%  checkout  3 of 12", " 50%  price  1 of 2", " 29%  in all  4 of 14"])
    expect run_command("summary graph runs") == whole
    expect run_command("summary graph runs -n 3") == whole
    expect run_command("summary graph runs -n 0") == printed([" 29%  in all  4 of 14"])
    expect run_command("summary graph runs -n -1").exit_code == 2
    expect run_command("summary graph - --inline 1 -n 1", input: shop_runs)
      == printed([" 20%  checkout  3 of 15", " 24%  in all  4 of 17"])
  })
}

// Each function is one switch, and is given as its name, its tested arms and all of its arms.
fn expect_summary_of_switches(switches: [(Str, Int, Int)], lines: [Str]) {
  var graph_file = "", runs = ""
  for (name, tested, total) in switches {
    arms = List.filled_by(total, arm => "a{arm}")
    graph_file.add("function {name}\ns -> {arms.join(" ")}\n{arms.join("\n")}\n")
    for arm in arms[..tested] { runs.add("trace t\n{name}:s {arm}\n") }
  }

  with_files(graph_file, runs, () => { expect run_command("summary graph runs") == printed(lines) })
}

test "summary rounds halves up, but goes by the exact shares" with scenarios {
  expect_summary_of_switches(
    [
      ("full", 2, 2),
      ("above", 12, 19),
      ("half_up", 5, 8),
      ("thirds", 2, 3),
      ("eighth", 1, 8),
      ("third", 1, 3),
    ],
    [
      " 13%  eighth  1 of 8",
      " 33%  third  1 of 3",
      " 63%  half_up  5 of 8",
      " 63%  above  12 of 19",
      " 67%  thirds  2 of 3",
      "100%  full  2 of 2",
      " 53%  in all  23 of 43",
    ],
  )
}

test "equal shares go by their untested paths, and then by the graph's order" with scenarios {
  expect_summary_of_switches(
    [
      ("zip", 1, 2),
      ("wide", 3, 6),
      ("one", 1, 1),
      ("add", 1, 2),
      ("three", 3, 3),
      ("small", 0, 2),
      ("big", 0, 5),
    ],
    [
      "  0%  big  0 of 5",
      "  0%  small  0 of 2",
      " 50%  wide  3 of 6",
      " 50%  zip  1 of 2",
      " 50%  add  1 of 2",
      "100%  one  1 of 1",
      "100%  three  3 of 3",
      " 43%  in all  9 of 21",
    ],
  )
}

test "neither a function's share nor the total is rounded to 0% or 100%" with scenarios {
  (percent, tested, total) = each((">99%", 199, 200), (" <1%", 1, 201))
  expect_summary_of_switches(
    [("f", tested, total)],
    ["{percent}  f  {tested} of {total}", "{percent}  in all  {tested} of {total}"],
  )
}

test "summary counts the paths that remain, and puts functions that have none last" with scenarios {
  dead = "function dead\nentry -> a b\na\nb\n"
  rules_text =
    "checkout member ship->courier\ncheckout entry collect\nprice entry->total\ndead entry"
  with_files(dead + shop_graph, shop_runs, rules_text, () => {
    expect run_command("summary graph runs --never rules") == printed([
      " 33%  checkout  3 of 9, 3 ruled out",
      "100%  price  1 of 1, 1 ruled out",
      "   -  dead  0 of 0, 2 ruled out",
      " 40%  in all  4 of 10, 6 ruled out",
    ])

    write_file("graph", "function gone\nentry\n{dead}")
    write_file("rules", "dead entry\ngone entry")
    expect run_command("summary graph --never rules") == printed([
      "   -  gone  0 of 0, 1 ruled out",
      "   -  dead  0 of 0, 2 ruled out",
      "   -  in all  0 of 0, 3 ruled out",
    ])
  })
}

test "summary gives a vast count exactly, and a total even for one function" with scenarios {
  with_files("function parse\n{if_blocks(70)}", () => {
    expect run_command("summary graph") == printed([
      "  0%  parse  0 of 1180591620717411303424",
      "  0%  in all  0 of 1180591620717411303424",
    ])
  })
}

test "summary prints nothing if a trace is wrong" with scenarios {
  with_files(shop_graph, shop_runs, () => {
    write_file("bad", "trace skips the items\n  checkout:entry guest ship post done\n")
    expect run_command("summary graph runs bad")
      == refused(1, "bad:2: trace skips the items: there's no edge from checkout:guest to ship")
  })
}
