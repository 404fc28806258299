// These tests run the real main on a simulated machine.
import random
import tasks
import server/scenarios { CommandResult, run_command, start_command, write_file }
import ./expansion { deepest_fit, expand, paths_of_calls }
import ./model { random_model }
import ./ranking { Counts, model_summary }
import ./ruling { first_disproof, first_line_met, random_rules, rule_file }
import ./world { World, random_world, tangled_world }

const graph = """
  function main
    entry -> check
    check -> body done
    body calls clamp -> check
    done

  function clamp
    low -> raise high
    raise -> high
    high -> lower out
    lower -> out
    out
  """

const sample_runs = """
  trace empty list
    main:entry check done
  trace one small item
    main:entry check body
    clamp:low raise high out
    main:check done
  """

// Runs a test's commands on a machine that starts with the graph and the traces.
fn with_tool(scene: fn()) {
  scenarios.run(main, autostart: false, files: [("graph", graph), ("runs", sample_runs)], scene)
}

fn printed(lines: [Str]) -> CommandResult {
  CommandResult { stdout: lines.map(line => "{line}\n").join("") }
}

fn refused(exit_code: u8, message: Str) -> CommandResult {
  CommandResult { exit_code, stderr: "pathnum: {message}\n" }
}

test "report gives each function's coverage, and the total" with scenarios {
  with_tool(() => {
    expect run_command("report graph runs runs -n 0") == printed([
      "main: 3 of 4 paths tested (75.00%)",
      "",
      "clamp: 1 of 4 paths tested (25.00%)",
      "",
      "In all, 4 of 8 paths tested (50.00%)",
    ])
    expect run_command("report graph -f clamp -n 0")
      == printed(["clamp: 0 of 4 paths tested (0.00%)"])
    expect run_command("report graph -f other") == refused(2, "there's no function other")

    write_file("dead", "function f\na\nb -> c\nc")
    expect run_command("report dead -n 0")
      == printed(["f: 0 of 1 path tested (0.00%)", "  Blocks that no path reaches: b c"])
  })
}

test "with no traces, report lists the top branches and the simplest paths" with scenarios {
  with_tool(() => {
    expect run_command("report graph -f clamp -n 1") == printed([
      "clamp: 0 of 4 paths tested (0.00%)",
      "  Branches that multiply paths most:",
      "    x2.00  low (2 arms)",
      "  Untested paths with the fewest decisions:",
      "    0  low raise high lower out",
    ])
    expect run_command("report graph -n -1").exit_code == 2
  })
}

test "report says how to reach each suggestion from a test" with scenarios {
  with_tool(() => {
    expect run_command("report graph runs") == printed([
      "main: 3 of 4 paths tested (75.00%)",
      "  Branches that multiply paths most:",
      "    x2.00  check (2 arms)",
      "  Untested paths closest to tested ones:",
      "    2  (again) check body (back to check)",
      "      like 0 (trace one small item), but take (start) -> (again) check",
      "",
      "clamp: 1 of 4 paths tested (25.00%)",
      "  Branches that multiply paths most:",
      "    x2.00  low (2 arms)",
      "    x2.00  high (2 arms)",
      "  Untested paths closest to tested ones:",
      "    0  low raise high lower out",
      "      like 1 (trace one small item), but take high -> lower",
      "    3  low high out",
      "      like 1 (trace one small item), but take low -> high",
      "    2  low high lower out",
      "      like 1 (trace one small item), but take low -> high, high -> lower",
      "",
      "In all, 4 of 8 paths tested (50.00%)",
    ])
  })
}

test "coverage, the untested paths and the suggested ones are the model's" (seed: u64)
    with scenarios {
  var rng = random.new(seed)
  model = random_model(edit rng)
  runs = List.filled_by(rng.below(8), _ => model.random_run(edit rng))
  taken = runs.flat_map(run => model.paths_taken(run))
  paths = model.paths()
  var untested = ""
  for number, path in paths {
    if not taken.has(path) { untested.add("{number}  {path.text()}\n") }
  }

  with_tool(() => {
    write_file("graph", model.file())
    write_file("runs", model.trace_file(runs))
    expect run_command("untested graph f runs -n 100000") == CommandResult { stdout: untested }
    tested = paths.count(path => taken.has(path))
    report = run_command("report graph runs -n 100000").stdout
    expect report.starts_with("f: {tested} of {paths.size} path")
    for number, path in paths {
      expect report.contains("\n    {number}  {path.text()}\n") == not taken.has(path)
    }
  })
}

test "untested says that there are more only if there are" with scenarios {
  with_tool(() => {
    expect run_command("untested graph main runs -n 1")
      == printed(["2  (again) check body (back to check)"])
    expect run_command("untested graph clamp runs -n 1").stderr
      == "pathnum: there are more, starting with --from 2\n"
  })
}

test "list prints paths in order, and says where it stopped" with scenarios {
  with_tool(() => {
    expect run_command("list graph clamp") == printed([
      "0  low raise high lower out",
      "1  low raise high out",
      "2  low high lower out",
      "3  low high out",
    ])
    expect run_command("list graph clamp --from 3 -n 1") == printed(["3  low high out"])
    expect run_command("list graph clamp --from 4") == printed([])
    expect run_command("list graph clamp --from 1 -n 1") == CommandResult {
      stdout: "1  low raise high out\n",
      stderr: "pathnum: there are more, starting with --from 2\n",
    }
  })
}

test "decode prints each path, or nothing if a number is wrong" with scenarios {
  with_tool(() => {
    expect run_command("decode graph main 2 01")
      == printed(["2  (again) check body (back to check)", "1  entry check done"])
    expect run_command("decode graph main 0 4")
      == refused(2, "main has no path 4, since its numbers are below 4")
    expect run_command("decode graph main -1") == refused(2, "-1 isn't a path number")
    expect run_command("decode graph other 0") == refused(2, "there's no function other")
  })
}

test "encode prints the paths of each call" with scenarios {
  with_tool(() => {
    expected = printed([
      "trace empty list",
      "  main 1  entry check done",
      "trace one small item",
      "  main 0  entry check body (back to check)",
      "  main 3  (again) check done",
      "  clamp 1  low raise high out",
    ])
    expect run_command("encode graph runs") == expected
    expect run_command("encode graph -", input: sample_runs) == expected
  })
}

test "with --inline, a function's paths run through its calls" with scenarios {
  with_tool(() => {
    expect run_command("report graph runs --inline 1 -n 0") == printed([
      "main: 3 of 10 paths tested (30.00%)",
      "",
      "clamp: 1 of 4 paths tested (25.00%)",
      "",
      "In all, 4 of 14 paths tested (28.57%)",
    ])

    through_clamp = "body/clamp:low body/clamp:raise body/clamp:high body/clamp:out"
    line = "1  entry check body {through_clamp} body+1 (back to check)"
    expect run_command("encode graph runs --inline 1").stdout.contains("\n  main {line}\n")
    expect run_command("--inline 1 decode graph main 1") == printed([line])
  })
}

test "with --inline, a block named a+1 isn't printed like the rest of a" with scenarios {
  with_tool(() => {
    write_file("graph", "function f\ns -> a a+1\na calls g g\na+1 calls g\nfunction g\nx -> x y\ny")
    expect run_command("decode graph f 8 10 --inline 1") == printed([
      "8  (again) a+1/g:x (back to a+1/g:x)",
      `10  (again) "a+1"/g:x (back to "a+1"/g:x)`,
    ])
  })
}

// Draws programs until one has a call to expand, and few enough paths for the model to list.
fn small_world(edit rng: random.Rng, depth: Int) -> World {
  loop {
    world = random_world(edit rng, most_blocks: 4)
    sizes = List.filled_by(world.models.size, at => expand(world, at, depth).stacks.size)
    if sizes[0] > expand(world, 0, 0).stacks.size and sizes.all(size => size <= 24) { return world }
  }
}

// A report's suggestions, without the decisions to change.
fn suggestions_in(report: Str) -> List<Text> {
  list = report.cut_text("  Untested paths").1 else return []
  list.lines()[1..].map(line => copy line.trim().cut_text(", but take").0)
}

test "with --inline, the paths, coverage and suggestions are the model's" (seed: u64)
    with scenarios {
  var rng = random.new(seed)
  depth = 1 + rng.below(3)
  world = small_world(edit rng, depth)
  expansions = List.filled_by(world.models.size, function => expand(world, function, depth))
  runs = List.filled_by(rng.below(8), _ => world.random_run(edit rng, 1 + rng.below(40)))
  limit = 1 + rng.below(12)

  with_tool(() => {
    write_file("graph", world.file())
    write_file("runs", List.filled_by(runs.size, at => runs[at].trace("t{at}")).join(""))
    for function, expansion in expansions {
      paths = expansion.model.paths()
      listed = List.filled_by(paths.size, number => "{number}  {expansion.text(paths[number])}")

      // Each tested path's number, and the first run that took it.
      var tested = Map<Int, Int>()
      for at, run in runs {
        for call in paths_of_calls(expansions, run).filter(call => call.function == function) {
          for path in call.paths {
            _ = tested.get_or_insert(paths.find(path) else panic("a run takes listed paths"), at)
          }
        }
      }

      var untested = "", suggested = List<Text>()
      for number, line in listed {
        if not tested.has(number) { untested.add("{line}\n") }
      }

      for path in expansion.model.ranked_untested(tested.keys()).first_items(limit) {
        suggested.push(listed[path.number])
        if path.nearest is some(near) { suggested.push("like {near} (trace t{tested[near]})") }
      }

      expect run_command("list graph f{function} -n 100000 --inline {depth}")
        == CommandResult { stdout: listed.join("\n") + "\n" }
      expect run_command("untested graph f{function} runs -n 100000 --inline {depth}")
        == CommandResult { stdout: untested }

      report = run_command("report graph runs -f f{function} -n {limit} --inline {depth}").stdout
      expect report.starts_with("f{function}: {tested.size} of {paths.size} path")
      expect suggestions_in(report) == suggested
    }
  })
}

test "encode keeps the calls' order, and a whole report is its functions' reports" (seed: u64)
    with scenarios {
  var rng = random.new(seed)
  depth = rng.below(4)
  world = small_world(edit rng, max(depth, 1))
  expansions = List.filled_by(world.models.size, function => expand(world, function, depth))
  paths = expansions.map(expansion => expansion.model.paths())
  runs = List.filled_by(rng.below(8), _ => world.random_run(edit rng, 1 + rng.below(40)))
  var trace_file = "", encoded = ""
  for at, run in runs {
    trace_file.add(run.trace("t{at}"))
    encoded.add("trace t{at}\n")
    for call in paths_of_calls(expansions, run) {
      for path in call.paths {
        number = paths[call.function].find(path) else panic("a run takes listed paths")
        encoded.add("  f{call.function} {number}  {expansions[call.function].text(path)}\n")
      }
    }
  }

  with_tool(() => {
    write_file("graph", world.file())
    write_file("runs", trace_file)
    expect run_command("encode graph runs - --inline {depth}", input: trace_file)
      == CommandResult { stdout: encoded.repeat(2) }

    sections = List.filled_by(world.models.size, function => {
      run_command("report graph runs -f f{function} --inline {depth}").stdout
    })

    whole = run_command("report graph - --inline {depth}", input: trace_file).stdout
    expect whole.cut_text("\nIn all, ").0 == sections.join("\n")
  })
}

// Functions named f0, f1 and so on, each of which calls the next twice. The last has these blocks.
fn doubling_calls(last: Int, blocks: Str) -> Text {
  callers = List.filled_by(last, at => "function f{at}\n  a calls f{at + 1} f{at + 1}\n")
  "{callers.join("")}function f{last}\n{blocks}\n"
}

// Exits with 102, as a program that's out of memory does, if it needs over 4 MB.
fn main_in_little_memory() -> u8 {
  tasks.isolated(limits: tasks.Limits { memory: 4 << 20 }, () => main()) catch tasks.StopReport(_) {
    102
  }
}

fn with_little_memory(graph_file: Str, scene: fn()) {
  scenarios.run(main_in_little_memory, autostart: false, files: [("graph", graph_file)], scene)
}

test "twenty large functions fit in the memory that one does" with scenarios {
  callers = List.filled_by(20, at => "function w{at}\n  a calls f0\n").join("")
  runs = List.filled_by(20, at => "trace t\nw{at}:a ...\n").join("")
  with_little_memory(doubling_calls(7, "a -> b c\nb\nc") + callers, () => {
    command = each("report graph -n 0 -f w0", "report graph -n 0", "encode graph -")
    expect run_command("{command} --inline 8", input: runs).exit_code == 0
  })
}

test "no command's memory grows with the functions that it numbers" (seed: u64) with scenarios {
  var rng = random.new(seed)

  // Each w calls f0 and another w, which makes it need about 1 MB. The traces come in any order.
  count = 16 + rng.below(8)
  blocks = random_model(edit rng, most_blocks: 5).file().trim_prefix("function f\n")
  callers = List.filled_by(count, at => "function w{at}\na calls w{rng.below(count)} f0\n")
  runs = List.filled_by(2 * count, _ => "trace t\nw{rng.below(count)}:a a ...\n").join("")
  with_little_memory(doubling_calls(7, blocks) + callers.join(""), () => {
    for command in [
      "list graph w0 -n 1",
      "decode graph w0 0",
      "untested graph w0 - -n 1",
      "encode graph -",
      "report graph - -n 1",
      "summary graph -",
    ] {
      expect run_command("{command} --inline 8", input: runs).exit_code == 0
    }
  })
}

fn too_large(
  depth: Int,
  function: Str,
  deepest: Int,
  limit: Str = "100000 blocks",
) -> CommandResult {
  excess = "--inline {depth} would add more than {limit} to {function}"
  refused(2, "{excess}; the most that fits is --inline {deepest}")
}

const vast_graph = "function main\n  a calls f0\n" + doubling_calls(70, "a")

test "a vast expansion is refused in little memory" with scenarios {
  with_little_memory(vast_graph, () => {
    expect run_command("report graph --inline 255") == too_large(255, "main", 14)
  })
}

test "only the functions that the traces enter can be too large to encode" with scenarios {
  with_little_memory(vast_graph, () => {
    expect run_command("encode graph - --inline 255", input: "trace small\nf69:a f70:a f70:a\n")
      == printed([
        "trace small",
        "  f69 0  a a/f70:a a+1 a+1/f70:a a+2",
        "  f70 0  a",
        "  f70 0  a",
      ])
  })
}

test "a mistake in a trace is reported in place of a refusal" with scenarios {
  with_little_memory(vast_graph, () => {
    write_file("runs", "trace crash\nmain:a ...\ntrace wrong\nf69:a nowhere\n")
    command = each(
      "report graph",
      "report graph -f main",
      "untested graph main",
      "encode graph",
      "summary graph",
    )
    mistake = "there's no edge from f69:a to nowhere, as the call to f70:a comes next"
    expect run_command("{command} runs --inline 255")
      == refused(1, "runs:4: trace wrong: {mistake}")
  })
}

test "an expansion may add 100,000 blocks, but not one more, even out of reach" with scenarios {
  with_tool(() => {
    write_file(
      "graph",
      """
        function fits
          a calls {"g ".repeat(20)}
        function over
          a calls {"g ".repeat(19)} g2
        function g
          a calls {"h ".repeat(51)}
        function g2
          a calls {"h ".repeat(51)}
          dead
        function h
          a calls {"i ".repeat(48)}
        function i
          a
        """,
    )
    expect run_command("report graph -f fits -n 0 --inline 3")
      == printed(["fits: 0 of 1 path tested (0.00%)"])
    expect run_command("list graph over --inline 3") == too_large(3, "over", 2)
  })
}

test "80 calls of an interpreter are refused in little memory" with scenarios {
  handlers = List.filled_by(256, at => "h{at}")
  blocks = handlers.map(handler => "{handler} -> {handlers.join(" ")} out\n").join("")
  with_little_memory(
    "function main\na calls {"run ".repeat(80)}\nfunction run\n{blocks}out",
    () => {
      expect run_command("summary graph --inline 1") == too_large(1, "main", 0, "200000 edges")
    },
  )
}

// `row` calls `run` 50 times, and that has 200 edges, one of which is written twice.
fn rows_graph(callers: Str, leaf_calls: Int) -> Text {
  ends = List.filled_by(19, at => "b{at}")
  middles = List.filled_by(10, at => "a{at}")
  """
    {callers}
    function row
      a calls {"run ".repeat(50)}
    function run
      s -> {middles.join(" ")} a0
      {middles.map(middle => "{middle} -> {ends.join(" ")}").join("\n")}
      b0 {if leaf_calls > 0 { "calls" } else { "" }} {"leaf ".repeat(leaf_calls)}
      {ends[1..].join("\n")}
    function leaf
      a
    function spare
      a
      dead -> a
    """
}

test "an expansion may add 200,000 edges, but not one more, even out of reach" with scenarios {
  rows = "row ".repeat(20)
  callers = "function fits\na calls {rows} -> b c\nb\nc\nfunction over\na calls {rows} spare"
  with_tool(() => {
    write_file("graph", rows_graph(callers, 0))
    count = Nat.from_u64(190).pow(1000).shl(1)
    expect run_command("report graph -f fits -n 0 --inline 2")
      == printed(["fits: 0 of {count} paths tested (0.00%)"])
    expect run_command("summary graph --inline 2") == too_large(2, "over", 1, "200000 edges")
  })
}

test "a refusal says blocks if both limits are passed, but its depth fits both" with scenarios {
  with_little_memory(rows_graph("function main\na calls {"row ".repeat(21)}", 40), () => {
    expect run_command("list graph main --inline 3") == too_large(3, "main", 1)
    expect run_command("list graph main --inline 2") == too_large(2, "main", 1, "200000 edges")
  })
}

test "every command refuses what's too large, and names the model's function and depth" (seed: u64)
    with scenarios {
  var rng = random.new(seed), world = tangled_world(edit rng, 12, 100)
  while deepest_fit(world, 0, 100_000, 200_000).both == 255 {
    world = tangled_world(edit rng, 12, 100)
  }

  functions = List.filled_by(12, function => Int(function))
  fits = functions.map(function => deepest_fit(world, function, 100_000, 200_000))
  depth = if rng.below(2) == 0 { fits[0].both + 1 + rng.below(3) } else { 255 }

  // Each command, with the functions that it has to number.
  entered = functions.filter(_ => rng.below(2) == 0)
  runs = entered.reversed().map(function => "trace t\nf{function}:b0 ...\n").join("")
  named = rng.below(12)
  commands: List<(Text, List<Int>)> = [
    ("report graph -", functions),
    ("summary graph - -n 1", functions),
    ("encode graph -", entered),
    ("report graph - -f f{named}", [named]),
    ("untested graph f{named} -", [named]),
    ("list graph f{named}", [named]),
    ("decode graph f{named} 0", [named]),
  ]

  with_little_memory(world.file(), () => {
    for (command, numbered) in commands {
      first = numbered.first_where(function => fits[function].both < depth) else continue
      deepest = numbered.map(function => fits[function].both).sorted()[0]
      limit = if fits[first].blocks < depth { "100000 blocks" } else { "200000 edges" }
      expect run_command("{command} --inline {depth}", input: runs)
        == too_large(depth, "f{first}", deepest, limit)
    }
  })
}

test "a test that died in a call finished neither that call's path nor its caller's"
    with scenarios {
  with_tool(() => {
    write_file("graph", "function f\na calls g\nfunction g\nx -> ok die\nok\ndie")
    write_file("runs", "trace dies\nf:a g:x die ...\ntrace lives\nf:a g:x ok")
    expect run_command("encode graph runs")
      == printed(["trace dies", "trace lives", "  f 0  a", "  g 0  x ok"])
    expect run_command("untested graph f runs --inline 1") == printed(["1  a a/g:x a/g:die a+1"])
  })
}

test "nothing is printed if any trace uses an edge that doesn't exist" with scenarios {
  with_tool(() => {
    write_file("bad", "trace skips\nclamp:low\nout\n")
    command = each("encode graph", "report graph", "report graph -f main", "untested graph main")
    expect run_command("{command} runs bad")
      == refused(1, "bad:3: trace skips: there's no edge from clamp:low to out")
  })
}

const price_graph = "function price\n  entry -> sale total\n  sale -> total\n  total\n"

test "a lone CR ends a line, and the comment on it" with scenarios {
  with_tool(() => {
    write_file("graph", price_graph)
    write_file(
      "runs",
      "# run 7\rtrace plain\r  price:entry total # no sale\rtrace sale\r  price:entry sale total\r",
    )
    expect run_command("report graph runs -n 0")
      == printed(["price: 2 of 2 paths tested (100.00%)"])
  })
}

test "trace files that begin with byte-order marks can be joined" with scenarios {
  with_tool(() => {
    write_file("graph", price_graph)
    first = "\u{feff}trace plain\r\nprice:entry total\r\n"
    second = "\u{feff}\u{feff}# second run\r\n\u{feff}trace sale\r\nprice:entry sale total\r\n"
    expect run_command("encode graph -", input: first + second) == printed([
      "trace plain",
      "  price 1  entry total",
      "trace sale",
      "  price 0  entry sale total",
    ])
  })
}

test "a message counts lines however they begin and end" with scenarios {
  with_tool(() => {
    write_file("graph", "# shop\r\u{feff}" + price_graph.replace("\n", "\r"))
    write_file("runs", "trace good\r\n\nprice:entry total # fine\rtrace bad\rprice:entry entry\n")
    expect run_command("report graph runs")
      == refused(1, "runs:5: trace bad: there's no edge from price:entry to entry")
  })
}

// A file's lines, with comments and blank lines among them, and sometimes a mistake.
fn untidy_lines(file: Str, edit rng: random.Rng) -> List<Text> {
  var untidy = List<Text>()
  for line in file.lines() {
    while rng.below(3) == 0 {
      untidy.push(if rng.below(2) == 0 { "" } else { "# a note" })
    }

    untidy.push(if rng.below(3) == 0 { "  {line} # why" } else { "{line}" })
  }

  if rng.below(4) == 0 { untidy.insert(rng.below(untidy.size + 1), "a mistake") }
  untidy
}

// Draws a graph and traces, and expects the same output, messages and exit code from the files that
// `write` makes of their lines as from plain ones.
fn expect_same_answers(seed: u64, write: fn([Text], edit random.Rng) -> Text) {
  var rng = random.new(seed)
  world = random_world(edit rng)
  runs = List.filled_by(1 + rng.below(4), at => world.random_run(edit rng, 20).trace("t{at}"))
  graph_lines = untidy_lines(world.file(), edit rng)
  trace_lines = untidy_lines(runs.join(""), edit rng)
  commands = ["report graph runs", "summary graph runs", "encode graph runs"]

  with_tool(() => {
    write_file("graph", graph_lines.join("\n"))
    write_file("runs", trace_lines.join("\n"))
    plain = commands.map(command => run_command(command))

    write_file("graph", write(graph_lines, edit rng))
    write_file("runs", write(trace_lines, edit rng))
    expect commands.map(command => run_command(command)) == plain
  })
}

fn with_mixed_endings(lines: [Text], edit rng: random.Rng) -> Text {
  var file = ""
  for line in lines {
    file.add(line)

    // An LF straight after a lone CR would join it, and make one ending of two.
    file.add(["\r", "\r\n", "\n"][rng.below(if file.ends_with("\r") { 2 } else { 3 })])
  }

  file
}

test "how a file's lines end never changes an answer" (seed: u64) with scenarios {
  expect_same_answers(seed, with_mixed_endings)
}

fn with_byte_order_marks(lines: [Text], edit rng: random.Rng) -> Text {
  marked = lines.map(line => "\u{feff}".repeat(rng.below(4)) + line)
  with_mixed_endings(marked, edit rng)
}

test "byte-order marks at the start of any lines never change an answer" (seed: u64)
    with scenarios {
  expect_same_answers(seed, with_byte_order_marks)
}

fn not_a_comment(place: Str, word: Str) -> CommandResult {
  advice = "To write a comment, put a space after the #"
  refused(1, "{place}: {word} doesn't begin a comment, and can't be a name. {advice}")
}

test "a block named #2 is a mistake, and doesn't vanish" with scenarios {
  with_tool(() => {
    write_file("graph", "function f\n  a -> b #2\n  b\n  #2\n")
    write_file("runs", "trace t\nf:a b\n")
    expect run_command("summary graph runs") == not_a_comment("graph:2", "#2")
  })
}

test "a trace's name keeps #12, and other comments stay" with scenarios {
  with_tool(() => {
    write_file(
      "graph",
      """
        #1 price
        function price # see #4
          entry -> sale total #two arms
          sale -> total
          total
        """,
    )
    write_file(
      "runs",
      """
        #1 of 2 runs
        trace issue #12 # flaky since #9
          price:entry total #plain
          #2 of 2
        trace #13b again #slow
          price:entry sale total
        """,
    )
    expect run_command("encode graph runs") == printed([
      "trace issue #12",
      "  price 1  entry total",
      "trace #13b again",
      "  price 0  entry sale total",
    ])
  })
}

// Adds a word that starts with # and a digit to any line, after its first word.
test "a word like #2 is never dropped, unless it's in a comment" (seed: u64) with scenarios {
  var rng = random.new(seed)
  files: List<(Text, Text)> = [("graph", shop_graph), ("runs", shop_runs), ("rules", shop_rules)]
  command = "encode graph runs --never rules"
  with_rules(shop_graph, shop_runs, shop_rules, () => {
    plain = run_command(command)
    for (name, file) in files {
      lines = file.lines().map(line => line.words().map(word => "{word}"))
      at = rng.below(lines.size)
      if lines[at].is_empty() { continue }
      place = 1 + rng.below(lines[at].size)
      word = "#{rng.below(10)}{["", "0", "th", "#"][rng.below(4)]}"

      // Each of these still begins a comment, as does a line's first word.
      comment = ["#", "#x", "##1", "#-1", "#\u{663}"][rng.below(5)]
      for added in [word, "{comment} {word}"] {
        var changed = copy lines
        changed[at].insert(if added == word { place } else { lines[at].size }, added)
        texts = changed.map(words => words.join([" ", "\t"][rng.below(2)]))
        write_file(name, texts.join("\n") + "\n {word} {word}")

        expected = if added != word or lines[at][..place].has("#") {
          copy plain
        } else if lines[at][0] == "trace" {
          CommandResult { stdout: plain.stdout.replace(lines[at].join(" "), changed[at].join(" ")) }
        } else {
          not_a_comment("{name}:{at + 1}", word)
        }

        expect run_command(command) == expected
      }

      write_file(name, file)
    }
  })
}

test "a graph that's wrong or missing is reported" with scenarios {
  with_tool(() => {
    write_file("typo", "function f\n  a -> b\n")
    expect run_command("list typo f") == refused(1, "typo:2: f has no block b")
    expect run_command("list missing f") == refused(2, "missing: no such file or folder")
    expect run_command("--help").stdout.contains("usage")
  })
}

test "a reader that goes away ends the tool with 141" with scenarios {
  with_tool(() => {
    process = start_command("list graph main")
    process.close_output()
    expect process.wait_for_exit(1m) == 141
  })
}

// ## --never

const shop_graph = """
  function checkout
    entry -> member guest
    member -> items
    guest -> items
    items -> add ship
    add calls price -> items
    ship -> post courier collect
    post -> done
    courier -> done
    collect -> done
    done
  function price
    entry -> sale total
    sale -> total
    total
  """

const shop_runs = """
  trace member buys a sale item
    checkout:entry member items add
    price:entry sale total
    checkout:items ship post done

  trace guest buys nothing
    checkout:entry guest items ship courier done
  """

// Runs a test's commands on a machine that has the files graph, runs and rules.
fn with_rules(graph_file: Str, trace_file: Str, rules_text: Str, scene: fn()) {
  with_tool(() => {
    write_file("graph", graph_file)
    write_file("runs", trace_file)
    write_file("rules", rules_text)
    scene()
  })
}

test "every command rejects a wrong rule, even for a function that it isn't about" with scenarios {
  with_rules(shop_graph, shop_runs, "price sale\ncheckout guest member->ship\n", () => {
    command = each(
      "report graph -f price",
      "untested graph price runs",
      "list graph price",
      "decode graph price 0",
      "encode graph runs",
      "summary graph",
    )
    expect run_command("{command} --never rules")
      == refused(1, "rules:2: checkout has no edge member->ship")
    expect run_command("{command} --never missing") == refused(2, "missing: no such file or folder")
  })
}

test "a second --never is refused, and doesn't drop the first" with scenarios {
  with_rules(price_graph, "trace sale\nprice:entry sale total\n", "price sale\n", () => {
    write_file("more", "price entry->total\n")
    expect run_command("summary graph runs --never rules --never more")
      == refused(2, "--never can only be given once")
  })
}

test "the help doesn't offer to repeat --never" with scenarios {
  with_tool(() => {
    help = run_command(each("--help", "report -h", "help list"))
    expect help.exit_code == 0
    expect help.stdout.contains("  rule out the paths that this file says can't happen\n")
  })
}

// The file `rules` has a mistake, so a command that answers has ignored it.
test "no rules file is ignored, wherever and however it's given" (seed: u64) with scenarios {
  var rng = random.new(seed)
  commands: List<List<Text>> = [
    ["report", "graph", "runs", "-f price -f checkout"],
    ["summary", "graph", "-n 1 -n 2"],
    ["untested", "graph", "price", "runs"],
    ["list", "graph", "price", "--inline 1 --inline 2"],
    ["decode", "graph", "price", "0"],
    ["encode", "graph", "runs"],
    ["report", "missing"],
  ]

  with_rules(shop_graph, shop_runs, "price nowhere\n", () => {
    write_file("empty", "")
    for command in commands {
      others = List.filled_by(rng.below(3), _ => ["rules", "empty", "missing"][rng.below(3)])
      var words = copy command
      for file in others + ["rules"] {
        words.insert(rng.below(words.size + 1), "--never{[" ", "="][rng.below(2)]}{file}")
      }

      expect run_command(words.join(" "))
        == if not others.is_empty() {
          refused(2, "--never can only be given once")
        } else if command.has("missing") {
          refused(2, "missing: no such file or folder")
        } else {
          refused(1, "rules:1: price has no block nowhere")
        }
    }
  })
}

test "list and decode show a ruled-out path, and name the first rule that it meets" with scenarios {
  rules_text = [
    "checkout (again) add->items",
    "",
    "checkout collect guest",
    "checkout entry ship->collect",
    "checkout member guest",
  ].join("\r\n")

  with_rules(shop_graph, "", rules_text, () => {
    expect run_command("list graph checkout --never rules") == printed([
      "0  entry member items add (back to items)",
      "1  entry member items ship post done",
      "2  entry member items ship courier done",
      "3  entry member items ship collect done  # ruled out by line 4",
      "4  entry guest items add (back to items)",
      "5  entry guest items ship post done",
      "6  entry guest items ship courier done",
      "7  entry guest items ship collect done  # ruled out by line 3",
      "8  (again) items add (back to items)  # ruled out by line 1",
      "9  (again) items ship post done",
      "10  (again) items ship courier done",
      "11  (again) items ship collect done",
    ])
    expect run_command("decode graph checkout 7 6 --never rules") == printed([
      "7  entry guest items ship collect done  # ruled out by line 3",
      "6  entry guest items ship courier done",
    ])
  })
}

test "any part of a block counts as it, but a callee's loop isn't its caller's" with scenarios {
  looping = "function f\na calls g -> a b\nb\nfunction g\nx -> x y\ny"
  with_rules(looping, "", "f (again) b\nf a a->b", () => {
    expect run_command("list graph f --from 4 --inline 1 --never rules") == printed([
      "4  (again) a a/g:x a/g:y a+1 (back to a)",
      "5  (again) a a/g:x a/g:y a+1 b  # ruled out by line 1",
      "6  (again) a/g:x (back to a/g:x)",
      "7  (again) a/g:x a/g:y a+1 (back to a)",
      "8  (again) a/g:x a/g:y a+1 b  # ruled out by line 2",
    ])
  })
}

test "list and decode keep each path's number, and mark the model's paths" (seed: u64)
    with scenarios {
  var rng = random.new(seed)
  depth = rng.below(4)
  world = small_world(edit rng, max(depth, 1))
  drawn = random_rules(world, edit rng, rng.below(16))
  with_rules(world.file(), "", rule_file(drawn), () => {
    for function in 0..world.models.size {
      expansion = expand(world, function, depth)
      var listed = "", numbers = ""
      for number, path in expansion.model.paths() {
        listed.add("{number}  {expansion.text(path)}")
        if first_line_met(drawn, expansion, path) is some(line) {
          listed.add("  # ruled out by line {line}")
        }

        listed.add("\n")
        numbers.add(" {number}")
      }

      for command in ["list graph f{function} -n 100000", "decode graph f{function}{numbers}"] {
        expect run_command("{command} --inline {depth} --never rules")
          == CommandResult { stdout: listed }
      }
    }
  })
}

const shop_rules = """
  # Members are always posted to, and nobody collects an empty order.
  checkout member ship->courier
  checkout member collect
  checkout entry collect  # overlaps line 3
  """

test "an unfinished path disproves a rule, even for a function that isn't asked about"
    with scenarios {
  runs = "{shop_runs}\ntrace courier is down\n  checkout:entry member items ship courier ..."
  with_rules(shop_graph, runs, shop_rules, () => {
    command = each(
      "report graph",
      "report graph -f price",
      "untested graph price",
      "encode graph",
      "summary graph",
    )
    expect run_command("{command} runs --never rules --inline {each(0, 1)}")
      == refused(1, "rules:2: this happens in trace courier is down")
  })
}

test "a callee's loop doesn't hide a disproof, but the function's own parts two items"
    with scenarios {
  looping = "function f\ns -> a\na calls g -> a b\nb\nfunction g\nx -> x y\ny"
  runs = "trace twice\nf:s a x y a x y b\ntrace once\nf:s a x x y b"
  with_rules(looping, runs, "f s b", () => {
    expect run_command("report graph runs --never rules --inline {each(0, 1)}")
      == refused(1, "rules:1: this happens in trace once")
  })
}

test "a disproof is reported in place of a refusal of --inline" with scenarios {
  with_rules(vast_graph, "trace crash\nmain:a ...", "main a", () => {
    command = each(
      "report graph",
      "report graph -f f0",
      "untested graph main",
      "encode graph",
      "summary graph",
    )
    expect run_command("{command} runs --inline 255 --never rules")
      == refused(1, "rules:1: this happens in trace crash")
  })
}

test "every command finds the model's first disproof, and encode is otherwise unchanged" (seed: u64)
    with scenarios {
  var rng = random.new(seed)
  depth = rng.below(4)
  world = small_world(edit rng, max(depth, 1))
  drawn = random_rules(world, edit rng, 1 + rng.below(4))
  runs = List.filled_by(1 + rng.below(6), _ => world.random_run(edit rng, 1 + rng.below(20)))
  trace_file = List.filled_by(runs.size, at => runs[at].trace("t{at}")).join("")
  named = "f{rng.below(world.models.size)}"
  with_rules(world.file(), trace_file, rule_file(drawn), () => {
    (at, line) = first_disproof(world, drawn, runs, depth) else {
      expect run_command("encode graph runs --inline {depth} --never rules")
        == run_command("encode graph runs --inline {depth}")
      return
    }

    for command in [
      "report graph",
      "report graph -f {named}",
      "untested graph {named}",
      "encode graph",
      "summary graph",
    ] {
      expect run_command("{command} runs --inline {depth} --never rules")
        == refused(1, "rules:{line}: this happens in trace t{at}")
    }
  })
}

test "report counts the paths that remain, even if there are none" with scenarios {
  scan_graph = """
    function scan
      entry -> head
      head -> test done
      test -> odd even
      odd -> head
      even -> head
      done
    function dead
      a -> b c
      b
      c
    """

  runs = "trace two items\nscan:entry head test odd head test even head done"
  with_rules(scan_graph, runs, "scan entry even\nscan (again) odd\nscan entry done\ndead a", () => {
    expect run_command("report graph runs -n 1 --never rules") == printed([
      "scan: 3 of 3 paths tested (100.00%), 3 ruled out",
      "  Branches that multiply paths most:",
      "    x1.50  head (2 arms)",
      "",
      "dead: 0 of 0 paths tested, 2 ruled out",
      "  Branches that multiply paths most:",
      "    x2.00  a (2 arms)",
      "",
      "In all, 3 of 3 paths tested (100.00%), 5 ruled out",
    ])
  })
}

// 100 ifs in a row, a trace that skips them all, and rules that no two neighbors both run.
fn with_tied_ifs(scene: fn()) {
  blocks = List.filled_by(100, at => "c{at} -> t{at} c{at + 1}\nt{at} -> c{at + 1}\n").join("")
  runs = "trace none\nf:{List.filled_by(101, at => "c{at}").join(" ")}"
  rules_text = List.filled_by(99, at => "f t{at} t{at + 1}\n").join("")
  with_rules("function f\n{blocks}c100", runs, rules_text, scene)
}

test "a vast number of paths is counted exactly" with scenarios {
  with_tied_ifs(() => {
    expect run_command("report graph runs -n 0 --never rules") == printed([
      "f: 1 of 927372692193078999176 paths tested (<0.01%), 1267650599300856709303624206200 ruled out",
    ])
  })
}

test "untested skips ruled-out paths, which a rule finds in each copy by itself" with scenarios {
  calls_graph = """
    function main
      a calls g g -> b c
      b -> c
      c
    function g
      s -> x m
      x -> m
      m -> y e
      y
      e
    """

  runs = "trace one\nmain:a g:s x m e g:s m y main:c"
  with_rules(calls_graph, runs, "g x y\ng s->m e\nmain a->b", () => {
    expect run_command("untested graph main runs --inline 1 --never rules") == printed([
      "11  a a/g:s a/g:x a/g:m a/g:e a+1 a+1/g:s a+1/g:x a+1/g:m a+1/g:e a+2 c",
      "19  a a/g:s a/g:m a/g:y a+1 a+1/g:s a+1/g:x a+1/g:m a+1/g:e a+2 c",
      "21  a a/g:s a/g:m a/g:y a+1 a+1/g:s a+1/g:m a+1/g:y a+2 c",
    ])
    expect run_command("untested graph main runs --inline 1 --never rules -n 1").stderr
      == "pathnum: there are more, starting with --from 19\n"
    expect run_command("untested graph main runs --inline 1 --never rules -n 3").stderr == ""
  })
}

test "untested jumps over a vast number of ruled-out paths" with scenarios {
  with_tied_ifs(() => {
    start = List.filled_by(49, at => "c{2 * at} t{2 * at} c{2 * at + 1}").join(" ")
    expect run_command("untested graph f runs -n 2 --never rules") == CommandResult {
      stdout: printed([
        "422550200076076467165567735125  {start} c98 t98 c99 c100",
        "422550200076076467165567735126  {start} c98 c99 t99 c100",
      ]).stdout,
      stderr: "pathnum: there are more, starting with --from 422550200076076467165567735127\n",
    }
  })
}

test "report suggests only paths that remain, and keeps the whole graph's factors" with scenarios {
  with_rules(shop_graph, shop_runs, shop_rules, () => {
    expect run_command("report graph runs -n 3 --never rules") == printed([
      "checkout: 3 of 9 paths tested (33.33%), 3 ruled out",
      "  Branches that multiply paths most:",
      "    x2.00  ship (3 arms)",
      "    x1.50  entry (2 arms)",
      "    x1.33  items (2 arms)",
      "  Untested paths closest to tested ones:",
      "    4  entry guest items add (back to items)",
      "      like 0 (trace member buys a sale item), but take entry -> guest",
      "    5  entry guest items ship post done",
      "      like 6 (trace guest buys nothing), but take ship -> post",
      "    8  (again) items add (back to items)",
      "      like 0 (trace member buys a sale item), but take (start) -> (again) items",
      "",
      "price: 1 of 2 paths tested (50.00%)",
      "  Branches that multiply paths most:",
      "    x2.00  entry (2 arms)",
      "  Untested paths closest to tested ones:",
      "    1  entry total",
      "      like 0 (trace member buys a sale item), but take entry -> total",
      "",
      "In all, 4 of 11 paths tested (36.36%), 3 ruled out",
    ])
  })
}

test "each path is just one of tested, untested and ruled out, as in the model" (seed: u64)
    with scenarios {
  var rng = random.new(seed)
  depth = rng.below(4)
  world = small_world(edit rng, max(depth, 1))
  expansions = List.filled_by(world.models.size, function => expand(world, function, depth))
  runs = List.filled_by(rng.below(4), _ => world.random_run(edit rng, 1 + rng.below(30)))
  trace_file = List.filled_by(runs.size, at => runs[at].trace("t{at}")).join("")
  drawn = random_rules(world, edit rng, 12)
    .filter(rule => first_disproof(world, [rule], runs, depth) is none)
  limit = 1 + rng.below(12)

  with_rules(world.file(), trace_file, rule_file(drawn), () => {
    options = "--inline {depth} --never rules"
    var sections = List<Text>(), counts = List<Counts>()
    for function, expansion in expansions {
      paths = expansion.model.paths()
      is_kept = paths.map(path => first_line_met(drawn, expansion, path) is none)
      taken = runs
        .flat_map(run => paths_of_calls(expansions, run))
        .filter(call => call.function == function)
        .flat_map(call => call.paths.filter_map(path => paths.find(path)))
      tested = Set.of(taken).into_list()
      untested = expansion.model.ranked_untested(tested).filter(row => is_kept[row.number])
      lines = untested.map(row => (row.number, "{row.number}  {expansion.text(paths[row.number])}"))
      expect run_command("untested graph f{function} runs -n 100000 {options}")
        == CommandResult { stdout: lines.sorted().map(line => "{line.1}\n").join("") }

      report = run_command("report graph runs -f f{function} -n {limit} {options}").stdout
      ruled_out = paths.size - tested.size - untested.size
      expect report.starts_with("f{function}: {tested.size} of {tested.size + untested.size} path")
      expect report.lines()[0]
        .ends_with(if ruled_out == 0 { "%)" } else { ", {ruled_out} ruled out" })
      expect suggestions_in(report).filter(line => not line.starts_with("like"))
        == lines.first_items(limit).map(line => line.1)
      sections.push(report)
      counts.push(Counts {
        name: "f{function}",
        tested: tested.size,
        untested: untested.size,
        ruled_out,
      })
    }

    whole = run_command("report graph runs -n {limit} {options}").stdout
    expect whole.cut_text("\nIn all, ").0 == sections.join("\n")
    expect run_command("summary graph runs -n {limit} {options}")
      == CommandResult { stdout: model_summary(counts, limit) }
  })
}

// In f, each of 20 ifs is tied to one that comes 20 later. `main` calls f, and `other` doesn't.
fn with_tangled_rules(scene: fn()) {
  blocks = List.filled_by(40, at => "c{at} -> t{at} c{at + 1}\nt{at} -> c{at + 1}\n").join("")
  graph_file = "function other\na\nfunction main\na calls f\nfunction f\n{blocks}c40"
  with_rules(graph_file, "", List.filled_by(20, at => "f t{at} t{at + 20}\n").join(""), scene)
}

test "rules that are too tangled are refused by the commands that have to count them"
    with scenarios {
  with_tangled_rules(() => {
    (command, function) = each(
      ("report graph", "f"),
      ("untested graph f runs", "f"),
      ("report graph --inline 1", "main"),
      ("summary graph -n 0", "f"),
      ("summary graph --inline 1", "main"),
    )
    expect run_command("{command} --never rules")
      == refused(2, "the rules are too tangled to count the paths of {function}")
  })
}

test "tangled rules don't stop the commands that don't count them" with scenarios {
  with_tangled_rules(() => {
    expect run_command("report graph -f main -n 0 --never rules")
      == printed(["main: 0 of 1 path tested (0.00%)"])
    expect run_command("decode graph f 0 --never rules").stdout
      .ends_with("  # ruled out by line 1\n")
    expect run_command("list graph f -n 1 --never rules").stdout
      .ends_with("  # ruled out by line 1\n")
    expect run_command("encode graph runs --never rules") == printed([])
  })
}

test "a mistake in a trace is reported in place of tangled rules" with scenarios {
  with_tangled_rules(() => {
    write_file("runs", "trace wrong\nother:a a")
    command = each("report graph", "summary graph", "untested graph f")
    expect run_command("{command} runs --never rules --inline {each(0, 1)}")
      == refused(1, "runs:2: trace wrong: a comes after other has returned")
  })
}

// ## summary

test "summary has a line for each function that -n allows, and a total of them all" with scenarios {
  with_rules(shop_graph, shop_runs, "", () => {
    whole = printed([" 25%  checkout  3 of 12", " 50%  price  1 of 2", " 29%  in all  4 of 14"])
    expect run_command("summary graph runs") == whole
    expect run_command("summary graph runs -n 3") == whole
    expect run_command("summary graph runs -n 0") == printed([" 29%  in all  4 of 14"])
    expect run_command("summary graph runs -n -1").exit_code == 2
    expect run_command("summary graph - --inline 1 -n 1", input: shop_runs)
      == printed([" 20%  checkout  3 of 15", " 24%  in all  4 of 17"])
  })
}

// Each function is one switch, and is given as its name, its tested arms and all of its arms.
fn expect_summary_of_switches(switches: [(Str, Int, Int)], lines: [Str]) {
  var graph_file = "", runs = ""
  for (name, tested, total) in switches {
    arms = List.filled_by(total, arm => "a{arm}")
    graph_file.add("function {name}\ns -> {arms.join(" ")}\n{arms.join("\n")}\n")
    for arm in arms[..tested] { runs.add("trace t\n{name}:s {arm}\n") }
  }

  with_rules(graph_file, runs, "", () => {
    expect run_command("summary graph runs") == printed(lines)
  })
}

test "summary rounds halves up, but goes by the exact shares" with scenarios {
  expect_summary_of_switches(
    [
      ("full", 2, 2),
      ("above", 12, 19),
      ("half_up", 5, 8),
      ("thirds", 2, 3),
      ("eighth", 1, 8),
      ("third", 1, 3),
    ],
    [
      " 13%  eighth  1 of 8",
      " 33%  third  1 of 3",
      " 63%  half_up  5 of 8",
      " 63%  above  12 of 19",
      " 67%  thirds  2 of 3",
      "100%  full  2 of 2",
      " 53%  in all  23 of 43",
    ],
  )
}

test "equal shares go by their untested paths, and then by the graph's order" with scenarios {
  expect_summary_of_switches(
    [
      ("zip", 1, 2),
      ("wide", 3, 6),
      ("one", 1, 1),
      ("add", 1, 2),
      ("three", 3, 3),
      ("small", 0, 2),
      ("big", 0, 5),
    ],
    [
      "  0%  big  0 of 5",
      "  0%  small  0 of 2",
      " 50%  wide  3 of 6",
      " 50%  zip  1 of 2",
      " 50%  add  1 of 2",
      "100%  one  1 of 1",
      "100%  three  3 of 3",
      " 43%  in all  9 of 21",
    ],
  )
}

test "neither a function's share nor the total is rounded to 0% or 100%" with scenarios {
  (percent, tested, total) = each((">99%", 199, 200), (" <1%", 1, 201))
  expect_summary_of_switches(
    [("f", tested, total)],
    ["{percent}  f  {tested} of {total}", "{percent}  in all  {tested} of {total}"],
  )
}

test "summary counts the paths that remain, and puts functions that have none last" with scenarios {
  dead = "function dead\nentry -> a b\na\nb\n"
  rules_text =
    "checkout member ship->courier\ncheckout entry collect\nprice entry->total\ndead entry"
  with_rules(dead + shop_graph, shop_runs, rules_text, () => {
    expect run_command("summary graph runs --never rules") == printed([
      " 33%  checkout  3 of 9, 3 ruled out",
      "100%  price  1 of 1, 1 ruled out",
      "   -  dead  0 of 0, 2 ruled out",
      " 40%  in all  4 of 10, 6 ruled out",
    ])

    write_file("graph", "function gone\nentry\n{dead}")
    write_file("rules", "dead entry\ngone entry")
    expect run_command("summary graph --never rules") == printed([
      "   -  gone  0 of 0, 1 ruled out",
      "   -  dead  0 of 0, 2 ruled out",
      "   -  in all  0 of 0, 3 ruled out",
    ])
  })
}

test "summary gives a vast count exactly, and a total even for one function" with scenarios {
  blocks = List.filled_by(70, at => "c{at} -> t{at} c{at + 1}\nt{at} -> c{at + 1}\n").join("")
  with_rules("function parse\n{blocks}c70", "", "", () => {
    expect run_command("summary graph") == printed([
      "  0%  parse  0 of 1180591620717411303424",
      "  0%  in all  0 of 1180591620717411303424",
    ])
  })
}

test "summary prints nothing if a trace is wrong" with scenarios {
  with_rules(shop_graph, shop_runs, "", () => {
    write_file("bad", "trace skips the items\n  checkout:entry guest ship post done\n")
    expect run_command("summary graph runs bad")
      == refused(1, "bad:2: trace skips the items: there's no edge from checkout:guest to ship")
  })
}
