// The memory that `--inline` takes, and its refusals.
import big { Nat }
import random
import server/scenarios { CommandResult, run_command, write_file }
import /src/expansion { deepest_fit }
import /src/model { random_model }
import /src/samples { doubling_calls, vast_graph }
import /src/world { tangled_world }
import ./machine { printed, refused, with_files, with_little_memory }

test "twenty large functions fit in the memory that one does" with scenarios {
  callers = List.filled_by(20, at => "function w{at}\n  a calls f0\n").join("")
  runs = List.filled_by(20, at => "trace t\nw{at}:a ...\n").join("")
  with_little_memory(doubling_calls(7, "a -> b c\nb\nc") + callers, () => {
    command = each("report graph -n 0 -f w0", "report graph -n 0", "encode graph -")
    expect run_command("{command} --inline 8", input: runs).exit_code == 0
  })
}

test "no command's memory grows with the functions that it numbers" (seed: u64) with scenarios {
  var rng = random.new(seed)

  // Each w calls f0 and another w, which makes it need about 1 MB. The traces come in any order.
  count = 16 + rng.below(8)
  blocks = random_model(edit rng, most_blocks: 5).file().trim_prefix("function f\n")
  callers = List.filled_by(count, at => "function w{at}\na calls w{rng.below(count)} f0\n")
  runs = List.filled_by(2 * count, _ => "trace t\nw{rng.below(count)}:a a ...\n").join("")
  with_little_memory(doubling_calls(7, blocks) + callers.join(""), () => {
    for command in [
      "list graph w0 -n 1",
      "decode graph w0 0",
      "untested graph w0 - -n 1",
      "encode graph -",
      "report graph - -n 1",
      "summary graph -",
    ] {
      expect run_command("{command} --inline 8", input: runs).exit_code == 0
    }
  })
}

fn too_large(
  depth: Int,
  function: Str,
  deepest: Int,
  limit: Str = "100000 blocks",
) -> CommandResult {
  excess = "--inline {depth} would add more than {limit} to {function}"
  refused(2, "{excess}; the most that fits is --inline {deepest}")
}

test "a vast expansion is refused in little memory" with scenarios {
  with_little_memory(vast_graph, () => {
    expect run_command("report graph --inline 255") == too_large(255, "main", 14)
  })
}

test "only the functions that the traces enter can be too large to encode" with scenarios {
  with_little_memory(vast_graph, () => {
    expect run_command("encode graph - --inline 255", input: "trace small\nf69:a f70:a f70:a\n")
      == printed([
        "trace small",
        "  f69 0  a a/f70:a a+1 a+1/f70:a a+2",
        "  f70 0  a",
        "  f70 0  a",
      ])
  })
}

test "a mistake in a trace is reported in place of a refusal" with scenarios {
  with_little_memory(vast_graph, () => {
    write_file("runs", "trace crash\nmain:a ...\ntrace wrong\nf69:a nowhere\n")
    command = each(
      "report graph",
      "report graph -f main",
      "untested graph main",
      "encode graph",
      "summary graph",
    )
    mistake = "there's no edge from f69:a to nowhere, as the call to f70:a comes next"
    expect run_command("{command} runs --inline 255")
      == refused(1, "runs:4: trace wrong: {mistake}")
  })
}

test "an expansion may add 100,000 blocks, but not one more, even out of reach" with scenarios {
  graph = """
    function fits
      a calls {"g ".repeat(20)}
    function over
      a calls {"g ".repeat(19)} g2
    function g
      a calls {"h ".repeat(51)}
    function g2
      a calls {"h ".repeat(51)}
      dead
    function h
      a calls {"i ".repeat(48)}
    function i
      a
    """

  with_files(graph, () => {
    expect run_command("report graph -f fits -n 0 --inline 3")
      == printed(["fits: 0 of 1 path tested (0.00%)"])
    expect run_command("list graph over --inline 3") == too_large(3, "over", 2)
  })
}

test "80 calls of an interpreter are refused in little memory" with scenarios {
  handlers = List.filled_by(256, at => "h{at}")
  blocks = handlers.map(handler => "{handler} -> {handlers.join(" ")} out\n").join("")
  with_little_memory(
    "function main\na calls {"run ".repeat(80)}\nfunction run\n{blocks}out",
    () => {
      expect run_command("summary graph --inline 1") == too_large(1, "main", 0, "200000 edges")
    },
  )
}

// `row` calls `run` 50 times, and that has 200 edges, one of which is written twice.
fn rows_graph(callers: Str, leaf_calls: Int) -> Text {
  ends = List.filled_by(19, at => "b{at}")
  middles = List.filled_by(10, at => "a{at}")
  """
    {callers}
    function row
      a calls {"run ".repeat(50)}
    function run
      s -> {middles.join(" ")} a0
      {middles.map(middle => "{middle} -> {ends.join(" ")}").join("\n")}
      b0 {if leaf_calls > 0 { "calls" } else { "" }} {"leaf ".repeat(leaf_calls)}
      {ends[1..].join("\n")}
    function leaf
      a
    function spare
      a
      dead -> a
    """
}

test "an expansion may add 200,000 edges, but not one more, even out of reach" with scenarios {
  rows = "row ".repeat(20)
  callers = "function fits\na calls {rows} -> b c\nb\nc\nfunction over\na calls {rows} spare"
  with_files(rows_graph(callers, 0), () => {
    count = Nat.from_u64(190).pow(1000).shl(1)
    expect run_command("report graph -f fits -n 0 --inline 2")
      == printed(["fits: 0 of {count} paths tested (0.00%)"])
    expect run_command("summary graph --inline 2") == too_large(2, "over", 1, "200000 edges")
  })
}

test "a refusal says blocks if both limits are passed, but its depth fits both" with scenarios {
  with_little_memory(rows_graph("function main\na calls {"row ".repeat(21)}", 40), () => {
    expect run_command("list graph main --inline 3") == too_large(3, "main", 1)
    expect run_command("list graph main --inline 2") == too_large(2, "main", 1, "200000 edges")
  })
}

test "every command refuses what's too large, and names the model's function and depth" (seed: u64)
    with scenarios {
  var rng = random.new(seed), world = tangled_world(edit rng, 12, 100)
  while deepest_fit(world, 0, 100_000, 200_000).both == 255 {
    world = tangled_world(edit rng, 12, 100)
  }

  functions = List.filled_by(12, function => Int(function))
  fits = functions.map(function => deepest_fit(world, function, 100_000, 200_000))
  depth = if rng.below(2) == 0 { fits[0].both + 1 + rng.below(3) } else { 255 }

  // Each command, with the functions that it has to number.
  entered = functions.filter(_ => rng.below(2) == 0)
  runs = entered.reversed().map(function => "trace t\nf{function}:b0 ...\n").join("")
  named = rng.below(12)
  commands: List<(Text, List<Int>)> = [
    ("report graph -", functions),
    ("summary graph - -n 1", functions),
    ("encode graph -", entered),
    ("report graph - -f f{named}", [named]),
    ("untested graph f{named} -", [named]),
    ("list graph f{named}", [named]),
    ("decode graph f{named} 0", [named]),
  ]

  with_little_memory(world.file(), () => {
    for (command, numbered) in commands {
      first = numbered.first_where(function => fits[function].both < depth) else continue
      deepest = numbered.map(function => fits[function].both).sorted()[0]
      limit = if fits[first].blocks < depth { "100000 blocks" } else { "200000 edges" }
      expect run_command("{command} --inline {depth}", input: runs)
        == too_large(depth, "f{first}", deepest, limit)
    }
  })
}
