import big { Nat }
import random
import ./expansion { expand_all, paths_of_calls }
import ./world { random_world }

fn path_count(graph: Str, depth: u8) -> Text {
  Inlined { program: program.parse(graph), depth }.cut(0).numbering.path_count().decimal()
}

const nested = """
  function top
    a calls middle middle
  function middle
    a -> b c
    b calls bottom top middle
    c
  function bottom
    a -> b c d
    b
    c
    d
  """

test "calls multiply paths as deep as they're expanded, and recursive ones don't" {
  expect [0, 1, 2, 255].map(depth => path_count(nested, u8(depth))) == ["1", "4", "16", "16"]
}

test "a copy is named after the call that it stands for" {
  cut = Inlined { program: program.parse(nested), depth: 1 }.cut(0)
  path = cut.numbering.decode(Nat.from_u64(1)) else panic("there are four paths")
  expect cut.describe(path) == "a a/middle:a a/middle:b a+1 a+1/middle:a a+1/middle:c a+2"
}

test "a block's own name is quoted only if calls are expanded and it could be mistaken" {
  parsed = program.parse("function f\nf+4 calls net/get -> \"b\"\n\"b\"\nfunction net/get\nx/y")
  described = [0, 1].map(depth => {
    cut = Inlined { program: parsed, depth: u8(depth) }.cut(0)
    cut.describe(cut.numbering.decode(Nat.zero()) else panic("there's one path"))
  })

  expect described == [`f+4 "b"`, `"f+4" "f+4"/net/get:"x/y" "f+4"+1 """b"""`]
}

test "a call that never returns cuts off what follows it" {
  graph = "function f\na calls spin -> b\nb\nfunction spin\nx -> x"
  expect Inlined { program: program.parse(graph), depth: 1 }.cut(0).unreachable == ["b", "a+1"]
}

test "each call finishes just the model's paths, wherever the test stops" (seed: u64) {
  var rng = random.new(seed)
  world = random_world(edit rng)
  depth = rng.below(4)
  expansions = expand_all(world, depth)
  inlined = Inlined { program: program.parse(world.file()), depth: u8(depth) }
  cuts = List.filled_by(world.models.size, function => inlined.cut(Size(function)))

  for most_blocks in [1 + rng.below(10), 1 + rng.below(30), 80] {
    run = world.random_run(edit rng, most_blocks)
    var found = List<List<Text>>()
    traces.parse(
      inlined.program,
      run.trace("t"),
      trace => for call in trace.calls {
        cut = cuts[call.function]
        found.push(walks.split(cut, inlined.walk(trace, call)).map(path => cut.describe(path)))
      },
    )

    expect found == paths_of_calls(expansions, run)
      .map(call => { call.paths.map(path => expansions[call.function].text(path)) })
  }
}

// Every name of up to three parts that look like those of the names that `--inline` makes.
fn confusing_names() -> List<Text> {
  parts: List<Text> = ["a", "/a", "+1", `"`]
  endings = parts + [""]
  names = parts.flat_map(first => {
    endings.flat_map(second => endings.map(third => "{first}{second}{third}"))
  })

  Set.of(names).into_list()
}

test "no two blocks are named alike, whatever the names in the file" {
  blocks = confusing_names()
  var graph = ""
  for function in ["f", "a", "a/a"] {
    graph.add("function {function}\nstart -> {blocks.join(" ")}\n")
    for block in blocks {
      graph.add("{block} calls {if block == "a" { "a/a a" } else { "a" }}\n")
    }
  }

  cut = Inlined { program: program.parse(graph), depth: u8(each(1, 2)) }.cut(0)
  var names = Set<Text>(), repeated = List<Text>()
  for place in cut.places {
    if place is :block(name) and not names.add(name) { repeated.push(name) }
  }

  expect repeated == []
}

test "no two paths are printed alike, even if blocks are named like the words for a loop" {
  (entry_name, exit_name) = (each("s", "(again)", "(start)"), each("t", "(back"))
  graph = "function f\n{entry_name} -> a\na -> a {exit_name}\n{exit_name} -> to\nto -> a)\na)"

  // It's fine to refuse such a name.
  parsed = program.parse(graph) catch _ { return }
  cut = Inlined { program: parsed, depth: 0 }.cut(0)
  paths = List.filled_by(4, number => {
    cut.describe(cut.numbering.decode(Nat.from_u64(u64(number))) else panic("there are four paths"))
  })

  expect Set.of(paths).size == 4
}
