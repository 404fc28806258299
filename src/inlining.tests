import big { Nat }
import random
import ./model { Model, random_model }

fn path_count(graph: Str, depth: u8) -> Text {
  Inlined { program: program.parse(graph), depth }.cut(0).numbering.path_count().decimal()
}

const nested = """
  function top
    a calls middle middle
  function middle
    a -> b c
    b calls bottom top middle
    c
  function bottom
    a -> b c d
    b
    c
    d
  """

test "calls multiply paths as deep as they're expanded, and recursive ones don't" {
  expect [0, 1, 2, 255].map(depth => path_count(nested, u8(depth))) == ["1", "4", "16", "16"]
}

test "a copy is named after the call that it stands for" {
  cut = Inlined { program: program.parse(nested), depth: 1 }.cut(0)
  path = cut.numbering.decode(Nat.from_u64(1)) else panic("there are four paths")
  expect cut.describe(path) == "a a/middle:a a/middle:b a+1 a+1/middle:a a+1/middle:c a+2"
}

test "a call that never returns cuts off what follows it" {
  graph = "function f\na calls spin -> b\nb\nfunction spin\nx -> x"
  expect Inlined { program: program.parse(graph), depth: 1 }.cut(0).unreachable == ["b", "a+1"]
}

// Functions named f0, f1 and so on. `calls` has each function's blocks' callees.
data World { models: List<Model>, calls: List<List<List<Int>>>, depth: Int }

fn World.file(self) -> Text {
  var file = ""
  for function, model in @models {
    file.add("function f{function}\n")
    for block, targets in model.successors {
      file.add("b{block}")
      for at, callee in @calls[function][block] {
        file.add("{if at == 0 { " calls" } else { "" }} f{callee}")
      }

      for at, target in targets { file.add("{if at == 0 { " ->" } else { "" }} b{target}") }
      file.add("\n")
    }
  }

  file
}

// `trace` is every block that ran, and `seen` is those in the outermost function's expanded graph.
data Run { trace: List<Text> = [], seen: List<Text> = [] }

// Runs the last function of the stack, and returns false if it's stopped. `prefix` is none inside a
// call that isn't expanded.
fn World.run(self, stack: [Int], prefix: Text?, edit run: Run, edit rng: random.Rng) -> Bool {
  function = stack[stack.size - 1]
  var block = 0
  while run.trace.size < 80 {
    run.trace.push("f{function}:b{block}")
    if prefix is some(outer) { run.seen.push("{outer}b{block}") }
    for at, callee in @calls[function][block] {
      var inner: Text? = none
      if prefix is some(outer) and stack.size <= @depth and not stack.has(callee) {
        inner = "{outer}b{block}{if at == 0 { "" } else { "+{at}" }}/f{callee}:"
      }

      if not @run(stack + [callee], inner, edit run, edit rng) { return false }
      if inner is not none { run.seen.push("{prefix else ""}b{block}+{at + 1}") }
    }

    block = rng.choice(@models[function].successors[block]) else return true
  }

  false
}

test "a walk's paths pass through just the blocks that ran in expanded calls" (seed: u64) {
  var rng = random.new(seed)
  models = List.filled_by(4, _ => random_model(edit rng))
  calls = models.map(model => model.successors.map(_ => {
    List.filled_by(max(rng.below(6) - 3, 0), _ => rng.below(4))
  }))

  world = World { models, calls, depth: rng.below(4) }
  var run = Run {}
  has_returned = world.run([0], "", edit run, edit rng)

  inlined = Inlined { program: program.parse(world.file()), depth: u8(world.depth) }
  cut = inlined.cut(0)
  var described = List<Text>()
  ending = if has_returned { "" } else { " ..." }
  traces.parse(inlined.program, "trace t\n{run.trace.join(" ")}{ending}", trace => {
    cut.split(inlined.walk(trace, trace.calls[0]), path => {
      described.push(cut.describe(path).trim_prefix("(again) "))
    })
  })

  blocks = described.flat_map(path => path.cut_text(" (back to").0.words().map(word => copy word))
  if has_returned {
    expect blocks == run.seen
  } else {
    // The last path wasn't finished, so its blocks are missing.
    expect blocks.size < run.seen.size and blocks == run.seen[..blocks.size]
  }
}
