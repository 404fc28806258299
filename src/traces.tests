import random
import ./model { random_model }

const graph = """
  function main
    a calls leaf leaf -> b c
    b calls main
    c

  function leaf
    a -> x y
    x
    y
  """

// Each call's function and arms, with a ! if it didn't return, or else the mistake.
fn outcome(file: Str) -> Text {
  parsed = program.parse(graph) catch _ { panic("the graph is valid") }
  var calls = List<Text>()
  parse(
    parsed,
    file,
    trace => for call in trace.calls {
      calls.push(
        "{parsed.name(call.function)}{call.walk.arms}{if call.walk.has_returned { "" } else { "!" }}"
      )
    },
  ) catch mistake {
    return "{mistake.line}: {mistake.message}"
  }

  calls.join(" ")
}

test "calls are followed, with or without their functions' names" {
  expect outcome("# Nothing ran.") == ""
  expect outcome("trace t\nleaf:a x\ntrace t\nleaf:a\n\ny") == "leaf[0] leaf[1]"
  expect outcome("trace t\nmain:a leaf:a leaf:x leaf:a leaf:y main:c") == "main[1] leaf[0] leaf[1]"
  expect outcome("trace t\nmain:a a x a y c") == "main[1] leaf[0] leaf[1]"
  expect outcome("trace t\nmain:a a x a x b a a y a y c")
    == "main[0] leaf[0] leaf[0] main[1] leaf[1] leaf[1]"
}

test "a trace that says it stopped early keeps the calls that returned" {
  expect outcome("trace t\nmain:a a x a ...") == "main[]! leaf[0] leaf[]!"
  expect outcome("trace t\nmain:a a x a x b ...") == "main[0]! leaf[0] leaf[0]"
}

test "a trace that stopped early didn't return from its last block" {
  expect outcome("trace t\nleaf:a x ...") == "leaf[0]!"
  expect outcome("trace t\nmain:a a x ...") == "main[]! leaf[0]!"
  expect outcome("trace t\nmain:a a x a x b a a y a y c ...")
    == "main[0]! leaf[0] leaf[0] main[1]! leaf[1] leaf[1]"
}

test outcome {
  "leaf:a x"                       => "1: expected `trace NAME`"
  "trace t\nleaf:a x\ntrace"       => "3: expected `trace NAME`"
  "trace t\n\ntrace u"             => "1: trace t: it has no blocks"
  "trace t\n..."                   => "2: trace t: it has no blocks"
  "trace t\na"                     => "2: trace t: expected one of the graph's blocks as FUNCTION:BLOCK, but found a"
  "trace t\nleaf:x"                => "2: trace t: leaf:x isn't its function's first block"
  "trace t\nleaf:a a"              => "2: trace t: there's no edge from leaf:a to a"
  "trace t\nleaf:a z"              => "2: trace t: there's no edge from leaf:a to z"
  "trace t\nleaf:a main:b"         => "2: trace t: there's no edge from leaf:a to main:b"
  "trace t\nleaf:a leaf:a x"       => "2: trace t: there's no edge from leaf:a to leaf:a"
  "trace t\nleaf:a x leaf:a"       => "2: trace t: leaf:a comes after leaf has returned"
  "trace t\nleaf:a ... x"          => "2: trace t: x comes after ..."
  "trace t\nmain:a a x a x leaf:a" => "2: trace t: there's no edge from main:a to leaf:a"
  "trace t\nmain:a a x c"          => "2: trace t: there's no edge from main:a to c, as the call to leaf:a comes next"
  "trace t\nmain:a x"              => "2: trace t: there's no edge from main:a to x, as the call to leaf:a comes next"
  "trace t\nmain:a main:a"         => "2: trace t: there's no edge from main:a to main:a, as the call to leaf:a comes next"
  "trace t\nleaf:a\ntrace u"       => "2: trace t: it stops in leaf:a before returning. If the test did, end it with ..."
}

test "a run with one block changed is accepted exactly if its edges exist" (seed: u64) {
  var rng = random.new(seed)
  model = random_model(edit rng)
  var run = model.random_run(edit rng)
  run[rng.below(run.size)] = rng.below(model.successors.size)
  var is_real = run[0] == 0
  for at in 1..run.size {
    if not model.successors[run[at - 1]].has(run[at]) { is_real = false }
  }

  file = "trace t\n{run.map(block => "f:b{block}").join(" ")} ..."
  var accepted = 0
  parse(program.parse(model.file()), file, _ => { accepted += 1 }) catch _ {}
  expect accepted == if is_real { 1 } else { 0 }
}
