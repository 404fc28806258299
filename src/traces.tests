import random
import ./model { random_model }
import ./world { World, random_world }

const graph = """
  function main
    a calls leaf leaf -> b c
    b calls main
    c

  function leaf
    a -> x y
    x
    y
  """

fn outcome(file: Str) -> Text {
  outcome_in(program.parse(graph) catch _ { panic("the graph is valid") }, file)
}

// Each call's function and arms, with a ! if it didn't return, or else the mistake.
fn outcome_in(parsed: Program, file: Str) -> Text {
  var calls = List<Text>()
  parse(
    parsed,
    file,
    trace => for call in trace.calls {
      calls.push(
        "{parsed.name(call.function)}{call.walk.arms}{if call.walk.has_returned { "" } else { "!" }}"
      )
    },
  ) catch mistake {
    return "{mistake.line}: {mistake.message}"
  }

  calls.join(" ")
}

test "calls are followed, with or without their functions' names" {
  expect outcome("# Nothing ran.") == ""
  expect outcome("trace t\nleaf:a x\ntrace t\nleaf:a\n\ny") == "leaf[0] leaf[1]"
  expect outcome("trace t\nmain:a leaf:a leaf:x leaf:a leaf:y main:c") == "main[1] leaf[0] leaf[1]"
  expect outcome("trace t\nmain:a a x a y c") == "main[1] leaf[0] leaf[1]"
  expect outcome("trace t\nmain:a a x a x b a a y a y c")
    == "main[0] leaf[0] leaf[0] main[1] leaf[1] leaf[1]"
}

test "a trace that says it stopped early keeps the calls that returned" {
  expect outcome("trace t\nmain:a a x a ...") == "main[]! leaf[0] leaf[]!"
  expect outcome("trace t\nmain:a a x a x b ...") == "main[0]! leaf[0] leaf[0]"
}

test "a trace that stopped early didn't return from its last block" {
  expect outcome("trace t\nleaf:a x ...") == "leaf[0]!"
  expect outcome("trace t\nmain:a a x ...") == "main[]! leaf[0]!"
  expect outcome("trace t\nmain:a a x a x b a a y a y c ...")
    == "main[0]! leaf[0] leaf[0] main[1]! leaf[1] leaf[1]"
}

test outcome {
  "leaf:a x"                       => "1: expected `trace NAME`"
  "trace t\nleaf:a x\ntrace"       => "3: expected `trace NAME`"
  "trace t\n\ntrace u"             => "1: trace t: it has no blocks"
  "trace t\n..."                   => "2: trace t: it has no blocks"
  "trace t\na"                     => "2: trace t: expected one of the graph's blocks as FUNCTION:BLOCK, but found a"
  "trace t\nleaf:x"                => "2: trace t: leaf:x isn't its function's first block"
  "trace t\nleaf:a a"              => "2: trace t: there's no edge from leaf:a to a"
  "trace t\nleaf:a z"              => "2: trace t: there's no edge from leaf:a to z"
  "trace t\nleaf:a main:b"         => "2: trace t: there's no edge from leaf:a to main:b"
  "trace t\nleaf:a leaf:a x"       => "2: trace t: there's no edge from leaf:a to leaf:a"
  "trace t\nleaf:a x leaf:a"       => "2: trace t: leaf:a comes after leaf has returned"
  "trace t\nleaf:a ... x"          => "2: trace t: x comes after ..."
  "trace t\nmain:a a x a x leaf:a" => "2: trace t: there's no edge from main:a to leaf:a"
  "trace t\nmain:a a x c"          => "2: trace t: there's no edge from main:a to c, as the call to leaf:a comes next"
  "trace t\nmain:a x"              => "2: trace t: there's no edge from main:a to x, as the call to leaf:a comes next"
  "trace t\nmain:a main:a"         => "2: trace t: there's no edge from main:a to main:a, as the call to leaf:a comes next"
  "trace t\nleaf:a\ntrace u"       => "2: trace t: it stops in leaf:a before returning. If the test did, end it with ..."
}

test "a run with one block changed is accepted exactly if its edges exist" (seed: u64) {
  var rng = random.new(seed)
  model = random_model(edit rng)
  var run = model.random_run(edit rng)
  run[rng.below(run.size)] = rng.below(model.successors.size)
  var is_real = run[0] == 0
  for at in 1..run.size {
    if not model.successors[run[at - 1]].has(run[at]) { is_real = false }
  }

  file = "trace t\n{run.map(block => "f:b{block}").join(" ")} ..."
  var accepted = 0
  parse(program.parse(model.file()), file, _ => { accepted += 1 }) catch _ {}
  expect accepted == if is_real { 1 } else { 0 }
}

// Reads a trace's words by recursive descent, where the program keeps a stack. `calls` is worded as
// `outcome` words them.
data Reader { words: List<Text>, at: Int = 0, calls: List<Text> = [] }

// Moves past the next word, if it names this block.
fn Reader.accept(edit self, function: Int, block: Int) -> Bool {
  word = @words.get(@at) else return false
  is_named = word == "f{function}:b{block}" or (word == "b{block}" and @at > 0)
  if is_named { @at += 1 }
  is_named
}

// Reads one call as far as the graph allows, and returns true if that's to its end.
fn Reader.read_call(edit self, world: World, function: Int) -> Bool {
  if not @accept(function, 0) { return false }
  call = @calls.size
  @calls.push("")
  var block = 0, arms = List<Int>()
  loop {
    @calls[call] = "f{function}{arms}!"
    for callee in world.calls[function][block] {
      if not @read_call(world, callee) { return false }
    }

    successors = world.models[function].successors[block]
    if successors.is_empty() { break }
    arm = successors.find_where(next => @accept(function, next)) else return false
    arms.push(arm)
    block = successors[arm]
  }

  if @words.get(@at) == "..." { return false }
  @calls[call] = "f{function}{arms}"
  true
}

// The calls in a trace that has one word on each line, or else the line that it's rejected at.
fn expected_outcome(world: World, words: [Text]) -> Text {
  var reader = Reader { words }, has_returned = false
  for function in 0..world.models.size {
    if reader.at == 0 { has_returned = reader.read_call(world, function) }
  }

  rest = words[reader.at..]
  is_whole = if has_returned { rest.is_empty() } else { reader.at > 0 and rest == ["..."] }
  if is_whole { return reader.calls.join(" ") }

  first_wrong = if rest.first() == "..." { reader.at + 1 } else { reader.at }
  "{min(first_wrong + 1, words.size) + 1}"
}

test "a trace with calls is read as the model reads it, whatever word is put in" (seed: u64) {
  var rng = random.new(seed)
  world = random_world(edit rng, most_blocks: 5)
  parsed = program.parse(world.file())
  run = world.random_run(edit rng, 1 + rng.below(30))
  var words = List<Text>()
  for at, frame in run.blocks() {
    words.push(if at == 0 or rng.below(2) == 0 { frame.word() } else { "b{frame.block}" })
  }

  // Some of these name no function, or no block of their function.
  var others: List<Text> = ["..."]
  for block in 0..5 {
    others.push("b{block}")
    for function in 0..5 { others.push("f{function}:b{block}") }
  }

  // At one place, the trace is cut off, loses a word, gains one or has one changed.
  at = rng.below(words.size + 1)
  (before, after, rest) = (words[..at], words[at..], words[min(at + 1, words.size)..])
  var variants: List<List<Text>> = [words, before, before + rest]
  for other in others {
    variants += [before + [other], before + [other] + after, before + [other] + rest]
  }

  for variant in variants {
    for ended in [variant, variant + ["..."]] {
      found = outcome_in(parsed, "trace t\n{ended.join("\n")}")
      expect found.cut(':').0 == expected_outcome(world, ended)
    }
  }

  // The run itself is accepted.
  if not run.has_returned { words.push("...") }
  expect outcome_in(parsed, "trace t\n{words.join(" ")}").starts_with("f0[")
}
