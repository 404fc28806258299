// Reads traces, and checks each against the program's graph. A trace lists the blocks that one call
// ran, including those of the functions that it called.
//
//     trace one item
//       main:entry parse:start end main:work entry parse:start ...
import ./lines { Mistake }
import ./program { Block, Program, entry }
import ./walks { Walk }

// `calls` is in the order that they began, so the first is the one that the test made.
pub data Trace { name: Text, calls: List<Call> }

// `callees` are the calls that this one made, as positions in the trace's list.
pub data Call { function: Size, walk: Walk, callees: List<Size> = [] }

// Ends a trace that stopped before its function returned, as a test that crashes does.
const stopped_early = "..."

// Passes on each trace in a file, or fails with a Mistake at the first one that's wrong.
pub fn parse<E>(program: Program, file: [u8], on_trace: fn(take Trace) fails E) {
  var replay: Replay? = none, line = 0
  for bytes in lines.split(file) {
    line += 1
    words = lines.words(bytes, line, before_name: "trace")
    match words[..] {
      [] => {}
      ["trace", _, ..] => {
        if replay.take() is some(ended) { on_trace(ended.finish(program)) }
        replay = Replay { trace: Trace { name: words[1..].join(" "), calls: [] }, line }
      }
      else => {
        if words[0] == "trace" { fail Mistake { line, message: "expected `trace NAME`" } }
        edit current = replay else fail Mistake { line, message: "expected `trace NAME`" }
        current.line = line
        for word in words { current.follow(program, word) }
      }
    }
  }

  if take replay is some(ended) { on_trace(ended.finish(program)) }
}

data Location { function: Size, block: Size }

// A call that hasn't returned. `call` is its position in the trace, and `calls_made` counts the
// calls that its current block has made.
data Frame { call: Size, at: Location, calls_made: Size = 0 }

// A trace that's being read. `line` is the last line that added to it.
type Replay { trace: Trace, line: Int, stack: List<Frame> = [], has_stopped: Bool = false }

fn Frame.block(self, program: Program) -> read Block {
  program.function(@at.function).block(@at.block)
}

// The function that the current block has to call next, if there is one.
fn Frame.callee(self, program: Program) -> Size? { @block(program).calls.get(@calls_made) }

type Move = enter_callee | leave_by(arm: Size)

// Returns how the graph gets from a frame's block to the next location, if it can.
fn find_move(program: Program, frame: Frame, next: Location) -> Move? {
  spec block = program.functions.value_at(frame.at.function).blocks.value_at(frame.at.block)

  // While a block has calls to make, only the next callee's entry can follow it. After that, only
  // its own successors can.
  claim (result is not none)
    == if frame.calls_made < block.calls.size {
      next.function == block.calls[frame.calls_made] and next.block == 0
    } else {
      next.function == frame.at.function and block.successors.has(next.block)
    }

  claim (result is some(:enter_callee))
    == (result is not none and frame.calls_made < block.calls.size)

  // The edge that's recorded is the one that the trace named.
  claim if result is some(:leave_by(arm)) { block.successors.get(arm) == next.block }

  if frame.callee(program) is some(callee) {
    return if next == Location { function: callee, block: entry } { :enter_callee } else { none }
  }

  if next.function != frame.at.function { return none }
  :leave_by(try frame.block(program).successors.find(next.block))
}

// Looks up FUNCTION:BLOCK, or BLOCK in the function that the trace has to be in.
fn locate(program: Program, word: Str, expected_function: Size?) -> Location? {
  (function, name) = match word.cut_last(':') {
    (qualifier, some(name)) => (Size(try program.functions.position(qualifier)), name)
    (name, none) => (try expected_function, name)
  }

  Location { function, block: try program.function(function).blocks.position(name) }
}

fn Location.text(self, program: Program) -> Text {
  "{program.name(@function)}:{program.function(@function).name(@block)}"
}

fn Replay.mistake(self, message: Str) -> Mistake {
  Mistake { line: @line, message: "trace {@trace.name}: {message}" }
}

fn Replay.follow(edit self, program: Program, word: Str) {
  if @has_stopped { fail @mistake("{word} comes after {stopped_early}") }
  if word == stopped_early {
    @has_stopped = true
  } else if @trace.calls.is_empty() {
    @begin(program, word)
  } else {
    @return_from_finished_calls(program)
    @advance(program, word)
  }
}

fn Replay.begin(edit self, program: Program, word: Str) {
  first = locate(program, word, none)
    else fail @mistake("expected one of the graph's blocks as FUNCTION:BLOCK, but found {word}")

  if first.block != entry { fail @mistake("{word} isn't its function's first block") }
  @enter(first)
}

fn Replay.advance(edit self, program: Program, word: Str) {
  frame = @stack.last()
    else fail @mistake("{word} comes after {program.name(@trace.calls[0].function)} has returned")

  expected_function = frame.callee(program) else frame.at.function
  next = locate(program, word, expected_function) else fail @mistake(no_edge(program, frame, word))
  move = find_move(program, frame, next) else fail @mistake(no_edge(program, frame, word))
  top = @stack.size - 1
  match move {
    :enter_callee => {
      @stack[top].calls_made += 1
      @trace.calls[frame.call].callees.push(@trace.calls.size)
      @enter(next)
    }
    :leave_by(arm) => {
      @trace.calls[frame.call].walk.arms.push(arm)
      @stack[top] = Frame { call: frame.call, at: next }
    }
  }
}

fn no_edge(program: Program, frame: Frame, word: Str) -> Text {
  from = frame.at.text(program)
  callee = frame.callee(program) else return "there's no edge from {from} to {word}"
  expected = Location { function: callee, block: entry }.text(program)
  "there's no edge from {from} to {word}, as the call to {expected} comes next"
}

fn Replay.enter(edit self, at: Location) {
  @stack.push(Frame { call: @trace.calls.size, at })
  @trace.calls.push(Call { function: at.function, walk: Walk { arms: [], has_returned: false } })
}

// Only call this once the trace shows that the test got past its latest block, by naming another or
// by ending normally. A test that stopped early may have done so inside that block.
fn Replay.return_from_finished_calls(edit self, program: Program) {
  while @stack.last() is some(frame) {
    if frame.callee(program) is not none or not frame.block(program).successors.is_empty() { break }
    @trace.calls[frame.call].walk.has_returned = true
    _ = @stack.pop()
  }
}

fn Replay.finish(take self, program: Program) -> Trace {
  if @trace.calls.is_empty() { fail @mistake("it has no blocks") }
  if @has_stopped { return @trace }

  @return_from_finished_calls(program)
  if @stack.last() is some(frame) {
    at = frame.at.text(program)
    fail @mistake("it stops in {at} before returning. If the test did, end it with {stopped_early}")
  }

  @trace
}
