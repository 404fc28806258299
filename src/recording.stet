// Holds accepted traces, and finds each function's calls among them. That lets a command finish
// with one function's expansion, which may be large, before it makes the next.
//
// Using each trace as it's read can be twice as fast, so commands do that where they can.
import ./inlining { Inlined }
import ./traces { Trace }
import ./walks { Walk }

// A trace's position in the recording, and a call's in that trace.
pub data CallPosition { trace: Size, call: Size }

pub type Recording { pub readonly traces: List<Trace>, calls_by_function: List<List<CallPosition>> }

pub fn Recording.new(function_count: Size) -> Recording {
  Recording { traces: [], calls_by_function: List.filled_by(function_count, _ => []) }
}

pub fn Recording.add(edit self, take trace: Trace) {
  for position, call in trace.calls {
    @calls_by_function[call.function].push(CallPosition { trace: @traces.size, call: position })
  }

  @traces.push(trace)
}

pub fn Recording.enters(self, function: Size) -> Bool {
  not @calls_by_function[function].is_empty()
}

// Passes on how each call of a function went through its expansion, in the order that the traces
// list them.
pub fn Recording.each_walk(
  self,
  inlined: Inlined,
  function: Size,
  on_walk: fn(CallPosition, Walk),
) {
  for at in @calls_by_function[function] {
    trace = @traces[at.trace]
    on_walk(at, inlined.walk(trace, trace.calls[at.call]))
  }
}

// The functions that the traces enter, in the graph file's order.
pub fn Recording.functions(self) -> List<Size> {
  var entered = List<Size>()
  for function, calls in @calls_by_function {
    if not calls.is_empty() { entered.push(function) }
  }

  entered
}
