// Words `encode`, which has a line for each trace, and then one for each path that it finished.
import ./cut_graph { CutGraph }
import ./inlining { Inlined }
import ./recording { Recording }
import ./traces { Trace }
import ./walks { Walk }

// Encodes each trace as it's read. It keeps the graphs of all the functions that they enter, so
// it's only for calls that aren't expanded.
pub type Encoder { inlined: read Inlined, cuts: Map<Size, CutGraph>, pub readonly output: Text }
  claim @inlined.depth == 0

pub fn Encoder.new(inlined: Inlined) -> Encoder {
  proved require inlined.depth == 0

  Encoder { inlined, cuts: Map(), output: "" }
}

pub fn Encoder.add(edit self, trace: Trace) {
  inlined = @inlined
  @output.add(heading(trace))
  for call in trace.calls {
    cut = @cuts.get_or_insert_by(call.function, () => inlined.cut(call.function))
    add_paths(edit @output, inlined.program.name(call.function), cut, inlined.walk(trace, call))
  }
}

// Expands one function at a time, and then prints the calls' lines in the traces' order.
pub fn print_recorded<E>(inlined: Inlined, recording: Recording, print: fn([u8]) fails E) {
  proved require every function in recording.functions() { inlined.fits(function) }

  var outputs = recording.traces.map(trace => List.filled(trace.calls.size, Text()))
  for function in recording.functions() {
    cut = inlined.cut(function)
    recording.each_walk(inlined, function, (at, walk) => {
      add_paths(edit outputs[at.trace][at.call], inlined.program.name(function), cut, walk)
    })
  }

  for position, trace in recording.traces {
    print(heading(trace))
    for output in outputs[position] { print(output) }
  }
}

fn heading(trace: Trace) -> Text { "trace {trace.name}\n" }

// Adds a line for each path that one call of a function finished.
fn add_paths(edit output: Text, name: Str, cut: CutGraph, walk: Walk) {
  for path in walks.split(cut, walk) {
    output.add("  {name} {cut.number_of(path)}  {cut.describe(path)}\n")
  }
}
