// Works out the coverage of several functions from traces that come one at a time, and then which
// of their paths remain.
import ./budget { TooTangled }
import ./coverage { Coverage }
import ./cut_graph { CutGraph }
import ./failure { Failure }
import ./inlining { Inlined }
import ./recording { Recording }
import ./remaining { Remaining }
import ./rules { Rules }
import ./traces { Trace }

// Several expansions may be too large to hold together. The traces are then kept in `recording`, so
// that each can be dropped before the next is made. Otherwise they go straight into `coverages`.
pub type Meter {
  pub readonly inlined: read Inlined,
  functions: [Size],
  coverages: Map<Size, Coverage> = Map(),
  recording: Recording? = none,
}
  claim every function in @functions { @inlined.fits(function) }

  // Each coverage is of its own function's graph.
  claim every function, coverage in @coverages {
    function < @inlined.program.functions.size
      and @inlined.fits(function)
      and identical(coverage.cut, @inlined.cut(function))
  }

pub fn Meter.new(inlined: Inlined, functions: [Size]) -> Meter {
  proved require every function in functions { inlined.fits(function) }
  claim identical(result.inlined, inlined)

  if inlined.depth > 0 and functions.size > 1 {
    return Meter { inlined, functions, recording: Recording(inlined.program.functions.size) }
  }

  coverages = Map.of(functions, function => (function, Coverage(inlined.cut(function))))
  Meter { inlined, functions, coverages }
}

pub fn Meter.add(edit self, take trace: Trace) {
  claim identical(@inlined, old @inlined)

  if edit @recording is some(recording) { return recording.add(trace) }
  for call in trace.calls {
    invariant has_same_cuts(@coverages, old @coverages)

    edit coverage = @coverages.get(call.function) else continue
    coverage.record(@inlined.walk(trace, call), trace.name)
  }
}

// Passes on the name and the coverage of each function, in order.
pub fn Meter.each<E>(self, on_function: fn(Str, Coverage) fails E) {
  program = @inlined.program
  if @recording is some(recording) {
    for function in @functions {
      on_function(program.name(function), measure_recorded(@inlined, function, recording))
    }
  } else {
    for function, coverage in @coverages { on_function(program.name(function), coverage) }
  }
}

fn measure_recorded(inlined: Inlined, function: Size, recording: Recording) -> Coverage {
  proved require inlined.fits(function)
  claim identical(result.cut, inlined.cut(function))

  var coverage = Coverage(inlined.cut(function))
  recording.each_walk(inlined, function, (at, walk) => {
    coverage.record(walk, recording.traces[at.trace].name)
  })

  coverage
}

// Only call this once the traces are read, since a mistake in one is reported in place of a
// refusal.
pub fn find_remaining(name: Str, cut: CutGraph, rules: Rules) -> Remaining {
  Remaining(cut, rules) catch TooTangled(_) { fail Failure.too_tangled(name) }
}

// ## What the claims mean

spec fn has_same_cuts(coverages: Map<Size, Coverage>, earlier: Map<Size, Coverage>) -> Bool {
  every function, coverage in coverages {
    earlier.get(function) is some(other) and identical(coverage.cut, other.cut)
  }
}
