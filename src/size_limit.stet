// Finds whether expanding calls would add too much to a function, without expanding them.
part size_limit/meaning, size_limit/lemmas

import ./program { Function, Program }

// What a limit counts.
pub type Unit = blocks | edges

pub data Amount { blocks: Int, edges: Int } where blocks >= 0, edges >= 0

pub const max_added = Amount { blocks: 100_000, edges: 200_000 }

pub fn Amount.of(self, unit: Unit) -> Int {
  match unit {
    :blocks => @blocks
    :edges => @edges
  }
}

fn Amount.plus(self, times: Int, other: Amount) -> Amount {
  Amount { blocks: @blocks + times * other.blocks, edges: @edges + times * other.edges }
}

// `function` is the first that's too large, and `deepest_fit` the greatest depth at which none is.
// `unit` is the limit that the function is over, or blocks if it's over both.
pub data Excess { function: Size, unit: Unit, deepest_fit: u8 }

// Returns none if no more than `limit` would be added to each of these functions.
pub fn find_excess(program: Program, functions: [Size], depth: u8, limit: Amount) -> Excess? {
  claim (result is none) == all_fit(program, functions, depth, limit)
  claim if result is some(excess) {
    is_first_over(program, functions, depth, limit, excess.function, excess.unit)
  }

  // The depth that's named is accepted, and one more is refused.
  claim if result is some(excess) {
    excess.deepest_fit < depth
      and all_fit(program, functions, excess.deepest_fit, limit)
      and not all_fit(program, functions, excess.deepest_fit + 1, limit)
  }

  if depth == 0 { return none }
  var gauge = Gauge(program, depth, limit)
  var first: (Size, Unit)? = none, deepest = depth
  for done, function in functions {
    while gauge.limit_passed(function, deepest) is some(unit) {
      invariant deepest <= depth and (first is none) == (deepest == depth)
      invariant all_fit(program, functions[..done], deepest, limit)
      invariant if first is some(found) {
        is_first_over(program, functions, depth, limit, found.0, found.1)
          and not all_fit(program, functions, deepest + 1, limit)
      }

      // The earlier functions still fit, so they aren't counted again.
      prove every earlier in functions[..done] { fits(program, earlier, deepest - 1, limit) } by {
        fits_at_less_depth(program, earlier, deepest - 1, deepest, limit)
      }

      if first is none { first = (function, unit) }
      deepest -= 1
    }
  }

  (function, unit) = try first
  Excess { function, unit, deepest_fit: deepest }
}

// Returns those of these functions to which no more than `limit` would be added. Like
// `find_excess`, it goes through the whole program, so ask about all the functions at once.
pub fn fitting(program: Program, functions: [Size], depth: u8, limit: Amount) -> List<Size> {
  claim every function: Size {
    result.has(function) == (functions.has(function) and fits(program, function, depth, limit))
  }

  if functions.is_empty() { return [] }
  var gauge = Gauge(program, depth, limit), found = List<Size>()
  for function in functions {
    if gauge.limit_passed(function, depth) is none { found.push(function) }
  }

  found
}

// Says which of a program's functions fit a limit. `safe_depths` has a depth at which each is sure
// to, and `is_enclosing` is scratch space for counting the others.
type Gauge { graph: CallGraph, limit: Amount, safe_depths: List<u8>, is_enclosing: List<Bool> }
  claim every function, safe in @safe_depths { fits(@graph.program, function, safe, @limit) }
  claim is_marking(@is_enclosing, [])

// `depth` is the greatest that will be asked about.
fn Gauge.new(program: Program, depth: u8, limit: Amount) -> Gauge {
  claim identical(result.graph.program, program) and result.limit == limit

  graph = CallGraph(program)
  safe_depths = graph.safe_depths(depth, limit)
  Gauge { graph, limit, safe_depths, is_enclosing: List.filled(program.functions.size, false) }
}

// Returns the limit that expanding a function's calls goes over, or blocks if it goes over both.
fn Gauge.limit_passed(edit self, function: Size, depth: u8) -> Unit? {
  claim identical(@graph, old @graph) and @limit == old @limit
  claim (result is none) == fits(@graph.program, function, depth, @limit)
  claim if result is some(unit) { is_over(@graph.program, function, depth, @limit, unit) }

  safe = @safe_depths[function]
  proof fits_at_less_depth(@graph.program, function, depth, safe, @limit)
  if depth <= safe { return none }

  added = @graph.count_added(proof_only([]), function, depth, @limit.blocks, edit @is_enclosing)
  if added.blocks > @limit.blocks { return :blocks }
  if added.edges > @limit.edges { :edges } else { none }
}

// Has an outline of each of the program's functions.
type CallGraph { outlines: List<Outline>, program: ProofOnly<Program> }
  claim @outlines.size == @program.functions.size
  claim every function, outline in @outlines {
    is_outline(outline, @program.functions.value_at(function))
  }

// `call_size` is what one call of the function adds, before its own calls are expanded.
// `callees` says how many times it calls each function.
data Outline { call_size: Amount, callees: Map<Size, Int> }

fn CallGraph.new(program: Program) -> CallGraph {
  claim identical(result.program, program)

  outlines = List.filled_by(program.functions.size, function => Outline(program.function(function)))
  CallGraph { outlines, program: proof_only(program) }
}

fn Outline.new(function: Function) -> Outline {
  claim is_outline(result, function)

  calls = function.blocks.values().flat_map(block => block.calls)
  var callees = Map<Size, Int>()
  for done, callee in calls {
    invariant is_tally(callees, calls[..done])

    callees.get_or_insert(callee, 0) += 1
  }

  edges = function.blocks.values().sum(block => block.successors.size)
  Outline { call_size: Amount { blocks: function.blocks.size + 1, edges }, callees }
}

// Returns what expanding a function's calls adds. As soon as that's more than `room` blocks, it
// returns `room + 1` of them and no edges. So its time doesn't grow with the expansion.
// `is_enclosing` marks the `callers` that are expanded around it. The count depends on those, so it
// can't be kept for another caller.
fn CallGraph.count_added(
  self,
  callers: ProofOnly<List<Size>>,
  function: Size,
  depth: u8,
  room: Int,
  edit is_enclosing: List<Bool>,
) -> Amount {
  require room >= 0
  proved require is_marking(is_enclosing, callers) and not callers.has(function)
  claim is_marking(is_enclosing, callers)
  claim result.blocks == min(total_added(@program, :blocks, callers, function, depth), room + 1)
  claim if result.blocks <= room {
    result.edges == total_added(@program, :edges, callers, function, depth)
  }

  var added = Amount { blocks: 0, edges: 0 }
  if depth == 0 { return added }
  spec enclosing = callers + [function]
  callees = @outlines[function].callees
  is_enclosing[function] = true
  for at in 0..callees.size {
    invariant is_marking(is_enclosing, enclosing)
    invariant min(added.blocks, room + 1)
      == min(added_by_first(@program, :blocks, enclosing, callees, at, depth - 1), room + 1)
    invariant if added.blocks <= room {
      added.edges == added_by_first(@program, :edges, enclosing, callees, at, depth - 1)
    }

    (callee, times) = (callees.key_at(at), callees.value_at(at))
    if added.blocks > room or is_enclosing[callee] { continue }
    added = added.plus(times, @outlines[callee].call_size)
    if added.blocks > room { continue }
    left = room - added.blocks
    inner = @count_added(proof_only(enclosing), callee, depth - 1, left, edit is_enclosing)
    added = added.plus(times, inner)
  }

  proof adds_up_by_callee(@program, :blocks, callers, function, callees, depth - 1)
  proof adds_up_by_callee(@program, :edges, callers, function, callees, depth - 1)
  is_enclosing[function] = false
  if added.blocks > room { Amount { blocks: room + 1, edges: 0 } } else { added }
}

// Returns, for each function, a depth at which it's sure to fit. Counting each of many functions
// would be slow, so this bounds them all at once, as if indirect recursion were expanded too.
fn CallGraph.safe_depths(self, depth: u8, limit: Amount) -> List<u8> {
  claim every function, safe in result { fits(@program, function, safe, limit) }

  var safe = List.filled(@outlines.size, u8(0))
  var bounds = List.filled(@outlines.size, Amount { blocks: 0, edges: 0 })
  for done in 0..depth {
    bounds = @next_bounds(bounds, proof_only(done), limit)
    for function, bound in bounds {
      if bound.blocks <= limit.blocks and bound.edges <= limit.edges { safe[function] = done + 1 }
    }
  }

  safe
}

// Takes each function's bound at `depth`, and returns its bound for one level more.
fn CallGraph.next_bounds(
  self,
  below: [Amount],
  depth: ProofOnly<u8>,
  limit: Amount,
) -> List<Amount> {
  proved require are_bounds(@program, below, depth, limit)
  claim are_bounds(@program, result, depth + 1, limit)

  var bounds = List<Amount>()
  for function, outline in @outlines {
    callees = outline.callees
    var added = Amount { blocks: 0, edges: 0 }
    for at in 0..callees.size {
      invariant added.blocks
        >= min(added_by_first(@program, :blocks, [function], callees, at, depth), limit.blocks + 1)
      invariant added.edges
        >= min(added_by_first(@program, :edges, [function], callees, at, depth), limit.edges + 1)

      (callee, times) = (callees.key_at(at), callees.value_at(at))
      proof adds_no_more(@program, :blocks, [function], [], callee, depth, depth)
      proof adds_no_more(@program, :edges, [function], [], callee, depth, depth)
      if callee != function {
        added = added.plus(times, @outlines[callee].call_size.plus(1, below[callee]))
      }
    }

    proof adds_up_by_callee(@program, :blocks, [], function, callees, depth)
    proof adds_up_by_callee(@program, :edges, [], function, callees, depth)
    bounds.push(Amount {
      blocks: min(added.blocks, limit.blocks + 1),
      edges: min(added.edges, limit.edges + 1),
    })
  }

  bounds
}
