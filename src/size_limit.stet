// Finds whether expanding calls would add too much to a function, without expanding them.
import ./program { Function, Program }

// What a limit counts.
pub type Measure = blocks | edges

pub data Amount { blocks: Int, edges: Int } where blocks >= 0, edges >= 0

pub const max_added = Amount { blocks: 100_000, edges: 200_000 }

pub fn Amount.of(self, measure: Measure) -> Int {
  match measure {
    :blocks => @blocks
    :edges => @edges
  }
}

fn Amount.plus(self, times: Int, other: Amount) -> Amount {
  Amount { blocks: @blocks + times * other.blocks, edges: @edges + times * other.edges }
}

// `function` is the first that's too large, and `deepest_fit` the greatest depth at which none is.
// `measure` is the limit that the function is over, or blocks if it's over both.
pub data Excess { function: Size, measure: Measure, deepest_fit: u8 }

// Returns none if no more than `limit` would be added to each of these functions.
pub fn find_excess(program: Program, functions: [Size], depth: u8, limit: Amount) -> Excess? {
  claim (result is none) == all_fit(program, functions, depth, limit)
  claim if result is some(excess) {
    is_first_over(program, functions, depth, limit, excess.function, excess.measure)
  }

  // The depth that's named is accepted, and one more is refused.
  claim if result is some(excess) {
    excess.deepest_fit < depth
      and all_fit(program, functions, excess.deepest_fit, limit)
      and not all_fit(program, functions, excess.deepest_fit + 1, limit)
  }

  if depth == 0 { return none }
  graph = CallGraph(program)
  safe = graph.safe_depths(depth, limit)
  var is_enclosing = List.filled(program.functions.size, false)
  var first: (Size, Measure)? = none, deepest = depth
  for done, function in functions {
    invariant is_marking(is_enclosing, [])

    while deepest > safe[function]
        and graph.limit_passed(function, deepest, limit, edit is_enclosing) is some(measure) {
      invariant deepest <= depth and (first is none) == (deepest == depth)
      invariant all_fit(program, functions[..done], deepest, limit)
      invariant if first is some(found) {
        is_first_over(program, functions, depth, limit, found.0, found.1)
          and not all_fit(program, functions, deepest + 1, limit)
      }

      // The earlier functions still fit, so they aren't counted again.
      prove every earlier in functions[..done] { fits(program, earlier, deepest - 1, limit) } by {
        fits_at_less_depth(program, earlier, deepest - 1, deepest, limit)
      }

      if first is none { first = (function, measure) }
      deepest -= 1
    }

    proof fits_at_less_depth(program, function, deepest, safe[function], limit)
  }

  (function, measure) = try first
  Excess { function, measure, deepest_fit: deepest }
}

// Returns those of these functions to which no more than `limit` would be added. Like
// `find_excess`, it goes through the whole program, so ask about all the functions at once.
pub fn fitting(program: Program, functions: [Size], depth: u8, limit: Amount) -> List<Size> {
  claim every function: Size {
    result.has(function) == (functions.has(function) and fits(program, function, depth, limit))
  }

  if functions.is_empty() { return [] }
  graph = CallGraph(program)
  safe = graph.safe_depths(depth, limit)
  var is_enclosing = List.filled(program.functions.size, false), found = List<Size>()
  for function in functions {
    is_safe = depth <= safe[function]
    proof fits_at_less_depth(program, function, depth, safe[function], limit)
    if is_safe or graph.limit_passed(function, depth, limit, edit is_enclosing) is none {
      found.push(function)
    }
  }

  found
}

// Has an outline of each of the program's functions.
type CallGraph { outlines: List<Outline>, program: ProofOnly<Program> }
  claim @outlines.size == @program.functions.size
  claim every function, outline in @outlines {
    is_outline(outline, @program.functions.value_at(function))
  }

// `call_size` is what one call of the function adds, before its own calls are expanded.
// `callees` says how many times it calls each function.
data Outline { call_size: Amount, callees: Map<Size, Int> }

fn CallGraph.new(program: Program) -> CallGraph {
  claim identical(result.program, program)

  outlines = List.filled_by(program.functions.size, function => Outline(program.function(function)))
  CallGraph { outlines, program: proof_only(program) }
}

fn Outline.new(function: Function) -> Outline {
  claim is_outline(result, function)

  calls = function.blocks.values().flat_map(block => block.calls)
  var callees = Map<Size, Int>()
  for done, callee in calls {
    invariant is_tally(callees, calls[..done])

    callees.get_or_insert(callee, 0) += 1
  }

  edges = function.blocks.values().sum(block => block.successors.size)
  Outline { call_size: Amount { blocks: function.blocks.size + 1, edges }, callees }
}

// Returns the limit that expanding a function's calls goes over, or blocks if it goes over both.
fn CallGraph.limit_passed(
  self,
  function: Size,
  depth: u8,
  limit: Amount,
  edit is_enclosing: List<Bool>,
) -> Measure? {
  proved require is_marking(is_enclosing, [])
  claim is_marking(is_enclosing, [])
  claim (result is none) == fits(@program, function, depth, limit)
  claim if result is some(measure) { is_over(@program, function, depth, limit, measure) }

  added = @count_added(proof_only([]), function, depth, limit.blocks, edit is_enclosing)
  if added.blocks > limit.blocks { return :blocks }
  if added.edges > limit.edges { :edges } else { none }
}

// Returns what expanding a function's calls adds. As soon as that's more than `room` blocks, it
// returns `room + 1` of them and no edges. So its time doesn't grow with the expansion.
// `is_enclosing` marks the `callers` that are expanded around it. The count depends on those, so it
// can't be kept for another caller.
fn CallGraph.count_added(
  self,
  callers: ProofOnly<List<Size>>,
  function: Size,
  depth: u8,
  room: Int,
  edit is_enclosing: List<Bool>,
) -> Amount {
  require room >= 0
  proved require is_marking(is_enclosing, callers) and not callers.has(function)
  claim is_marking(is_enclosing, callers)
  claim result.blocks == min(total_added(@program, :blocks, callers, function, depth), room + 1)
  claim if result.blocks <= room {
    result.edges == total_added(@program, :edges, callers, function, depth)
  }

  var added = Amount { blocks: 0, edges: 0 }
  if depth == 0 { return added }
  spec enclosing = callers + [function]
  callees = @outlines[function].callees
  is_enclosing[function] = true
  for at in 0..callees.size {
    invariant is_marking(is_enclosing, enclosing)
    invariant min(added.blocks, room + 1)
      == min(added_by_first(@program, :blocks, enclosing, callees, at, depth - 1), room + 1)
    invariant if added.blocks <= room {
      added.edges == added_by_first(@program, :edges, enclosing, callees, at, depth - 1)
    }

    (callee, times) = (callees.key_at(at), callees.value_at(at))
    if added.blocks > room or is_enclosing[callee] { continue }
    added = added.plus(times, @outlines[callee].call_size)
    if added.blocks > room { continue }
    left = room - added.blocks
    inner = @count_added(proof_only(enclosing), callee, depth - 1, left, edit is_enclosing)
    added = added.plus(times, inner)
  }

  proof adds_up_by_callee(@program, :blocks, callers, function, callees, depth - 1)
  proof adds_up_by_callee(@program, :edges, callers, function, callees, depth - 1)
  is_enclosing[function] = false
  if added.blocks > room { Amount { blocks: room + 1, edges: 0 } } else { added }
}

// Returns, for each function, a depth at which it's sure to fit. Counting each of many functions
// would be slow, so this bounds them all at once, as if indirect recursion were expanded too.
fn CallGraph.safe_depths(self, depth: u8, limit: Amount) -> List<u8> {
  claim every function, safe in result { fits(@program, function, safe, limit) }

  var safe = List.filled(@outlines.size, u8(0))
  var bounds = List.filled(@outlines.size, Amount { blocks: 0, edges: 0 })
  for done in 0..depth {
    bounds = @next_bounds(bounds, proof_only(done), limit)
    for function, bound in bounds {
      if bound.blocks <= limit.blocks and bound.edges <= limit.edges { safe[function] = done + 1 }
    }
  }

  safe
}

// Takes each function's bound at `depth`, and returns its bound for one level more.
fn CallGraph.next_bounds(
  self,
  below: [Amount],
  depth: ProofOnly<u8>,
  limit: Amount,
) -> List<Amount> {
  proved require are_bounds(@program, below, depth, limit)
  claim are_bounds(@program, result, depth + 1, limit)

  var bounds = List<Amount>()
  for function, outline in @outlines {
    callees = outline.callees
    var added = Amount { blocks: 0, edges: 0 }
    for at in 0..callees.size {
      invariant added.blocks
        >= min(added_by_first(@program, :blocks, [function], callees, at, depth), limit.blocks + 1)
      invariant added.edges
        >= min(added_by_first(@program, :edges, [function], callees, at, depth), limit.edges + 1)

      (callee, times) = (callees.key_at(at), callees.value_at(at))
      proof adds_no_more(@program, :blocks, [function], [], callee, depth, depth)
      proof adds_no_more(@program, :edges, [function], [], callee, depth, depth)
      if callee != function {
        added = added.plus(times, @outlines[callee].call_size.plus(1, below[callee]))
      }
    }

    proof adds_up_by_callee(@program, :blocks, [], function, callees, depth)
    proof adds_up_by_callee(@program, :edges, [], function, callees, depth)
    bounds.push(Amount {
      blocks: min(added.blocks, limit.blocks + 1),
      edges: min(added.edges, limit.edges + 1),
    })
  }

  bounds
}

// ## What the claims mean

// What expanding a function's calls `depth` levels deep adds, inside these callers.
pub spec fn total_added(
  program: Program,
  measure: Measure,
  callers: [Size],
  function: Size,
  depth: Int,
) -> Int {
  claim result >= 0
  decreases 2 * max(depth, 0)

  if depth <= 0 or function >= program.functions.size { return 0 }
  calls_in(program.functions.value_at(function))
    .sum(callee => added_by_call(program, measure, callers + [function], callee, depth - 1))
}

// Unless it's recursive, a call adds a copy of its callee, and whatever that one's own calls add.
pub spec fn added_by_call(
  program: Program,
  measure: Measure,
  callers: [Size],
  callee: Size,
  depth: Int,
) -> Int {
  claim result >= 0
  decreases 2 * max(depth, 0) + 1

  if callers.has(callee) or callee >= program.functions.size { return 0 }
  size_of_call(program.functions.value_at(callee), measure)
    + total_added(program, measure, callers, callee, depth)
}

// A call adds all its callee's blocks and edges, and one block for the rest of the calling block.
pub spec fn size_of_call(callee: Function, measure: Measure) -> Int {
  claim result >= 0

  match measure {
    :blocks => callee.blocks.size + 1
    :edges => callee.blocks.values().sum(block => block.successors.size)
  }
}

pub spec fn calls_in(function: Function) -> [Size] {
  function.blocks.values().flat_map(block => block.calls)
}

pub spec fn fits(program: Program, function: Size, depth: Int, limit: Amount) -> Bool {
  total_added(program, :blocks, [], function, depth) <= limit.blocks
    and total_added(program, :edges, [], function, depth) <= limit.edges
}

pub spec fn all_fit(program: Program, functions: [Size], depth: Int, limit: Amount) -> Bool {
  every function in functions { fits(program, function, depth, limit) }
}

// It's only said to be over the limit on edges if it's within the one on blocks.
pub spec fn is_over(
  program: Program,
  function: Size,
  depth: Int,
  limit: Amount,
  measure: Measure,
) -> Bool {
  not fits(program, function, depth, limit)
    and (measure is :blocks) == (total_added(program, :blocks, [], function, depth) > limit.blocks)
}

pub spec fn is_first_over(
  program: Program,
  functions: [Size],
  depth: Int,
  limit: Amount,
  function: Size,
  measure: Measure,
) -> Bool {
  functions.find(function) is some(at)
    and all_fit(program, functions[..at], depth, limit)
    and is_over(program, function, depth, limit, measure)
}

spec fn is_outline(outline: Outline, function: Function) -> Bool {
  outline.call_size.blocks == size_of_call(function, :blocks)
    and outline.call_size.edges == size_of_call(function, :edges)
    and is_tally(outline.callees, calls_in(function))
}

spec fn is_tally(tally: Map<Size, Int>, items: [Size]) -> Bool {
  (every item in items { tally.has(item) })
    and every item, times in tally { times > 0 and times == items.count(other => other == item) }
}

spec fn is_marking(is_marked: [Bool], marked: [Size]) -> Bool {
  every at, mark in is_marked { mark == marked.has(at) }
}

// A bound that's over the limit says nothing.
spec fn are_bounds(program: Program, bounds: [Amount], depth: Int, limit: Amount) -> Bool {
  every function, bound in bounds {
    bound.blocks >= min(total_added(program, :blocks, [], function, depth), limit.blocks + 1)
      and bound.edges >= min(total_added(program, :edges, [], function, depth), limit.edges + 1)
  }
}

proof fn fits_at_less_depth(
  program: Program,
  function: Size,
  depth: Int,
  deeper: Int,
  limit: Amount,
) {
  claim if depth <= deeper and fits(program, function, deeper, limit) {
    fits(program, function, depth, limit)
  }

  adds_no_more(program, :blocks, [], [], function, depth, deeper)
  adds_no_more(program, :edges, [], [], function, depth, deeper)
}

// Less depth adds no more, and nor do more callers.
proof fn adds_no_more(
  program: Program,
  measure: Measure,
  callers: [Size],
  fewer: [Size],
  function: Size,
  depth: Int,
  deeper: Int,
) {
  require every caller in fewer { callers.has(caller) }
  claim if depth <= deeper {
    total_added(program, measure, callers, function, depth)
      <= total_added(program, measure, fewer, function, deeper)
  }

  decreases max(depth, 0)

  if 0 < depth <= deeper and function < program.functions.size {
    calls = calls_in(program.functions.value_at(function))
    prove every callee in calls {
      added_by_call(program, measure, callers + [function], callee, depth - 1)
        <= added_by_call(program, measure, fewer + [function], callee, deeper - 1)
    } by {
      adds_no_more(
        program,
        measure,
        callers + [function],
        fewer + [function],
        callee,
        depth - 1,
        deeper - 1,
      )
    }
  }
}

// What all the calls to the first `count` of these callees add.
spec fn added_by_first(
  program: Program,
  measure: Measure,
  callers: [Size],
  callees: Map<Size, Int>,
  count: Int,
  depth: Int,
) -> Int {
  decreases max(count, 0)

  last = callees.entry_list().get(count - 1) else return 0
  added_by_first(program, measure, callers, callees, count - 1, depth)
    + last.value * added_by_call(program, measure, callers, last.key, depth)
}

// Adding up callee by callee comes to the same as call by call.
proof fn adds_up_by_callee(
  program: Program,
  measure: Measure,
  callers: [Size],
  function: Size,
  callees: Map<Size, Int>,
  depth: Int,
) {
  require depth >= 0, function < program.functions.size
  require is_tally(callees, calls_in(program.functions.value_at(function)))
  claim total_added(program, measure, callers, function, depth + 1)
    == added_by_first(program, measure, callers + [function], callees, callees.size, depth)

  adds_up_by_first(
    program,
    measure,
    callers + [function],
    calls_in(program.functions.value_at(function)),
    callees,
    callees.size,
    depth,
  )
}

proof fn adds_up_by_first(
  program: Program,
  measure: Measure,
  callers: [Size],
  calls: [Size],
  callees: Map<Size, Int>,
  count: Int,
  depth: Int,
) {
  require 0 <= count <= callees.size
  require every call in calls { callees.position(call) is some(at) and at < count }
  require every at in 0..count {
    callees.entry_list()[at].value == calls.count(call => call == callees.entry_list()[at].key)
  }

  claim calls.sum(call => added_by_call(program, measure, callers, call, depth))
    == added_by_first(program, measure, callers, callees, count, depth)
  decreases count

  if count > 0 {
    last = callees.entry_list()[count - 1].key
    sum_without_item(calls, last, call => added_by_call(program, measure, callers, call, depth))
    adds_up_by_first(
      program,
      measure,
      callers,
      calls.filter(call => call != last),
      callees,
      count - 1,
      depth,
    )
  }
}

proof fn sum_without_item(items: [Size], item: Size, weight: fn(Size) -> Int) {
  claim items.sum(weight)
    == items.filter(it => it != item).sum(weight) + items.count(it => it == item) * weight(item)

  if items.size > 0 { sum_without_item(items[1..], item, weight) }
}
