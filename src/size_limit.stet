// Finds whether expanding calls would add too many blocks to a function, without expanding them.
import ./program { Function, Program }

pub const max_added_blocks = 100_000

// `function` is the first that's too large, and `deepest_fit` the greatest depth at which none is.
pub data Excess { function: Size, deepest_fit: u8 }

// Returns none if no more than `limit` blocks would be added to each of these functions.
pub fn find_excess(program: Program, functions: [Size], depth: u8, limit: Size) -> Excess? {
  claim (result is none) == all_fit(program, functions, depth, limit)
  claim if result is some(excess) {
    functions.find(excess.function) is some(at)
      and all_fit(program, functions[..at], depth, limit)
      and added_blocks(program, [], excess.function, depth) > limit
  }

  // The depth that's named is accepted, and one more is refused.
  claim if result is some(excess) {
    excess.deepest_fit < depth
      and all_fit(program, functions, excess.deepest_fit, limit)
      and not all_fit(program, functions, excess.deepest_fit + 1, limit)
  }

  if depth == 0 { return none }
  graph = CallGraph(program)
  safe = graph.safe_depths(depth, limit)
  var is_enclosing = List.filled(program.functions.size, false)
  var first: Size? = none, deepest = depth
  for done, function in functions {
    invariant is_marking(is_enclosing, [])

    while deepest > safe[function]
        and graph.count_added(proof_only([]), function, deepest, limit, edit is_enclosing) > limit {
      invariant deepest <= depth and (first is none) == (deepest == depth)
      invariant all_fit(program, functions[..done], deepest, limit)
      invariant if first is some(found) {
        functions.find(found) is some(at)
          and all_fit(program, functions[..at], depth, limit)
          and added_blocks(program, [], found, depth) > limit
          and not all_fit(program, functions, deepest + 1, limit)
      }

      // The earlier functions still fit, so they aren't counted again.
      prove every earlier in functions[..done] {
        added_blocks(program, [], earlier, deepest - 1) <= limit
      } by {
        adds_no_more(program, [], [], earlier, deepest - 1, deepest)
      }

      if first is none { first = function }
      deepest -= 1
    }

    proof adds_no_more(program, [], [], function, deepest, safe[function])
  }

  Excess { function: try first, deepest_fit: deepest }
}

// Has an outline of each of the program's functions.
type CallGraph { outlines: List<Outline>, program: ProofOnly<Program> }
  claim @outlines.size == @program.functions.size
  claim every function, outline in @outlines {
    is_outline(outline, @program.functions.value_at(function))
  }

// `call_size` is the blocks that one call of the function adds, before its own calls are expanded.
// `callees` says how many times it calls each function.
data Outline { call_size: Int, callees: Map<Size, Int> }

fn CallGraph.new(program: Program) -> CallGraph {
  claim identical(result.program, program)

  outlines = List.filled_by(program.functions.size, function => Outline(program.function(function)))
  CallGraph { outlines, program: proof_only(program) }
}

fn Outline.new(function: Function) -> Outline {
  claim is_outline(result, function)

  calls = function.blocks.values().flat_map(block => block.calls)
  var callees = Map<Size, Int>()
  for done, callee in calls {
    invariant is_tally(callees, calls[..done])

    callees.get_or_insert(callee, 0) += 1
  }

  Outline { call_size: function.blocks.size + 1, callees }
}

// Returns the blocks that expanding a function's calls adds, or `room + 1` as soon as that's more
// than `room`. So its time doesn't grow with the expansion. `is_enclosing` marks the `callers` that
// are expanded around it. The count depends on those, so it can't be kept for another caller.
fn CallGraph.count_added(
  self,
  callers: ProofOnly<List<Size>>,
  function: Size,
  depth: u8,
  room: Size,
  edit is_enclosing: List<Bool>,
) -> Int {
  proved require is_marking(is_enclosing, callers) and not callers.has(function)
  claim is_marking(is_enclosing, callers)
  claim result == min(added_blocks(@program, callers, function, depth), room + 1)

  if depth == 0 { return 0 }
  spec enclosing = callers + [function]
  callees = @outlines[function].callees
  is_enclosing[function] = true
  var added = 0
  for at in 0..callees.size {
    invariant is_marking(is_enclosing, enclosing)
    invariant min(added, room + 1)
      == min(added_by_first(@program, enclosing, callees, at, depth - 1), room + 1)

    (callee, times) = (callees.key_at(at), callees.value_at(at))
    if added > room or is_enclosing[callee] { continue }
    added += times * @outlines[callee].call_size
    if added > room { continue }
    added += times
      * @count_added(proof_only(enclosing), callee, depth - 1, room - added, edit is_enclosing)
  }

  proof adds_up_by_callee(@program, callers, function, callees, depth - 1)
  is_enclosing[function] = false
  min(added, room + 1)
}

// Returns, for each function, a depth at which it's sure to fit. Counting each of many functions
// would be slow, so this bounds them all at once, as if indirect recursion were expanded too.
fn CallGraph.safe_depths(self, depth: u8, limit: Size) -> List<u8> {
  claim every function, safe in result { added_blocks(@program, [], function, safe) <= limit }

  var safe = List.filled(@outlines.size, u8(0)), bounds = List.filled(@outlines.size, 0)
  for done in 0..depth {
    bounds = @next_bounds(bounds, proof_only(done), limit)
    for function, bound in bounds {
      if bound <= limit { safe[function] = done + 1 }
    }
  }

  safe
}

// Takes each function's bound at `depth`, and returns its bound for one level more.
fn CallGraph.next_bounds(self, below: [Int], depth: ProofOnly<u8>, limit: Size) -> List<Int> {
  proved require are_bounds(@program, below, depth, limit)
  claim are_bounds(@program, result, depth + 1, limit)

  var bounds = List<Int>()
  for function, outline in @outlines {
    invariant bounds.size == function and are_bounds(@program, bounds, depth + 1, limit)

    callees = outline.callees
    var added = 0
    for at in 0..callees.size {
      invariant added >= min(added_by_first(@program, [function], callees, at, depth), limit + 1)

      (callee, times) = (callees.key_at(at), callees.value_at(at))
      proof adds_no_more(@program, [function], [], callee, depth, depth)
      if callee != function {
        added += times * (@outlines[callee].call_size + below[callee])
      }
    }

    proof adds_up_by_callee(@program, [], function, callees, depth)
    bounds.push(min(added, limit + 1))
  }

  bounds
}

// ## What the claims mean

// The blocks that expanding a function's calls `depth` levels deep adds, inside these callers.
pub spec fn added_blocks(program: Program, callers: [Size], function: Size, depth: Int) -> Int {
  claim result >= 0
  decreases 2 * max(depth, 0)

  if depth <= 0 or function >= program.functions.size { return 0 }
  calls_in(program.functions.value_at(function))
    .sum(callee => added_by_call(program, callers + [function], callee, depth - 1))
}

// Unless it's recursive, a call adds all its callee's blocks, one for the rest of the calling
// block, and whatever the callee's own calls add.
pub spec fn added_by_call(program: Program, callers: [Size], callee: Size, depth: Int) -> Int {
  claim result >= 0
  decreases 2 * max(depth, 0) + 1

  if callers.has(callee) or callee >= program.functions.size { return 0 }
  program.functions.value_at(callee).blocks.size + 1 + added_blocks(program, callers, callee, depth)
}

pub spec fn calls_in(function: Function) -> [Size] {
  function.blocks.values().flat_map(block => block.calls)
}

pub spec fn all_fit(program: Program, functions: [Size], depth: Int, limit: Int) -> Bool {
  every function in functions { added_blocks(program, [], function, depth) <= limit }
}

spec fn is_outline(outline: Outline, function: Function) -> Bool {
  outline.call_size == function.blocks.size + 1 and is_tally(outline.callees, calls_in(function))
}

spec fn is_tally(tally: Map<Size, Int>, items: [Size]) -> Bool {
  (every item in items { tally.has(item) })
    and every item, times in tally { times > 0 and times == items.count(other => other == item) }
}

spec fn is_marking(is_marked: [Bool], marked: [Size]) -> Bool {
  every at, mark in is_marked { mark == marked.has(at) }
}

// A bound that's over the limit says nothing.
spec fn are_bounds(program: Program, bounds: [Int], depth: Int, limit: Int) -> Bool {
  every function, bound in bounds {
    bound >= min(added_blocks(program, [], function, depth), limit + 1)
  }
}

// Less depth adds no more blocks, and nor do more callers.
proof fn adds_no_more(
  program: Program,
  callers: [Size],
  fewer: [Size],
  function: Size,
  depth: Int,
  deeper: Int,
) {
  require every caller in fewer { callers.has(caller) }
  claim if depth <= deeper {
    added_blocks(program, callers, function, depth)
      <= added_blocks(program, fewer, function, deeper)
  }

  decreases max(depth, 0)

  if 0 < depth <= deeper and function < program.functions.size {
    calls = calls_in(program.functions.value_at(function))
    prove every callee in calls {
      added_by_call(program, callers + [function], callee, depth - 1)
        <= added_by_call(program, fewer + [function], callee, deeper - 1)
    } by {
      adds_no_more(program, callers + [function], fewer + [function], callee, depth - 1, deeper - 1)
    }
  }
}

// What all the calls to the first `count` of these callees add.
spec fn added_by_first(
  program: Program,
  callers: [Size],
  callees: Map<Size, Int>,
  count: Int,
  depth: Int,
) -> Int {
  decreases max(count, 0)

  last = callees.entry_list().get(count - 1) else return 0
  added_by_first(program, callers, callees, count - 1, depth)
    + last.value * added_by_call(program, callers, last.key, depth)
}

// Adding up callee by callee comes to the same as call by call.
proof fn adds_up_by_callee(
  program: Program,
  callers: [Size],
  function: Size,
  callees: Map<Size, Int>,
  depth: Int,
) {
  require depth >= 0, function < program.functions.size
  require is_tally(callees, calls_in(program.functions.value_at(function)))
  claim added_blocks(program, callers, function, depth + 1)
    == added_by_first(program, callers + [function], callees, callees.size, depth)

  adds_up_by_first(
    program,
    callers + [function],
    calls_in(program.functions.value_at(function)),
    callees,
    callees.size,
    depth,
  )
}

proof fn adds_up_by_first(
  program: Program,
  callers: [Size],
  calls: [Size],
  callees: Map<Size, Int>,
  count: Int,
  depth: Int,
) {
  require 0 <= count <= callees.size
  require every call in calls { callees.position(call) is some(at) and at < count }
  require every at in 0..count {
    callees.entry_list()[at].value == calls.count(call => call == callees.entry_list()[at].key)
  }

  claim calls.sum(call => added_by_call(program, callers, call, depth))
    == added_by_first(program, callers, callees, count, depth)
  decreases count

  if count > 0 {
    last = callees.entry_list()[count - 1].key
    sum_without_item(calls, last, call => added_by_call(program, callers, call, depth))
    adds_up_by_first(
      program,
      callers,
      calls.filter(call => call != last),
      callees,
      count - 1,
      depth,
    )
  }
}

proof fn sum_without_item(items: [Size], item: Size, weight: fn(Size) -> Int) {
  claim items.sum(weight)
    == items.filter(it => it != item).sum(weight) + items.count(it => it == item) * weight(item)

  if items.size > 0 { sum_without_item(items[1..], item, weight) }
}
