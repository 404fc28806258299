// The terms and lemmas that only size_limit's own proofs use.
part of size_limit

spec fn is_outline(outline: Outline, function: Function) -> Bool {
  outline.call_size.blocks == size_of_call(function, :blocks)
    and outline.call_size.edges == size_of_call(function, :edges)
    and is_tally(outline.callees, calls_in(function))
}

spec fn is_tally(tally: Map<Size, Int>, items: [Size]) -> Bool {
  (every item in items { tally.has(item) })
    and every item, times in tally { times > 0 and times == items.count(other => other == item) }
}

spec fn is_marking(is_marked: [Bool], marked: [Size]) -> Bool {
  every at, mark in is_marked { mark == marked.has(at) }
}

// A bound that's over the limit says nothing.
spec fn are_bounds(program: Program, bounds: [Amount], depth: Int, limit: Amount) -> Bool {
  every function, bound in bounds {
    bound.blocks >= min(total_added(program, :blocks, [], function, depth), limit.blocks + 1)
      and bound.edges >= min(total_added(program, :edges, [], function, depth), limit.edges + 1)
  }
}

proof fn fits_at_less_depth(
  program: Program,
  function: Size,
  depth: Int,
  deeper: Int,
  limit: Amount,
) {
  claim if depth <= deeper and fits(program, function, deeper, limit) {
    fits(program, function, depth, limit)
  }

  adds_no_more(program, :blocks, [], [], function, depth, deeper)
  adds_no_more(program, :edges, [], [], function, depth, deeper)
}

// Less depth adds no more, and nor do more callers.
proof fn adds_no_more(
  program: Program,
  unit: Unit,
  callers: [Size],
  fewer: [Size],
  function: Size,
  depth: Int,
  deeper: Int,
) {
  require every caller in fewer { callers.has(caller) }
  claim if depth <= deeper {
    total_added(program, unit, callers, function, depth)
      <= total_added(program, unit, fewer, function, deeper)
  }

  decreases max(depth, 0)

  if 0 < depth <= deeper and function < program.functions.size {
    calls = calls_in(program.functions.value_at(function))
    prove every callee in calls {
      added_by_call(program, unit, callers + [function], callee, depth - 1)
        <= added_by_call(program, unit, fewer + [function], callee, deeper - 1)
    } by {
      adds_no_more(
        program,
        unit,
        callers + [function],
        fewer + [function],
        callee,
        depth - 1,
        deeper - 1,
      )
    }
  }
}

// What all the calls to the first `count` of these callees add.
spec fn added_by_first(
  program: Program,
  unit: Unit,
  callers: [Size],
  callees: Map<Size, Int>,
  count: Int,
  depth: Int,
) -> Int {
  decreases max(count, 0)

  last = callees.entry_list().get(count - 1) else return 0
  added_by_first(program, unit, callers, callees, count - 1, depth)
    + last.value * added_by_call(program, unit, callers, last.key, depth)
}

// Adding up callee by callee comes to the same as call by call.
proof fn adds_up_by_callee(
  program: Program,
  unit: Unit,
  callers: [Size],
  function: Size,
  callees: Map<Size, Int>,
  depth: Int,
) {
  require depth >= 0, function < program.functions.size
  require is_tally(callees, calls_in(program.functions.value_at(function)))
  claim total_added(program, unit, callers, function, depth + 1)
    == added_by_first(program, unit, callers + [function], callees, callees.size, depth)

  adds_up_by_first(
    program,
    unit,
    callers + [function],
    calls_in(program.functions.value_at(function)),
    callees,
    callees.size,
    depth,
  )
}

proof fn adds_up_by_first(
  program: Program,
  unit: Unit,
  callers: [Size],
  calls: [Size],
  callees: Map<Size, Int>,
  count: Int,
  depth: Int,
) {
  require 0 <= count <= callees.size
  require every call in calls { callees.position(call) is some(at) and at < count }
  require every at in 0..count {
    callees.entry_list()[at].value == calls.count(call => call == callees.entry_list()[at].key)
  }

  claim calls.sum(call => added_by_call(program, unit, callers, call, depth))
    == added_by_first(program, unit, callers, callees, count, depth)
  decreases count

  if count > 0 {
    last = callees.entry_list()[count - 1].key
    sum_without_item(calls, last, call => added_by_call(program, unit, callers, call, depth))
    adds_up_by_first(
      program,
      unit,
      callers,
      calls.filter(call => call != last),
      callees,
      count - 1,
      depth,
    )
  }
}

proof fn sum_without_item(items: [Size], item: Size, weight: fn(Size) -> Int) {
  claim items.sum(weight)
    == items.filter(it => it != item).sum(weight) + items.count(it => it == item) * weight(item)

  if items.size > 0 { sum_without_item(items[1..], item, weight) }
}
