// What size_limit's claims mean. These count call by call, and share no code with what they check.
part of size_limit

// What expanding a function's calls `depth` levels deep adds, inside these callers.
pub spec fn total_added(
  program: Program,
  unit: Unit,
  callers: [Size],
  function: Size,
  depth: Int,
) -> Int {
  claim result >= 0
  decreases 2 * max(depth, 0)

  if depth <= 0 or function >= program.functions.size { return 0 }
  calls_in(program.functions.value_at(function))
    .sum(callee => added_by_call(program, unit, callers + [function], callee, depth - 1))
}

// Unless it's recursive, a call adds a copy of its callee, and whatever that one's own calls add.
pub spec fn added_by_call(
  program: Program,
  unit: Unit,
  callers: [Size],
  callee: Size,
  depth: Int,
) -> Int {
  claim result >= 0
  decreases 2 * max(depth, 0) + 1

  if callers.has(callee) or callee >= program.functions.size { return 0 }
  size_of_call(program.functions.value_at(callee), unit)
    + total_added(program, unit, callers, callee, depth)
}

// A call adds all its callee's blocks and edges, and one block for the rest of the calling block.
pub spec fn size_of_call(callee: Function, unit: Unit) -> Int {
  claim result >= 0

  match unit {
    :blocks => callee.blocks.size + 1
    :edges => callee.blocks.values().sum(block => block.successors.size)
  }
}

pub spec fn calls_in(function: Function) -> [Size] {
  function.blocks.values().flat_map(block => block.calls)
}

pub spec fn fits(program: Program, function: Size, depth: Int, limit: Amount) -> Bool {
  total_added(program, :blocks, [], function, depth) <= limit.blocks
    and total_added(program, :edges, [], function, depth) <= limit.edges
}

pub spec fn all_fit(program: Program, functions: [Size], depth: Int, limit: Amount) -> Bool {
  every function in functions { fits(program, function, depth, limit) }
}

// It's only said to be over the limit on edges if it's within the one on blocks.
pub spec fn is_over(
  program: Program,
  function: Size,
  depth: Int,
  limit: Amount,
  unit: Unit,
) -> Bool {
  not fits(program, function, depth, limit)
    and (unit is :blocks) == (total_added(program, :blocks, [], function, depth) > limit.blocks)
}

pub spec fn is_first_over(
  program: Program,
  functions: [Size],
  depth: Int,
  limit: Amount,
  function: Size,
  unit: Unit,
) -> Bool {
  functions.find(function) is some(at)
    and all_fit(program, functions[..at], depth, limit)
    and is_over(program, function, depth, limit, unit)
}
