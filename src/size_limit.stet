// Finds whether expanding calls would add too many blocks to a function, without expanding them.
//
// Each call that's expanded adds all its callee's blocks, and one for the rest of the calling
// block.
import ./program { Function, Program }

pub const max_added_blocks = 100_000

// `function` is the first that's too large, and `deepest_fit` the greatest depth at which none is.
pub data Excess { function: Size, deepest_fit: u8 }

// Returns none if no more than `limit` blocks would be added to each of these functions.
pub fn find_excess(program: Program, functions: [Size], depth: u8, limit: Size) -> Excess? {
  if depth == 0 { return none }
  outlines = List.filled_by(program.functions.size, function => Outline(program.function(function)))
  safe = safe_depths(outlines, depth, limit)
  var is_enclosing = List.filled(outlines.size, false)
  var first: Size? = none, deepest = depth
  for function in functions {
    while deepest > safe[function]
        and count_added(outlines, function, deepest, limit, edit is_enclosing) > limit {
      if first is none { first = function }
      deepest -= 1
    }
  }

  Excess { function: try first, deepest_fit: deepest }
}

// What counting needs to know of a function. `call_size` is the blocks that one call of it adds,
// before its own calls are expanded. `callees` says how many times it calls each function.
data Outline { call_size: Int, callees: Map<Size, Int> }

fn Outline.new(function: Function) -> Outline {
  var callees = Map<Size, Int>()
  for _, block in function.blocks {
    for callee in block.calls { callees.increment(callee) }
  }

  Outline { call_size: function.blocks.size + 1, callees }
}

// Returns the blocks that expanding a function's calls adds, or `room + 1` as soon as that's more
// than `room`. So its time doesn't grow with the expansion. `is_enclosing` marks the functions that
// are expanded around this one. The count depends on those, so it can't be kept for another caller.
fn count_added(
  outlines: [Outline],
  function: Size,
  depth: u8,
  room: Size,
  edit is_enclosing: List<Bool>,
) -> Int {
  if depth == 0 { return 0 }
  is_enclosing[function] = true
  var added = 0
  for callee, times in outlines[function].callees {
    if is_enclosing[callee] { continue }
    added += times * outlines[callee].call_size
    if added > room { break }
    added += times * count_added(outlines, callee, depth - 1, room - added, edit is_enclosing)
  }

  is_enclosing[function] = false
  min(added, room + 1)
}

// Returns, for each function, a depth at which it's sure to fit. Counting each of many functions
// would be slow, so this bounds them all at once, as if indirect recursion were expanded too.
fn safe_depths(outlines: [Outline], depth: u8, limit: Size) -> List<u8> {
  var safe = List.filled(outlines.size, u8(0)), bounds = List.filled(outlines.size, 0)
  for done in 0..depth {
    bounds = List.filled_by(outlines.size, function => {
      min(bound_added(outlines, function, bounds), limit + 1)
    })

    for function, bound in bounds {
      if bound <= limit { safe[function] = done + 1 }
    }
  }

  safe
}

// `below` has each function's bound for one level less.
fn bound_added(outlines: [Outline], function: Size, below: [Int]) -> Int {
  var added = 0
  for callee, times in outlines[function].callees {
    if callee != function {
      added += times * (outlines[callee].call_size + below[callee])
    }
  }

  added
}
