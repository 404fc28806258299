// A slow and obvious account of `--inline`. Where the program copies blocks, this takes each stack
// of calls that a function can get to as one block of a Model.
import ./model { Model, ModelPath }
import ./world { Frame, Run, World }

// `stacks` has an item for each of the model's blocks.
pub data Expansion { model: Model, stacks: List<List<Frame>> }

pub fn expand(world: World, function: Int, depth: Int) -> Expansion {
  var stacks: List<List<Frame>> = [[Frame { function, block: 0 }]], done = 0
  while done < stacks.size {
    for next in next_stacks(world, stacks[done], depth) { stacks.push_unique(next) }
    done += 1
  }

  // The loops' headers are numbered in this order: a function's own, and then those in its calls.
  stacks.sort_by(stack => {
    (callers, top) = (stack[..stack.size - 1], stack[stack.size - 1])
    (callers.map(caller => (caller.block, caller.calls_done)), top.block, top.calls_done)
  })

  successors = stacks.map(stack => next_stacks(world, stack, depth).map(next => {
    Int(stacks.find(next) else panic("every stack in reach was listed"))
  }))

  Expansion { model: Model { successors }, stacks }
}

pub fn expand_all(world: World, depth: Int) -> List<Expansion> {
  List.filled_by(world.models.size, function => expand(world, function, depth))
}

fn next_stacks(world: World, stack: [Frame], depth: Int) -> List<List<Frame>> {
  (callers, top) = (stack[..stack.size - 1], stack[stack.size - 1])
  for at, callee in world.calls[top.function][top.block] {
    is_recursive = stack.any(frame => frame.function == callee)
    if at >= top.calls_done and callers.size < depth and not is_recursive {
      return [callers + [Frame { ..top, calls_done: at }, Frame { function: callee, block: 0 }]]
    }
  }

  successors = world.models[top.function].successors[top.block]
  if successors.is_empty() and callers.last() is some(caller) {
    return [callers[..callers.size - 1] + [Frame { ..caller, calls_done: caller.calls_done + 1 }]]
  }

  successors.map(block => callers + [Frame { function: top.function, block }])
}

pub fn Expansion.name(self, block: Int) -> Text {
  var name = ""
  for level, frame in @stacks[block] {
    name.add(if level == 0 { "b{frame.block}" } else { "/{frame.word()}" })
    if frame.calls_done > 0 { name.add("+{frame.calls_done}") }
  }

  name
}

pub fn Expansion.text(self, path: ModelPath) -> Text { path.text_by(block => @name(block)) }

// One of a run's calls, the paths that it finished, and any that it was still on when the test
// died.
pub data CallPaths { function: Int, paths: List<ModelPath>, unfinished: ModelPath? }

// Lists a run's calls in the order that they began. `expansions` has an item for each function.
pub fn paths_of_calls(expansions: [Expansion], run: Run) -> List<CallPaths> {
  var calls = List<CallPaths>(), depth = 0
  for first, event in run.events {
    :at(stack) = event else continue
    if stack.size > depth {
      function = stack[stack.size - 1].function
      (blocks, has_returned) = expansions[function].blocks_of_call(run, first, stack.size)
      var paths = expansions[function].model.paths_finished(blocks, true)
      unfinished = if has_returned { none } else { paths.pop() }
      calls.push(CallPaths { function, paths, unfinished })
    }

    depth = stack.size
  }

  calls
}

// The call begins at the run's event number `first`, with `depth` frames on the stack. Returns its
// blocks, and whether it returned.
fn Expansion.blocks_of_call(self, run: Run, first: Int, depth: Int) -> (List<Int>, Bool) {
  var blocks = List<Int>()
  for event in run.events[first..] {
    match event {
      // A stack that isn't listed is in a call that's not expanded, or just after one.
      :at(stack) => if @stacks.find(copy stack[depth - 1..]) is some(block) { blocks.push(block) }
      :returned(size) => if size == depth { return (blocks, true) }
    }
  }

  (blocks, false)
}

// The greatest depths, up to 255, at which an expansion is within the limit on blocks, and within
// both limits.
pub data Fit { blocks: Int, both: Int }

// Lists every chain of calls that's expanded, one level after another.
pub fn deepest_fit(world: World, function: Int, most_blocks: Int, most_edges: Int) -> Fit {
  callees = world.calls.map(blocks => blocks.flat_map(calls => calls))
  edge_counts = world.models.map(model => model.successors.sum(targets => Set.of(targets).size))
  var chains: List<List<Int>> = [[function]], blocks = 0, edges = 0, both = 255
  for depth in 0..255 {
    var longer = List<List<Int>>()
    for chain in chains {
      for callee in callees[chain[chain.size - 1]] {
        if chain.has(callee) { continue }
        blocks += world.models[callee].successors.size + 1
        edges += edge_counts[callee]
        if blocks > most_blocks or edges > most_edges { both = min(both, depth) }
        if blocks > most_blocks { return Fit { blocks: depth, both } }
        longer.push(chain + [callee])
      }
    }

    chains = longer
  }

  Fit { blocks: 255, both }
}
