// Expands calls in place, so that a function's paths run through the functions that it calls.
//
// When block `b` calls `f`, the copy of f's block `x` is named `b/f:x`, and what's left of `b`
// after its first call is a block named `b+1`.
import ./cut_graph { CutGraph, Origin }
import ./flow { FlowBlock }
import ./program { Function, Program, entry }
import ./size_limit { added_by_call, max_added, total_added }
import ./traces { Call, Trace }
import ./walks { Walk }

// A program whose calls are expanded `depth` levels deep. With 0, each function stands alone.
// `keeps_origins` is for rules, and a Study sets it.
pub data Inlined { program: Program, depth: u8, keeps_origins: Bool = false }

// `enclosing` is the function that's being numbered, and those that are expanded around the call.
// A recursive call is left alone, since expanding it would never end.
fn Inlined.is_expanded(self, callee: Size, enclosing: [Size]) -> Bool {
  enclosing.size <= @depth and not enclosing.has(callee)
}

// Puts a block's name in quotes if it could be mistaken for one that expanding a call makes. A
// callee's name needs none, since the block before it says which function is called.
fn Inlined.quoted(self, name: Str) -> Text {
  claim if @depth == 0 { result == name }

  if @depth == 0 or name.find_in(name_syntax) is none { return name }
  `"` + name.replace(`"`, `""`) + `"`
}

const name_syntax = ascii_set(`+/"`)

pub fn Inlined.cut(self, function: Size) -> CutGraph {
  require function < @program.functions.size
  proved require @fits(function)

  // It's expanded to the full depth, with just the blocks that the limit counts.
  claim result.search.blocks.size
    == @program.functions.value_at(function).blocks.size
      + total_added(@program, :blocks, [], function, @depth)

  // With no calls to expand, the graph that's cut is the one that was read.
  claim if @depth == 0 {
    is_copy(result.search.blocks, @program.functions.value_at(function))
  }

  var blocks = List<FlowBlock>(), origins = List<Origin>()
  @add_copy([function], "", [], edit blocks, edit origins)
  CutGraph(blocks, origins)
}

// Adds a copy of the last of `enclosing`, entry first. Where it would return, it goes to
// `on_return`, which is empty for the outermost function.
fn Inlined.add_copy(
  self,
  enclosing: [Size],
  prefix: Str,
  on_return: [Size],
  edit blocks: List<FlowBlock>,
  edit origins: List<Origin>,
) {
  spec is_alone = @depth == 0 and (old blocks).is_empty() and prefix == "" and on_return.is_empty()
  spec level = enclosing.size - 1
  spec depth_left = @depth - level

  claim blocks.size
    == (old blocks).size
      + @program.functions.value_at(enclosing[level]).blocks.size
      + total_added(@program, :blocks, enclosing[..level], enclosing[level], depth_left)
  claim if is_alone {
    is_copy(blocks, @program.functions.value_at(enclosing[enclosing.size - 1]))
  }

  function = @program.function(enclosing[enclosing.size - 1])
  first = blocks.size
  for position in 0..function.blocks.size {
    invariant blocks.size == first + position
    invariant if is_alone {
      every at, block in blocks { block.name == function.blocks.entry_list()[at].key }
    }

    blocks.push(FlowBlock { name: prefix + @quoted(function.name(position)), successors: [] })
    if @keeps_origins {
      origins.push(Origin {
        instance: first,
        function: enclosing[enclosing.size - 1],
        block: position,
      })
    }
  }

  spec var calls_done: List<Size> = []
  for position in 0..function.blocks.size {
    invariant calls_done == function.blocks.values()[..position].flat_map(it => it.calls)
    invariant blocks.size == first + function.blocks.size + @added_by(enclosing, calls_done)

    block = function.block(position)
    var part = first + position
    for calls_before, callee in block.calls {
      invariant blocks.size
        == first
          + function.blocks.size
          + @added_by(enclosing, calls_done + block.calls[..calls_before])
      invariant if is_alone {
        part == position and is_copy_up_to(blocks, function, position)
      }

      if not @is_expanded(callee, enclosing) { continue }
      name = prefix + @quoted(function.name(position))
      site = if calls_before == 0 { copy name } else { "{name}+{calls_before}" }
      next_part = blocks.size
      blocks.push(FlowBlock { name: "{name}+{calls_before + 1}", successors: [] })
      if @keeps_origins { origins.push(origins[part]) }
      blocks[part].successors = [blocks.size + entry]
      @add_copy(
        enclosing + [callee],
        "{site}/{@program.name(callee)}:",
        [next_part],
        edit blocks,
        edit origins,
      )
      part = next_part
    }

    spec calls_done += block.calls
    blocks[part].successors = if block.successors.is_empty() {
      on_return
    } else {
      block.successors.map(next => Size(first + next))
    }
  }
}

// How one of a trace's calls went through the graph that `cut` makes of its function.
pub fn Inlined.walk(self, trace: Trace, call: Call) -> Walk {
  var arms = List<Size>()
  has_returned = @add_arms(trace, call, [call.function], edit arms)
  Walk { arms, has_returned }
}

// The edges into a copy and out of it are their blocks' only arms.
const only_arm: Size = 0

// Returns false if the trace stopped before this call returned.
fn Inlined.add_arms(
  self,
  trace: Trace,
  call: Call,
  enclosing: [Size],
  edit arms: List<Size>,
) -> Bool {
  function = @program.function(call.function)
  var position = entry, calls_made = 0
  for step in 0..=call.walk.arms.size {
    block = function.block(position)
    for callee in block.calls {
      inner = call.callees.get(calls_made) else return false
      calls_made += 1
      if not @is_expanded(callee, enclosing) { continue }
      arms.push(only_arm)
      if not @add_arms(trace, trace.calls[inner], enclosing + [callee], edit arms) { return false }
      arms.push(only_arm)
    }

    arm = call.walk.arms.get(step) else break
    arms.push(arm)
    position = block.successors[arm]
  }

  call.walk.has_returned
}

// ## What the claims mean

pub spec fn Inlined.fits(self, function: Size) -> Bool {
  size_limit.fits(@program, function, @depth, max_added)
}

// The blocks that these calls from the last of `enclosing` add.
spec fn Inlined.added_by(self, enclosing: [Size], calls: [Size]) -> Int {
  if enclosing.size > @depth { return 0 }
  calls.sum(callee => added_by_call(@program, :blocks, enclosing, callee, @depth - enclosing.size))
}

pub spec fn is_copy(blocks: [FlowBlock], function: Function) -> Bool {
  is_copy_up_to(blocks, function, blocks.size)
}

// All the names are the function's, and so are the successors of the first `done` blocks.
pub spec fn is_copy_up_to(blocks: [FlowBlock], function: Function, done: Int) -> Bool {
  blocks.size == function.blocks.size and every position, block in blocks {
    block.name == function.blocks.entry_list()[position].key
      and (position >= done or block.successors == function.blocks.value_at(position).successors)
  }
}
