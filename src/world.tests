// A slow and obvious account of functions that call each other. Like the model of one function, it
// calls none of the program's code.
import random
import ./model { Model, random_model }

// Functions named f0, f1 and so on. `calls` has each function's blocks' callees.
pub data World { models: List<Model>, calls: List<List<List<Int>>> }

pub fn random_world(edit rng: random.Rng, most_blocks: Int = 9) -> World {
  models = List.filled_by(4, _ => random_model(edit rng, most_blocks))
  calls = models.map(model => model.successors.map(_ => {
    List.filled_by(max(rng.below(6) - 3, 0), _ => rng.below(4))
  }))

  World { models, calls }
}

// Functions that call each other freely, and often one callee several times. Their edges lead
// anywhere and may repeat. Some functions have many, and others none.
pub fn tangled_world(edit rng: random.Rng, count: Int, most_blocks: Int) -> World {
  var world = World { models: [], calls: [] }
  for _ in 0..count {
    size = 1 + rng.below(most_blocks)
    var calls = List.filled(size, List<Int>())
    for _ in 0..rng.below(5) {
      callee = rng.below(count)
      for _ in 0..=rng.below(3) { calls[rng.below(size)].push(callee) }
    }

    most_arms = [0, 4, 32][rng.below(3)]
    successors = List.filled_by(size, _ => {
      List.filled_by(rng.below(most_arms + 1), _ => rng.below(size))
    })

    world.models.push(Model { successors })
    world.calls.push(calls)
  }

  world
}

pub fn World.file(self) -> Text {
  var file = ""
  for function, model in @models {
    file.add("function f{function}\n")
    for block, targets in model.successors {
      file.add("b{block}")
      for at, callee in @calls[function][block] {
        file.add("{if at == 0 { " calls" } else { "" }} f{callee}")
      }

      for at, target in targets { file.add("{if at == 0 { " ->" } else { "" }} b{target}") }
      file.add("\n")
    }
  }

  file
}

// How far one call has got: its block, and how many of that block's calls have returned.
pub data Frame { function: Int, block: Int, calls_done: Int = 0 }

// `at` has the whole stack, as a block begins or as it goes on after a call. `returned` has the
// size of the stack that the returning call was on top of.
pub type Event = at(List<Frame>) | returned(Int)

// What one test did, starting with a call of f0.
pub data Run { events: List<Event>, has_returned: Bool }

// The test dies as soon as it has begun `most_blocks` blocks, if it gets that far.
pub fn World.random_run(self, edit rng: random.Rng, most_blocks: Int) -> Run {
  var events = List<Event>(), blocks_left = most_blocks
  has_returned = @call([], 0, edit events, edit blocks_left, edit rng)
  Run { events, has_returned }
}

// Returns false if the test died.
fn World.call(
  self,
  callers: [Frame],
  function: Int,
  edit events: List<Event>,
  edit blocks_left: Int,
  edit rng: random.Rng,
) -> Bool {
  var block = 0
  loop {
    var stack = callers + [Frame { function, block }]
    events.push(:at(stack))
    blocks_left -= 1
    if blocks_left == 0 { return false }

    for callee in @calls[function][block] {
      if not @call(stack, callee, edit events, edit blocks_left, edit rng) { return false }
      stack[callers.size].calls_done += 1
      events.push(:at(stack))
    }

    block = rng.choice(@models[function].successors[block]) else break
  }

  events.push(:returned(callers.size + 1))
  true
}

// The blocks that a trace of the run lists.
pub fn Run.blocks(self) -> List<Frame> {
  var blocks = List<Frame>()
  for event in @events {
    if event is :at(stack) and stack.last() is some(top) and top.calls_done == 0 {
      blocks.push(top)
    }
  }

  blocks
}

pub fn Frame.word(self) -> Text { "f{@function}:b{@block}" }

pub fn Run.trace(self, name: Str) -> Text {
  ending = if @has_returned { "" } else { " ..." }
  "trace {name}\n{@blocks().map(frame => frame.word()).join(" ")}{ending}\n"
}

// The trace file for some runs, which are named t0, t1 and so on.
pub fn run_file(runs: [Run]) -> Text {
  List.filled_by(runs.size, at => runs[at].trace("t{at}")).join("")
}
