// A slow and obvious account of a function's paths, for tests to compare the program with. It calls
// none of the program's code.
import random

// A function whose blocks are named b0, b1 and so on. It starts at b0.
pub data Model { successors: List<List<Int>> }

pub data ModelPath { is_again: Bool, blocks: List<Int>, back_to: Int? }

// Most edges lead a little way forward, so that branches join again. The others lead anywhere,
// which makes loops with several entries, loops with no exit and blocks that nothing reaches.
pub fn random_model(edit rng: random.Rng, most_blocks: Int = 9) -> Model {
  size = 1 + rng.below(most_blocks)
  var successors = List<List<Int>>()
  for block in 0..size {
    var targets = List<Int>()
    for _ in 0..(if rng.below(8) == 0 { 0 } else { 2 + rng.below(2) }) {
      target = if rng.below(8) == 0 { rng.below(size) } else { block + 1 + rng.below(3) }
      if target < size and not targets.has(target) { targets.push(target) }
    }

    successors.push(targets)
  }

  Model { successors }
}

// The graph file for the function, which is named f.
pub fn Model.file(self) -> Text {
  var file = "function f\n"
  for block, targets in @successors {
    arrow = if targets.is_empty() { "" } else { " ->" }
    file.add("b{block}{arrow}{targets.map(target => " b{target}").join("")}\n")
  }

  file
}

fn Model.search(self, take stack: List<Int>, edit seen: Set<Int>, edit found: List<(Int, Int)>) {
  block = stack[stack.size - 1]
  seen.add(block)
  for next in @successors[block] {
    if stack.has(next) { found.push((block, next)) }
    if not seen.has(next) { @search(stack + [next], edit seen, edit found) }
  }
}

pub fn Model.back_edges(self) -> List<(Int, Int)> {
  var seen = Set<Int>(), found = List<(Int, Int)>()
  @search([0], edit seen, edit found)
  found
}

fn Model.finish(self, begun: ModelPath, back_edges: [(Int, Int)], edit paths: List<ModelPath>) {
  block = begun.blocks[begun.blocks.size - 1]
  if @successors[block].is_empty() { paths.push(begun) }
  for next in @successors[block] {
    if back_edges.has((block, next)) {
      paths.push(ModelPath { ..begun, back_to: next })
    } else {
      @finish(ModelPath { ..begun, blocks: begun.blocks + [next] }, back_edges, edit paths)
    }
  }
}

// Every path. Its position is the number that it should have.
pub fn Model.paths(self) -> List<ModelPath> {
  back_edges = @back_edges()
  var paths = List<ModelPath>()
  @finish(ModelPath { is_again: false, blocks: [0], back_to: none }, back_edges, edit paths)
  for header in Set.of(back_edges.map(edge => edge.1)).keys().sorted() {
    @finish(ModelPath { is_again: true, blocks: [header], back_to: none }, back_edges, edit paths)
  }

  paths
}

pub fn ModelPath.text(self) -> Text { @text_by(block => "b{block}") }

pub fn ModelPath.text_by(self, name: fn(Int) -> Text) -> Text {
  before = if @is_again { "(again) " } else { "" }
  after = if @back_to is some(header) { " (back to {name(header)})" } else { "" }
  "{before}{@blocks.map(name).join(" ")}{after}"
}

// The blocks that one call runs. It's stopped after 30, in case it's in a loop with no exit.
pub fn Model.random_run(self, edit rng: random.Rng) -> List<Int> {
  var blocks: List<Int> = [0]
  while blocks.size < 30 {
    blocks.push(rng.choice(@successors[blocks[blocks.size - 1]]) else break)
  }

  blocks
}

pub fn Model.returns(self, run: [Int]) -> Bool { @successors[run[run.size - 1]].is_empty() }

// The paths that a run finished, if it returned from any exit that it got to.
pub fn Model.paths_taken(self, run: [Int]) -> List<ModelPath> {
  @paths_finished(run, @returns(run))
}

pub fn Model.paths_finished(self, run: [Int], has_returned: Bool) -> List<ModelPath> {
  back_edges = @back_edges()
  var paths = List<ModelPath>(), first = 0
  for at, block in run {
    next = run.get(at + 1)
    is_end = if next is some(target) { back_edges.has((block, target)) } else { has_returned }
    if is_end {
      paths.push(ModelPath { is_again: first > 0, blocks: run[first..at + 1], back_to: next })
      first = at + 1
    }
  }

  paths
}

// The trace file for some runs, which are named t0, t1 and so on.
pub fn Model.trace_file(self, runs: [List<Int>]) -> Text {
  var file = ""
  for at, run in runs {
    ending = if @returns(run) { "" } else { " ..." }
    file.add("trace t{at}\nf:{run.map(block => "b{block}").join(" ")}{ending}\n")
  }

  file
}

// Each choice that a path makes. Where to start is one, if the function has a loop.
fn Model.decisions(self, path: ModelPath) -> List<Text> {
  var made = List<Text>()
  if not @back_edges().is_empty() { made.push("start {path.is_again} {path.blocks[0]}") }
  for at, block in path.blocks {
    next = path.blocks.get(at + 1) else path.back_to else continue
    if @successors[block].size > 1 { made.push("{block} to {next}") }
  }

  made
}

// `nearest` is the earliest of the tested paths at that distance.
pub data Untested { number: Int, distance: Int, nearest: Int? }

// Every path whose number isn't among `tested`, closest first.
pub fn Model.ranked_untested(self, tested: [Int]) -> List<Untested> {
  made = @paths().map(path => @decisions(path))
  var ranked = List<Untested>()
  for number in 0..made.size {
    if tested.has(number) { continue }
    distances = tested.map(other => made[number].count(choice => not made[other].has(choice)))
    ranked.push(match distances.find_min_by(distance => distance) {
      some(at) => Untested { number, distance: distances[at], nearest: tested[at] }
      none => Untested { number, distance: made[number].size, nearest: none }
    })
  }

  ranked.sorted_by(path => (path.distance, path.number))
}
