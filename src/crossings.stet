// Works out what taking each edge does to the rules that a path has partly met.
//
// The cut graph has no cycles, so a path can only meet a rule's items in one order. What's left of
// a rule is called a stage, and rules that end alike share their stages. A stage is open at a node
// if a path may be at that stage there and still finish it. The others can be forgotten, which is
// what keeps the paths' states few.
import ./budget { Budget }
import ./cut_graph { CutGraph }
import ./numbering { Node, Step }
import ./rules { Mark, Rules, marks_of }

// Roughly what these cost.
const steps_per_item = 20
const steps_per_candidate = 2
const bytes_per_stage = 200
const bytes_per_slot = 32
const bytes_per_run = 16

// One edge's effect on a state, which has a bit for each slot: a position among a node's open
// stages.
pub type Crossing {
  // The edge meets a whole rule by itself.
  is_barred: Bool = false,
  // The slots whose stages it finishes.
  finished: List<u32> = [],
  // The target's slots for the rules that it begins.
  begun: List<u32> = [],
  // The slots that stay open.
  carried: List<Run> = [],
}

// Slots in a row, which become those that start at `to`. Neither row passes the end of a word.
data Run { from: u32, to: u32, size: u32 }

fn Crossing.carry(edit self, from: u32, to: u32) {
  if from % 64 != 0
      and to % 64 != 0
      and edit @carried.last() is some(run)
      and run.from + run.size == from
      and run.to + run.size == to {
    run.size += 1
  } else {
    @carried.push(Run { from, to, size: 1 })
  }
}

pub fn Crossing.size(self) -> Int { @finished.size + @begun.size + @carried.size }

// Sets `after` to the state at the edge's target. Returns false if the edge rules the path out.
pub fn Crossing.cross(self, before: [u64], edit after: [u64]) -> Bool {
  if @is_barred or @finished.any(slot => bits(before, slot, 1) == 1) { return false }
  after.fill(0)
  for slot in @begun { after[slot / 64] |= u64(1) << (slot % 64) }
  for run in @carried {
    after[run.to / 64] |= bits(before, run.from, run.size) << (run.to % 64)
  }

  true
}

fn bits(state: [u64], first: u32, size: u32) -> u64 {
  (state[first / 64] >> (first % 64)) & (u64.max_value() >> (64 - size))
}

// A node's number of open stages, and a Crossing for each of its arms.
pub data Junction { slot_count: Size, crossings: List<Crossing> }

// Returns a Junction for each node, or none if no rule applies to this graph.
pub fn find(cut: CutGraph, rules: Rules, edit budget: Budget) -> List<Junction>? {
  if rules.all.is_empty() { return none }
  stages = Stages(cut, rules, edit budget)
  if stages.all.is_empty() { return none }

  // Edges lead to earlier nodes, so a target's open stages are known before they're needed.
  var open = List<Set<Size>>(), junctions = List<Junction>()
  for node, Node { edges, .. } in cut.numbering.nodes {
    var open_here = Set<Size>(), arms = List<Crossing>()
    for arm, edge in edges {
      arms.push(
        stages.crossing(cut, Step { node, arm }, open[edge.target], edit open_here, edit budget)
      )
    }

    budget.hold(bytes_per_slot * open_here.size)
    junctions.push(Junction { slot_count: open_here.size, crossings: arms })
    open.push(open_here)
  }

  junctions
}

// The mark that a path has to meet next, and the position of the stage after that, if there is one.
data Stage { mark: Mark, next: Size? }

// Every path is always at a stage that `is_whole`, since it's all of some rule. It can only be at
// another once its time, as `times_met` gives it, is down to `opens_at`.
data StageUse { is_whole: Bool = false, opens_at: Int = -1 }

// `awaiting` has the positions of each mark's stages.
type Stages { all: Map<Stage, StageUse> = Map(), awaiting: Map<Mark, List<Size>> = Map() }

fn Stages.new(cut: CutGraph, rules: Rules, edit budget: Budget) -> Stages {
  times = times_met(cut)
  var stages = Stages {}
  for filed_under, _ in times {
    for rule in rules.filed_under(filed_under) {
      marks = rules.all[rule].items.map(item => Mark { ..filed_under, item })
      stages_before = stages.all.size
      if may_meet_all(marks, times) { stages.add_rule(marks, times) }
      budget.spend(steps_per_item * marks.size)
      budget.hold(bytes_per_stage * (stages.all.size - stages_before))
    }
  }

  for position in 0..stages.all.size {
    stages.awaiting.get_or_insert(stages.all.key_at(position).mark, []).push(position)
  }

  stages
}

// Times fall along every path. It's at a node at twice that node's number, and leaves just after.
fn time_at(node: Size) -> Int { 2 * node }

// The first time at which a path may meet each mark.
fn times_met(cut: CutGraph) -> Map<Mark, Int> {
  var times = Map<Mark, Int>()
  for node, Node { edges, .. } in cut.numbering.nodes {
    for arm, edge in edges {
      for mark in marks_of(cut, Step { node, arm }) {
        time = if mark.item is :block(_) { time_at(edge.target) } else { time_at(node) - 1 }
        edit first = times.get_or_insert(mark, time)
        first = max(first, time)
      }
    }
  }

  times
}

// False if a mark is out of reach, or two are edges from the same block.
fn may_meet_all(marks: [Mark], times: Map<Mark, Int>) -> Bool {
  Set.of(marks.filter_map(mark => times.get(mark))).size == marks.size
}

fn Stages.add_rule(edit self, marks: [Mark], times: Map<Mark, Int>) {
  var next: Size? = none
  for mark in marks.sorted_by(mark => times[mark]) {
    if next is some(later) {
      edit later_use = @all.value_at(later)
      later_use.opens_at = max(later_use.opens_at, times[mark])
    }

    next = Size(@all.position_or_insert(Stage { mark, next }, StageUse {}))
  }

  @all.value_at(next else panic("a rule has an item")).is_whole = true
}

// The stage that a path is at after it meets these marks, or none if they finish it.
fn Stages.advance(self, from: Size, marks: [Mark]) -> Size? {
  var stage = from
  for mark in marks {
    if @all.key_at(stage).mark == mark { stage = try @all.key_at(stage).next }
  }

  stage
}

// Adds the stages that can be finished by way of this step to those that are open at its node.
fn Stages.crossing(
  self,
  cut: CutGraph,
  step: Step,
  open_after: Set<Size>,
  edit open: Set<Size>,
  edit budget: Budget,
) -> Crossing {
  marks = marks_of(cut, step)
  var candidates = open_after.keys(), crossing = Crossing {}
  for mark in marks {
    if @awaiting.get(mark) is some(stages) { candidates.extend(stages) }
  }

  for stage in candidates {
    var to: u32? = none
    if @advance(stage, marks) is some(later) { to = u32(open_after.position(later) else continue) }

    StageUse { is_whole, opens_at } = @all.value_at(stage)
    if is_whole {
      if to is some(slot) { crossing.begun.push(slot) } else { crossing.is_barred = true }
    } else if time_at(step.node) <= opens_at {
      open.add(stage)
      from = u32(open.position(stage) else panic("it was just added"))
      if to is some(slot) { crossing.carry(from, slot) } else { crossing.finished.push(from) }
    }
  }

  budget.spend(steps_per_candidate * candidates.size)
  budget.hold(bytes_per_run * crossing.size())
  crossing
}
