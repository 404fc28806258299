// The paths that no rule rules out, of which there may be far too many to list.
//
// Paths that get to a node with the same rules partly met can go on in the same ways, so they share
// a state there. A table for each node says what each of its arms does to each of its states.
import big { Nat }
import ./arrivals { Arrivals, State }
import ./budget { Budget }
import ./crossings { Junction }
import ./cut_graph { CutGraph }
import ./numbering { Numbering, Step }
import ./rules { Rules }

// Stands in a table for the state after an arm that only leads to paths that are ruled out.
const barred = u16.max_value()

// `next` has a row for each arm, with an item for each state. `states_before` adds up the states of
// the nodes that were tabulated earlier, which are those with higher numbers.
data Table { states_before: Size, state_count: Size, next: List<State> }

// `tables` is empty if no rule applies, and then each node has just state 0.
pub type Remaining { pub readonly count: Nat, tables: List<Table> }

// Fails with TooTangled if counting would go over the budget.
pub fn Remaining.new(cut: CutGraph, rules: Rules, limits: Budget = Budget {}) -> Remaining {
  claim if rules.all.is_empty() {
    succeeds and result.count.value() == cut.numbering.path_count().value()
  }

  var budget = copy limits
  numbering = cut.numbering
  junctions = crossings.find(cut, rules, edit budget)
    else return Remaining { count: numbering.path_count(), tables: [] }
  var remaining = tabulate(numbering, junctions, edit budget)
  remaining.bar_dead_ends(numbering)
  remaining
}

pub fn Remaining.state_count(self, node: Size) -> Size {
  if @tables.is_empty() { 1 } else { @tables[node].state_count }
}

// A position for each state of each node.
pub fn Remaining.position(self, node: Size, state: State) -> Size {
  if @tables.is_empty() { node } else { @tables[node].states_before + state }
}

pub fn Remaining.position_count(self, numbering: Numbering) -> Size {
  last = @tables.first() else return numbering.nodes.size
  last.states_before + last.state_count
}

// Returns, at each state's position, the least that the rest of a path that remains can cost.
pub fn Remaining.least_costs(self, numbering: Numbering, cost_of: fn(Step) -> Int) -> List<Int> {
  var costs = List.filled(@position_count(numbering), Int.max_value())
  for at, node in numbering.nodes {
    if @tables.is_empty() {
      if node.edges.is_empty() { costs[at] = 0 }
      for arm, edge in node.edges {
        costs[at] = min(costs[at], cost_of(Step { node: at, arm }) + costs[edge.target])
      }

      continue
    }

    Table { states_before: first, state_count, next } = @tables[at]
    if node.edges.is_empty() { costs[first..][..state_count].fill(0) }
    for arm, edge in node.edges {
      cost = cost_of(Step { node: at, arm })
      first_after = @tables[edge.target].states_before
      for state, after in next[arm * state_count..][..state_count] {
        if after == barred { continue }
        costs[first + state] = min(costs[first + state], cost + costs[first_after + after])
      }
    }
  }

  costs
}

// The state after a step, or none if no path that remains goes on that way.
pub fn Remaining.after(self, step: Step, state: State) -> State? {
  if @tables.is_empty() { return 0 }
  table = @tables[step.node]
  next = table.next[step.arm * table.state_count + state]
  if next == barred { none } else { next }
}

// Returns the lowest number from this one on whose path remains, if there is one.
pub fn Remaining.first_from(self, numbering: Numbering, number: Nat) -> Nat? {
  if number.compare(numbering.path_count()) >= 0 { return none }
  if @tables.is_empty() { return number }

  // Follow the number's path until it's ruled out.
  var path = numbering.decode(number) else panic("the number is below the count")
  var states: List<State> = [0]
  for step in path {
    states.push(@after(step, states[states.size - 1]) else break)
  }

  if states.size > path.size { return number }

  // Leave it as late as possible by a later arm, and go on from there by the earliest ones.
  path.truncate(states.size)
  var turn: (Step, State)? = none
  while turn is none {
    left = try path.pop()
    turn = @first_open(numbering, Step { ..left, arm: left.arm + 1 }, states[path.size])
  }

  while turn is some((step, state)) {
    path.push(step)
    turn = @first_open(numbering, Step { node: numbering.edge(step).target, arm: 0 }, state)
  }

  numbering.encode(path) else panic("an open arm leads to an end")
}

// Returns this step or the first by a later arm that a path that remains takes, and the state then.
fn Remaining.first_open(self, numbering: Numbering, from: Step, state: State) -> (Step, State)? {
  for arm in from.arm..numbering.nodes[from.node].edges.size {
    step = Step { node: from.node, arm }
    if @after(step, state) is some(next) { return (step, next) }
  }

  none
}

// Follows the states from the start, and counts the paths that get to an end.
fn tabulate(numbering: Numbering, junctions: [Junction], edit budget: Budget) -> Remaining {
  nodes = numbering.nodes
  var steps_into = List.filled(nodes.size, List<Step>())
  for at, node in nodes {
    for arm, edge in node.edges { steps_into[edge.target].push(Step { node: at, arm }) }
  }

  var waiting = Map<Size, Arrivals>(), arms_left = nodes.map(node => node.edges.size)
  var tables = List.filled(nodes.size, Table { states_before: 0, state_count: 0, next: [] })
  var count = Nat.zero(), states_before: Size = 0

  // Edges lead to earlier nodes, so a node's sources all have their states by the time it's
  // reached. Taking all the edges into one node together keeps its states in the processor's cache.
  for at, node in reverse nodes {
    var arrivals = Arrivals(numbering, at, junctions[at].slot_count)
    if at == numbering.start() { arrivals.add_start(edit budget) }
    for step in steps_into[at] {
      edit table = tables[step.node]
      first = step.arm * table.state_count
      crossing = junctions[step.node].crossings[step.arm]
      edit row = table.next[first..first + table.state_count]
      arrivals.add_edge(waiting[step.node], crossing, edit row, edit budget)
      arms_left[step.node] -= 1
      if arms_left[step.node] == 0 {
        budget.release(waiting[step.node].bytes())
        _ = waiting.swap_remove(step.node)
      }
    }

    state_count = arrivals.state_count()
    budget.spend(node.edges.size * state_count)
    next = List.filled(node.edges.size * state_count, barred)
    tables[at] = Table { states_before, state_count, next }
    states_before += state_count
    if node.edges.is_empty() {
      count = count.add(arrivals.total())
      budget.release(arrivals.bytes())
    } else {
      waiting[at] = arrivals
    }
  }

  Remaining { count, tables }
}

// Bars each arm that leads to a state from which every path is ruled out.
fn Remaining.bar_dead_ends(edit self, numbering: Numbering) {
  var has_way_out = List<List<Bool>>()
  for at, node in numbering.nodes {
    edit table = @tables[at]
    var here = List.filled(table.state_count, node.edges.is_empty())
    for arm, edge in node.edges {
      for state in 0..table.state_count {
        edit next = table.next[arm * table.state_count + state]
        if next != barred and has_way_out[edge.target][next] {
          here[state] = true
        } else {
          next = barred
        }
      }
    }

    has_way_out.push(here)
  }
}
