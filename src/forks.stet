// A function's graph with just its forks, which are the nodes that have several arms, and one end.
//
// From any other node there's only one way on. So each arm has a landing: the next fork, or the
// end.
import ./arrivals { State }
import ./numbering { Numbering, Step }
import ./remaining { Remaining }

// Edges lead to earlier nodes, so this one is an end. It stands for them all.
pub const end: Size = 0

// `routes` has each fork's arms by their landing, in the order of the arms. `landing_states` has,
// at each state's position, the state in which a path that remains gets to that node's landing.
pub type Forks {
  pub readonly numbering: read Numbering,
  pub readonly landings: List<Size>,
  pub readonly routes: List<Map<Size, List<Size>>>,
  remaining: read Remaining,
  landing_states: List<State>,
}

pub fn Forks.new(numbering: Numbering, remaining: Remaining) -> Forks {
  var landings = List<Size>(), routes = List<Map<Size, List<Size>>>()
  for at, node in numbering.nodes {
    var by_landing = Map<Size, List<Size>>()
    if node.edges.size > 1 {
      for arm, edge in node.edges {
        by_landing.get_or_insert(landings[edge.target], []).push(arm)
      }
    }

    routes.push(by_landing)
    landings.push(match node.edges[..] {
      [] => end
      [only] => landings[only.target]
      else => at
    })
  }

  landing_states = find_landing_states(numbering, remaining)
  Forks { numbering, landings, routes, remaining, landing_states }
}

// An end has just state 0, since no rule is open there.
fn find_landing_states(numbering: Numbering, remaining: Remaining) -> List<State> {
  var states = List.filled(remaining.position_count(numbering), State(0))
  for at, node in numbering.nodes {
    for count in 0..remaining.state_count(at) {
      state = State(count)
      states[remaining.position(at, state)] = if node.edges.size == 1 {
        next = remaining.after(Step { node: at, arm: 0 }, state) else continue
        states[remaining.position(node.edges[0].target, next)]
      } else {
        state
      }
    }
  }

  states
}

// The state in which a path that remains gets from the start to its landing.
pub fn Forks.first_state(self) -> State {
  @landing_states[@remaining.position(@numbering.start(), 0)]
}

// The state at a step's landing, or none if no path that remains goes on that way.
pub fn Forks.after(self, step: Step, state: State) -> State? {
  next = try @remaining.after(step, state)
  @landing_states[@remaining.position(@numbering.edge(step).target, next)]
}

// Arms of one fork that get to the same landing in the same state. So whatever way a path goes on
// from there, the rules leave it for all of these arms or for none.
pub data Lane { state: State, arms: Frozen<List<Size>> }

// Groups the arms from a fork to a landing, for a path that's at the fork in this state. It keeps
// their order, and leaves out those that no path that remains takes.
pub fn Forks.lanes(self, fork: Size, landing: Size, state: State) -> List<Lane> {
  var by_state = Map<State, List<Size>>()
  for arm in @routes[fork][landing] {
    by_state.get_or_insert(@after(Step { node: fork, arm }, state) else continue, []).push(arm)
  }

  by_state.map((landed, arms) => Lane { state: landed, arms: Frozen.of(arms) })
}
