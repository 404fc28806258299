// A function's graph with just its forks, which are the nodes that have several arms, and one end.
//
// From any other node there's only one way on. So each arm has a landing: the next fork, or the
// end.
import ./arrivals { State }
import ./numbering { Numbering, Step, offset_of, offsets_rise }
import ./remaining { Remaining }

// Edges lead to earlier nodes, so this one is an end. It stands for them all.
pub const end: Size = 0

// `routes` has each fork's arms by their landing, in the order of the arms. `landing_states` has,
// at each state's position, the state in which a path that remains gets to that node's landing.
pub type Forks {
  pub readonly numbering: read Numbering,
  pub readonly landings: List<Size>,
  pub readonly routes: List<Map<Size, List<Size>>>,
  remaining: read Remaining,
  landing_states: List<State>,
}
  claim are_landings(@numbering, @landings) and are_routes(@numbering, @routes)

pub fn Forks.new(numbering: Numbering, remaining: Remaining) -> Forks {
  claim identical(result.numbering, numbering)

  landings = find_landings(numbering)
  Forks {
    numbering,
    landings,
    routes: List.filled_by(numbering.nodes.size, node => find_routes(numbering, landings, node)),
    remaining,
    landing_states: find_landing_states(numbering, remaining),
  }
}

fn find_landings(numbering: Numbering) -> List<Size> {
  claim are_landings(numbering, result)

  var landings = List<Size>()
  for at, node in numbering.nodes {
    landings.push(match node.edges[..] {
      [] => end
      [only] => landings[only.target]
      else => at
    })
  }

  landings
}

fn find_routes(numbering: Numbering, landings: [Size], node: Size) -> Map<Size, List<Size>> {
  proved require are_landings(numbering, landings)
  claim every landing, arms in result { is_route(numbering, node, arms, landing) }

  var routes = Map<Size, List<Size>>()
  edges = numbering.nodes[node].edges
  if edges.size < 2 { return routes }
  for arm, edge in edges {
    invariant every landing, arms in routes { is_route(numbering, node, arms, landing) }

    proof offsets_rise(numbering.nodes, numbering.nodes[node], arm + 1, edges.size)
    routes.get_or_insert(landings[edge.target], []).push(arm)
  }

  routes
}

// An end has just state 0, since no rule is open there.
fn find_landing_states(numbering: Numbering, remaining: Remaining) -> List<State> {
  var states = List.filled(remaining.position_count(numbering), State(0))
  for at, node in numbering.nodes {
    for count in 0..remaining.state_count(at) {
      state = State(count)
      states[remaining.position(at, state)] = if node.edges.size == 1 {
        next = remaining.after(Step { node: at, arm: 0 }, state) else continue
        states[remaining.position(node.edges[0].target, next)]
      } else {
        state
      }
    }
  }

  states
}

// The state in which a path that remains gets from the start to its landing.
pub fn Forks.first_state(self) -> State {
  @landing_states[@remaining.position(@numbering.start(), 0)]
}

// The state at a step's landing, or none if no path that remains goes on that way.
pub fn Forks.after(self, step: Step, state: State) -> State? {
  next = try @remaining.after(step, state)
  @landing_states[@remaining.position(@numbering.edge(step).target, next)]
}

// Arms of one fork that get to the same landing in the same state. So whatever way a path goes on
// from there, the rules leave it for all of these arms or for none.
pub data Lane { state: State, arms: Frozen<List<Size>> }

// Groups the arms from a fork to a landing, for a path that's at the fork in this state. It keeps
// their order, and leaves out those that no path that remains takes.
pub fn Forks.lanes(self, fork: Size, landing: Size, state: State) -> List<Lane> {
  claim every lane in result { is_route(@numbering, fork, lane.arms.value, landing) }

  var by_state = Map<State, List<Size>>()
  for arm in @routes[fork][landing] {
    invariant every _, arms in by_state { is_route(@numbering, fork, arms, landing) }

    by_state.get_or_insert(@after(Step { node: fork, arm }, state) else continue, []).push(arm)
  }

  by_state.map((landed, arms) => Lane { state: landed, arms: Frozen.of(arms) })
}

// ## What the claims mean

pub spec fn path_count_from(numbering: Numbering, node: Int) -> Int {
  if numbering.nodes.get(node) is some(found) { found.path_count.value() } else { 0 }
}

// As many paths lead on from a node's landing as from the node.
pub spec fn are_landings(numbering: Numbering, landings: [Size]) -> Bool {
  every node, landing in landings {
    path_count_from(numbering, landing) == path_count_from(numbering, node)
  }
}

// By any of these arms, the numbers of the paths from the landing are among those from the fork.
pub spec fn is_route(numbering: Numbering, fork: Size, arms: [Size], landing: Size) -> Bool {
  every arm in arms {
    offset_of(numbering.nodes, Step { node: fork, arm }) + path_count_from(numbering, landing)
      <= path_count_from(numbering, fork)
  }
}

pub spec fn are_routes(numbering: Numbering, routes: [Map<Size, List<Size>>]) -> Bool {
  every fork in 0..routes.size {
    every landing, arms in routes[fork] { is_route(numbering, fork, arms, landing) }
  }
}
