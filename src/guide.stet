// A tested path, laid out for finding the untested paths around it.
import big { Nat }
import ./arrivals { State }
import ./forks { Forks, end, path_count_from }
import ./numbering { Numbering, Step, offsets_rise }

// How the path leaves a fork, where it's in `state`. `rest` is what that step and the later ones
// add to its number.
pub data Stop { arm: Size, state: State, rest: Nat }

// `stops` has the path's forks in order, and then the end.
pub type Guide {
  pub readonly forks: read Forks,
  pub readonly number: read Nat,
  pub readonly stops: Map<Size, Stop>,
}
  claim are_stops(@forks.numbering, @number, @stops)

pub fn Guide.new(forks: Forks, number: Nat) -> Guide {
  proved require number.value() < forks.numbering.path_count().value()
  claim identical(result.forks, forks) and identical(result.number, number)

  numbering = forks.numbering
  var stops = Map<Size, Stop>()
  var node = forks.landings[numbering.start()], state = forks.first_state(), rest = number
  while node != end {
    invariant are_stops(numbering, number, stops) and is_split(numbering, number, node, rest)

    edges = numbering.nodes[node].edges
    arm = numbering.nodes[node].arm_holding(rest)
    later = rest.checked_sub(edges[arm].offset) else panic("the offset is at most the rest")
    proof offsets_rise(numbering.nodes, numbering.nodes[node], arm + 1, edges.size)
    stops[node] = Stop { arm, state, rest: replace(edit rest, later) }
    state = forks.after(Step { node, arm }, state) else panic("a tested path is never ruled out")
    node = forks.landings[edges[arm].target]
  }

  stops[end] = Stop { arm: 0, state, rest }
  Guide { forks, number, stops }
}

// Where a path at this node rejoins the guide, if it does so without making a decision.
pub fn Guide.stop_after(self, node: Size) -> read Stop? { @stops.get(@forks.landings[node]) }

// ## What the claims mean

// `rest` is the number of a path from the node, and any other such could stand in for it.
pub spec fn is_split(numbering: Numbering, number: Nat, node: Size, rest: Nat) -> Bool {
  rest.value() < path_count_from(numbering, node)
    and number.value() - rest.value() + path_count_from(numbering, node)
      <= numbering.path_count().value()
}

pub spec fn are_stops(numbering: Numbering, number: Nat, stops: Map<Size, Stop>) -> Bool {
  every node, stop in stops { is_split(numbering, number, node, stop.rest) }
}
