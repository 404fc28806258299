// The paths that no rule rules out, of which there may be far too many to list.
//
// Paths that get to a node with the same rules partly met can go on in the same ways, so they share
// a state there. A table for each node says what each of its arms does to each of its states.
import big { Nat }
import bitset { BitSet }
import ./crossings { Crossing }
import ./cut_graph { CutGraph }
import ./numbering { Numbering, Step }
import ./rules { Rules }

// A state's position among those of its node. Every path starts in state 0.
pub type State = u16

// Stands in a table for the state after an arm that rules a path out.
const barred = u16.max_value()

// `next` has a row for each arm, with an item for each state.
data Table { state_count: Size, next: List<State> }

// `tables` is empty if no rule applies, and then each node has just state 0.
pub type Remaining { pub readonly count: Nat, tables: List<Table> }

pub fn Remaining.new(cut: CutGraph, rules: Rules) -> Remaining {
  numbering = cut.numbering
  found = crossings.find(cut, rules)
    else return Remaining { count: numbering.path_count(), tables: [] }
  tabulate(numbering, found)
}

// Follows the states from the start, and counts the ways to get to each.
fn tabulate(numbering: Numbering, found: [List<Crossing>]) -> Remaining {
  var arrivals = List.filled_by(numbering.nodes.size, _ => Map<List<u64>, Nat>())
  var tables = List<Table>(), count = Nat.zero(), after = BitSet()
  arrivals[numbering.start()][after.key()] = Nat.from_u64(1)

  // Edges lead to earlier nodes, so all the ways into a node are counted by the time it's reached.
  for at, node in reverse numbering.nodes {
    var states = List<(BitSet, Nat)>(), next = List<State>()
    for (key, ways) in take replace(edit arrivals[at], Map()).into_list() {
      if node.edges.is_empty() { count = count.add(ways) }
      states.push((BitSet.of_words(key), ways))
    }

    next.reserve(node.edges.size * states.size)
    for arm, edge in node.edges {
      edit at_target = arrivals[edge.target]
      for (before, ways) in states {
        if not found[at][arm].cross(before, edit after) {
          next.push(barred)
          continue
        }

        state = at_target.position_or_insert(after.key(), Nat.zero())
        at_target.value_at(state) = at_target.value_at(state).add(ways)
        next.push(State(state))
      }
    }

    tables.push(Table { state_count: states.size, next })
  }

  tables.reverse()
  Remaining { count, tables }
}
