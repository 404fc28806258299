// The states in which paths get to one node, and how many paths get there in each.
//
// Ten rules on 500 blocks that all lead to each other take over 100 million turns of the loop in
// `add_edge`. So it allocates nothing for a state that's been seen, and avoids hashing a small one.
import big { Nat }
import ./budget { Budget, TooTangled, max_states }
import ./crossings { Crossing }
import ./numbering { Numbering }

// A state's position among those of its node. Every path starts in state 0.
pub type State = u16

// With no more slots than this, a state's bits are an index.
const max_indexed_slots = 10

// `states` has each state's bits, and `ways` has `limb_count` limbs of a number for each. `indexed`
// has the position of each small state that's been seen.
pub type Arrivals {
  word_count: Size,
  limb_count: Size,
  states: Set<List<u64>> = Set(),
  ways: List<u64> = [],
  indexed: List<State?>,
}

pub fn Arrivals.new(numbering: Numbering, node: Size, slot_count: Size) -> Arrivals {
  // The ways to the node, times the ways on from it, are no more than all the paths.
  most_bits =
    numbering.path_count().bit_length() - numbering.nodes[node].path_count.bit_length() + 1
  Arrivals {
    word_count: slot_count / 64 + 1,
    limb_count: most_bits.ceil_div(64),
    indexed: if slot_count <= max_indexed_slots { List.filled(1 << slot_count, none) } else { [] },
  }
}

pub fn Arrivals.state_count(self) -> Size { @states.size }

fn Arrivals.bytes_per_state(self) -> Int { 80 + 8 * (@word_count + @limb_count) }

// What these hold of the budget.
pub fn Arrivals.bytes(self) -> Int { @states.size * @bytes_per_state() }

// Adds the one path that hasn't taken a step yet.
pub fn Arrivals.add_start(edit self, edit budget: Budget) {
  state = @find_or_add(List.filled(@word_count, 0), edit budget)
  @ways[state * @limb_count] = 1
}

// Adds the paths that come from `source` by one edge. For each of the source's states that the edge
// doesn't rule out, it sets an item of `row` to the state here.
pub fn Arrivals.add_edge(
  edit self,
  source: Arrivals,
  crossing: Crossing,
  edit row: [State],
  edit budget: Budget,
) {
  // The row has paid for one step for each state, which covers a small one.
  extra_steps = (crossing.size() + @word_count + @limb_count) / 32
    + if @indexed.is_empty() { 3 } else { 0 }
  budget.spend(extra_steps * source.states.size)

  var bits = List.filled(@word_count, u64(0))
  for before in 0..source.states.size {
    if not crossing.cross(source.states.key_at(before), edit bits) { continue }
    state = @find_or_add(bits, edit budget)
    ways = source.ways[before * source.limb_count..][..source.limb_count]
    add_limbs(edit @ways[state * @limb_count..][..@limb_count], ways)
    row[before] = state
  }
}

fn Arrivals.find_or_add(edit self, bits: [u64], edit budget: Budget) -> State {
  if not @indexed.is_empty() and @indexed[Int(bits[0])] is some(state) { return state }
  if @states.position(bits) is some(state) { return State(state) }

  if @states.size == max_states { fail TooTangled {} }
  budget.spend(@bytes_per_state() / 8)
  budget.hold(@bytes_per_state())
  state = State(@states.size)
  @states.add(bits)
  @ways.grow_by(@limb_count, 0)
  if not @indexed.is_empty() { @indexed[Int(bits[0])] = state }
  state
}

// How many paths get to the node in all.
pub fn Arrivals.total(self) -> Nat {
  var total = Nat.zero()
  for limbs in @ways.chunks(@limb_count) { total = total.add(Nat.from_limbs(limbs)) }
  total
}

// Both numbers have their lowest limb first, and `sum` has room for the answer.
fn add_limbs(edit sum: [u64], other: [u64]) {
  require sum.size >= other.size

  var carry: u64 = 0
  for at, limb in other {
    wide = i128(sum[at]) + limb + carry
    sum[at] = u64.wrap(wide)
    carry = u64.wrap(wide >> 64)
  }

  var at = other.size
  while carry != 0 {
    sum[at] +%= 1
    if sum[at] != 0 { carry = 0 }
    at += 1
  }
}

test "a carry runs through as many limbs as it has to" {
  var sum: List<u64> = [u64.max_value(), u64.max_value(), u64.max_value(), 7]
  add_limbs(edit sum, [2])
  expect sum == [1, 0, 0, 8]
}
