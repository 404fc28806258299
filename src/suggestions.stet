// Finds the untested paths that are closest to tested ones, among those that the rules leave.
//
// A path's distance from a tested path is the number of decisions that it makes and that one
// doesn't. There are usually enough paths at a distance of one, which are quick to find. Otherwise
// each tested path guides a best-first search, since there may be far too many paths to list. It
// stops once it can't improve on what has been found.
import big { Nat }
import ./arrivals { State }
import ./coverage { Coverage, is_untested }
import ./forks { Forks, end }
import ./guide { Guide }
import ./nearby
import ./numbering { Numbering, Step, numbers_have_no_gaps, offsets_rise }
import ./remaining { Remaining }
import ./walks { Walk, finished_paths }

// Closer paths rank first, and then those with lower numbers.
pub data Rank { distance: Int, number: Nat }

// `nearest` is the tested path that the distance is from. If nothing is tested it's none, and the
// distance counts all of the path's decisions.
pub data Suggestion { rank: Rank, nearest: Nat? }

fn Rank.is_before(self, other: Rank) -> Bool {
  if @distance != other.distance { return @distance < other.distance }
  @number.compare(other.number) < 0
}

// The paths that rank before this are those within `distance`.
fn Rank.beyond(distance: Int) -> Rank { Rank { distance: distance + 1, number: Nat.zero() } }

// Returns the `limit` best ranked untested paths, or all of them if there are fewer.
pub fn closest(coverage: Coverage, remaining: Remaining, limit: Size) -> List<Suggestion> {
  claim every suggestion in result { is_untested(coverage, suggestion.rank.number) }

  wanted = count_to_find(coverage, remaining, limit)
  if wanted == 0 { return [] }

  // No path makes more decisions than there are nodes.
  anywhere = Rank.beyond(coverage.cut.numbering.nodes.size)
  if coverage.tested.is_empty() {
    return search(coverage, remaining, TestedRuns(coverage, remaining), none, wanted, anywhere)
  }

  forks = Forks(coverage.cut.numbering, remaining)
  near = nearby.find(coverage, forks, wanted).map(path => {
    Suggestion { rank: Rank { distance: 1, number: path.number }, nearest: path.nearest }
  })

  if near.size == wanted {
    near
  } else {
    search_farther(coverage, remaining, forks, near, wanted, anywhere)
  }
}

// Returns up to `wanted` untested paths, best first, that rank before `bound`. `near` has all those
// that are one decision away.
fn search_farther(
  coverage: Coverage,
  remaining: Remaining,
  forks: Forks,
  take near: List<Suggestion>,
  wanted: Size,
  bound: Rank,
) -> List<Suggestion> {
  proved require identical(forks.numbering, coverage.cut.numbering)
  proved require every suggestion in near { is_untested(coverage, suggestion.rank.number) }
  claim every suggestion in result { is_untested(coverage, suggestion.rank.number) }

  runs = TestedRuns(coverage, remaining)
  var found = near, sorted_count = 0, to_beat = bound
  for number, _ in coverage.tested {
    // Only a path that's one decision away could still do better.
    if not Rank.beyond(1).is_before(to_beat) { break }
    found += search(coverage, remaining, runs, Guide(forks, number), wanted, to_beat)

    // A long list would be slow to sort after every search, so wait until it has doubled.
    if found.size > 2 * sorted_count {
      found = best_of(found, wanted)
      sorted_count = found.size
      to_beat = found.get(wanted - 1)?.rank else bound
    }
  }

  best_of(found, wanted)
}

// Every suggestion decodes to a path, and never to one that's recorded as tested.
pub proof fn tested_paths_are_not_suggested(
  coverage: Coverage,
  remaining: Remaining,
  limit: Size,
  taken: [Step],
  at: Size,
) {
  spec numbering = coverage.cut.numbering

  require numbering.encode(taken) is some(number) and coverage.tested.has(number)

  claim if closest(coverage, remaining, limit).get(at) is some(suggestion) {
    numbering.decode(suggestion.rank.number) is some(suggested) and suggested != taken
  }

  // The suggested path encodes to its own number, which isn't a tested one.
  if closest(coverage, remaining, limit).get(at) is some(suggestion) {
    numbers_have_no_gaps(numbering, suggestion.rank.number)
  }
}

// Nor is it one that any recorded walk finished.
pub proof fn finished_paths_are_not_suggested(
  coverage: Coverage,
  remaining: Remaining,
  limit: Size,
  walk: Walk,
  at: Size,
) {
  require coverage.recorded.has(walk)

  claim if closest(coverage, remaining, limit).get(at) is some(suggestion) {
    coverage.cut.numbering.decode(suggestion.rank.number) is some(suggested)
      and not finished_paths(coverage.cut, walk).has(suggested)
  }
}

// A search is only cut short once enough paths are found, so don't ask for more than there are.
fn count_to_find(coverage: Coverage, remaining: Remaining, limit: Size) -> Size {
  path_count = remaining.count.to_integer().to_int() else return limit
  min(limit, path_count - coverage.tested.size)
}

// Keeps the first of a path's best suggestions, for each of the `wanted` best paths.
fn best_of(take suggestions: List<Suggestion>, wanted: Size) -> List<Suggestion> {
  claim every suggestion in result { (old suggestions).has(suggestion) }

  suggestions.sort_with((a, b) => a.rank.is_before(b.rank))
  var best = List<Suggestion>(), seen = Set<Nat>()
  for suggestion in suggestions {
    if best.size < wanted and seen.add(suggestion.rank.number) { best.push(suggestion) }
  }

  best
}

// Measures how many decisions a path makes that a guide doesn't.
type Ruler {
  numbering: read Numbering,
  remaining: read Remaining,
  // For each node, the guide's arm if it's one of the guide's forks.
  own_arms: List<u32?>,
  // For each state of each node, the fewest new decisions that lead to an end.
  least_costs: List<Int>,
}

// This visits the whole graph, but without that a search would try every shorter series of detours
// before it got to a distant path.
fn Ruler.new(numbering: Numbering, remaining: Remaining, guide: Guide?) -> Ruler {
  claim identical(result.numbering, numbering)

  var own_arms: List<u32?> = List.filled(numbering.nodes.size, none)
  if guide is some(known) {
    for fork, stop in known.stops {
      if fork != end { own_arms[fork] = u32(stop.arm) }
    }
  }

  least_costs = remaining.least_costs(numbering, step => step_cost(numbering, own_arms, step))
  Ruler { numbering, remaining, own_arms, least_costs }
}

fn step_cost(numbering: Numbering, own_arms: [u32?], step: Step) -> Int {
  if numbering.is_decision(step) and own_arms[step.node] != u32(step.arm) { 1 } else { 0 }
}

// The arm that's no new decision, which is the node's only one or else the guide's.
fn Ruler.free_arm(self, node: Size) -> Size? {
  if @numbering.nodes[node].edges.size == 1 { 0 } else { Size(try @own_arms[node]) }
}

// No way from the node to an end makes fewer new decisions than this.
fn Ruler.least_cost(self, node: Size, state: State) -> Int {
  @least_costs[@remaining.position(node, state)]
}

// True if a detour is about to rejoin the guide, and another tested path takes the same detours and
// then goes on as the guide does. That one is closer to every path that begins so.
fn has_closer_rival(coverage: Coverage, guide: Guide, detour: Prefix) -> Bool {
  stop = guide.stop_after(detour.node) else return false
  coverage.tested.has(detour.rank.number.add(stop.rest))
}

// The beginning of a path, as far as `node`. No path that begins so ranks before `rank`, whose
// number is the sum of the offsets so far.
data Prefix { node: Size, state: State, rank: Rank }

// Lets a search jump over a run of numbers that are tested or ruled out. `ends` has the first
// untested number after each tested one, but for the last of its run.
type TestedRuns { ends: Map<Nat, Nat> }

fn TestedRuns.new(coverage: Coverage, remaining: Remaining) -> TestedRuns {
  numbering = coverage.cut.numbering
  var numbers = List<Nat>(), ends = Map<Nat, Nat>()
  for number, _ in coverage.tested {
    if coverage.tested.has(next_number(numbering, remaining, number)) { numbers.push(number) }
  }

  numbers.sort_with((a, b) => a.compare(b) > 0)
  for number in numbers {
    next = next_number(numbering, remaining, number)
    ends[number] = ends.get(next) else next_number(numbering, remaining, next)
  }

  TestedRuns { ends }
}

// The number of the next path that remains, or the count of all paths if there's none.
fn next_number(numbering: Numbering, remaining: Remaining, number: Nat) -> Nat {
  remaining.first_from(numbering, number.add(Nat.from_u64(1))) else numbering.path_count()
}

// If `number` is in a run, returns the arm by which the prefix leads to that run's end, or one past
// the last arm if none does.
fn TestedRuns.end_arm(self, numbering: Numbering, prefix: Prefix, number: Nat) -> Size? {
  run_end = try @ends.get(number)
  node = numbering.nodes[prefix.node]
  rest = run_end.checked_sub(prefix.rank.number) else panic("the number is one of the prefix's")
  if rest.compare(node.path_count) >= 0 { return node.edges.size }
  node.arm_holding(rest)
}

// All the numbers of the paths that begin so are below the count.
spec fn is_in_range(numbering: Numbering, prefix: Prefix) -> Bool {
  prefix.node < numbering.nodes.size
    and prefix.rank.number.value() + numbering.nodes[prefix.node].path_count.value()
      <= numbering.path_count().value()
}

// Returns up to `wanted` untested paths near the guide, best first, that rank before `to_beat`.
// With no guide, every decision counts.
fn search(
  coverage: Coverage,
  remaining: Remaining,
  runs: TestedRuns,
  guide: Guide?,
  wanted: Size,
  to_beat: Rank,
) -> List<Suggestion> {
  claim every suggestion in result { is_untested(coverage, suggestion.rank.number) }

  numbering = coverage.cut.numbering
  ruler = Ruler(numbering, remaining, guide)
  start = numbering.start()
  var found = List<Suggestion>(), queue = Heap<Prefix>()
  first_rank = Rank { distance: ruler.least_cost(start, 0), number: Nat.zero() }
  queue.push(Prefix { node: start, state: 0, rank: first_rank }, is_first)
  while found.size < wanted {
    invariant every prefix in queue.items() { is_in_range(numbering, prefix) }

    prefix = queue.pop(is_first) else break
    if not prefix.rank.is_before(to_beat) { break }

    edges = numbering.nodes[prefix.node].edges
    if edges.is_empty() and not coverage.tested.has(prefix.rank.number) {
      found.push(Suggestion { rank: prefix.rank, nearest: guide.map(it => copy it.number) })
    }

    free_arm = ruler.free_arm(prefix.node)
    if free_arm is some(arm) and ruler.extend(prefix, arm) is some(next) {
      queue.push(next, is_first)
    }

    var untried: Size = 0
    while untried < edges.size {
      arm = untried
      untried += 1
      if arm == free_arm { continue }
      next = ruler.extend(prefix, arm) else continue
      if not next.rank.is_before(to_beat) {
        // The later arms have higher numbers, and none can be closer than one with nothing ahead.
        if ruler.least_cost(next.node, next.state) == 0 { break }
      } else if runs.end_arm(numbering, prefix, next.rank.number) is some(open) and open > arm {
        untried = open
      } else if not (guide is some(known) and has_closer_rival(coverage, known, next)) {
        queue.push(next, is_first)
      }
    }
  }

  found
}

fn is_first(a: Prefix, b: Prefix) -> Bool { a.rank.is_before(b.rank) }

// Returns none if every path that goes on by this arm is ruled out.
fn Ruler.extend(self, prefix: Prefix, arm: Size) -> Prefix? {
  claim if result is some(longer) and is_in_range(@numbering, prefix) {
    is_in_range(@numbering, longer)
  }

  numbering = @numbering
  step = Step { node: prefix.node, arm }
  state = try @remaining.after(step, prefix.state)
  edge = numbering.edge(step)
  spec node = numbering.nodes[prefix.node]
  proof offsets_rise(numbering.nodes, node, arm + 1, node.edges.size)

  cost_so_far = prefix.rank.distance
    - @least_cost(prefix.node, prefix.state)
    + step_cost(numbering, @own_arms, step)
  distance = cost_so_far + @least_cost(edge.target, state)
  rank = Rank { distance, number: prefix.rank.number.add(edge.offset) }
  Prefix { node: edge.target, state, rank }
}

// The decisions that a path makes and another doesn't.
pub fn new_decisions(numbering: Numbering, path: [Step], other: [Step]) -> List<Step> {
  shared = Set.of(other)
  path.filter(step => numbering.is_decision(step) and not shared.has(step))
}
