// Finds the untested paths that are one decision from tested ones, among those that the rules
// leave.
//
// Such a path follows a tested one to a fork, and leaves by another arm. It can make no other
// decision of its own, so that arm lands at the end, or else on the tested path, which it then
// follows again. So no search is needed. Each tested path just looks at the routes between its own
// forks, and the work on a route with many arms is shared.
import big { Nat }
import ./arrivals { State }
import ./coverage { Coverage, is_untested }
import ./forks { Forks, Lane, is_route, path_count_from }
import ./guide { Guide, Stop }
import ./numbering { Numbering, Step, offset_of }

// `nearest` is the first tested path that the path is one decision from.
pub data Neighbor { number: Nat, nearest: Nat }

// Returns the `wanted` that have the lowest numbers, in order, or all of them if there are fewer.
pub fn find(coverage: Coverage, forks: Forks, wanted: Size) -> List<Neighbor> {
  proved require identical(forks.numbering, coverage.cut.numbering)
  claim every path in result { is_untested(coverage, path.number) }

  var finder = Finder { coverage, forks, wanted, bound: coverage.cut.numbering.path_count() }
  for nearest in 0..coverage.tested.size { finder.add_detours(nearest) }

  merge(coverage, finder.cursors.values(), wanted)
}

// Finds which paths the rules let go on as a guide does. Many detours may be ruled out far ahead
// for one reason, so `outcomes` keeps the answers, by a stop's position and a state there.
type Follower { guide: read Guide, outcomes: Map<(Size, State), Bool> = Map() }

// False if a path that lands on this stop in this state is ruled out by going on as the guide does.
fn Follower.can_follow(edit self, landing: Size, landed: State) -> Bool {
  claim identical(@guide, old @guide)

  stops = @guide.stops
  var at = Size(stops.position(landing) else panic("it's one of the stops"))
  var state: State? = landed, passed = List<(Size, State)>()
  while state is some(known)
      and known != stops.value_at(at).state
      and not @outcomes.has((at, known)) {
    passed.push((at, known))
    state = @guide.forks.after(Step { node: stops.key_at(at), arm: stops.value_at(at).arm }, known)
    at += 1
  }

  can_follow = if state is some(known) { @outcomes.get((at, known)) else true } else { false }
  for place in passed { @outcomes[place] = can_follow }
  can_follow
}

// The paths that differ only in which of a lane's arms they take at a fork. Each one's number is
// `base` plus its arm's offset. `nearest` is a position among the tested paths.
data Series { fork: Size, arms: Frozen<List<Size>>, base: Nat, nearest: Size }

// An untested path of a series, with its arm's position there.
data Cursor { series: Series, at: Size, number: Nat }

fn Series.number(self, coverage: Coverage, at: Size) -> Nat {
  @base.add(coverage.cut.numbering.edge(Step { node: @fork, arm: @arms[at] }).offset)
}

fn Series.first_untested(take self, coverage: Coverage, from: Size) -> Cursor? {
  proved require is_in_range(coverage.cut.numbering, self)
  claim if result is some(cursor) { is_sound(coverage, cursor) }

  for at in from..@arms.size {
    number = @number(coverage, at)
    if not coverage.tested.has(number) { return Cursor { series: self, at, number } }
  }

  none
}

// Leaving a tested path at a fork, where it's in `state`, and following it again from `landing`.
// `base` is what its steps before and after add to a number.
data Detour { fork: Size, state: State, landing: Size, base: Nat }

// Grouping a route with this many arms into lanes again costs less than remembering its lanes.
const most_arms_to_regroup = 4

// Trying this many of a detour's arms again costs less than remembering that it's done.
const most_arms_to_retry = 4

// Collects the series that may have one of the wanted paths.
type Finder {
  coverage: read Coverage,
  forks: read Forks,
  wanted: Size,
  // No wanted path has a higher number.
  bound: Nat,
  // Each series' first untested path, under its fork and that path's number.
  cursors: Map<(Size, Nat), Cursor> = Map(),
  size_when_pruned: Size = 0,
  // The lanes of the routes that have many arms, by their fork, landing and state.
  lanes: Map<(Size, Size, State), Frozen<List<Lane>>> = Map(),
  // The detours that took long to go through. Every tested path through a switch may share one.
  done: Set<Detour> = Set(),
}
  claim identical(@forks.numbering, @coverage.cut.numbering)
  claim every _, cursor in @cursors { is_sound(@coverage, cursor) }
  claim every key, lanes in @lanes {
    every lane in lanes.value { is_route(@forks.numbering, key.0, lane.arms.value, key.1) }
  }

// Adds the series that are one decision from the tested path at this position.
fn Finder.add_detours(edit self, nearest: Size) {
  claim identical(@coverage, old @coverage)

  guide = Guide(@forks, @coverage.tested.key_at(nearest))
  var follower = Follower { guide }
  for at in 0..guide.stops.size - 1 {
    (fork, stop) = (guide.stops.key_at(at), guide.stops.value_at(at))
    before = guide.number.checked_sub(stop.rest) else panic("the rest is a part")
    arm_count = @arms_within_bound(fork, before) else return

    // Often that's just the guide's own arm.
    if arm_count == 1 and stop.arm == 0 { continue }

    each_rejoining(guide, at, arm_count, (landing, later) => {
      detour = Detour { fork, state: stop.state, landing, base: before.add(later.rest) }
      @add_detour(edit follower, detour, arm_count, nearest)
    })
  }
}

// How many of a fork's first arms lead to numbers within the bound, if the steps before it add up
// to `before`. It's none if those are already past the bound, as they then are at every later fork.
fn Finder.arms_within_bound(self, fork: Size, before: Nat) -> Int? {
  @forks.numbering.nodes[fork].arm_holding(try @bound.checked_sub(before)) + 1
}

// Passes on each of the guide's stops that one of the first `arm_count` arms lands on, from its
// fork at position `at`. It's inline so that `on_stop` is proved with what the caller knows.
inline fn each_rejoining(guide: Guide, at: Size, arm_count: Int, on_stop: fn(Size, Stop)) {
  routes = guide.forks.routes[guide.stops.key_at(at)]

  // Go through the routes that those arms could begin, or the later stops, whichever are fewer.
  (route_count, stop_count) = (min(arm_count, routes.size), guide.stops.size - at - 1)
  for tried in 0..min(route_count, stop_count) {
    landing = if route_count <= stop_count {
      routes.key_at(tried)
    } else {
      guide.stops.key_at(at + 1 + tried)
    }

    arms = routes.get(landing) else continue
    if arms[0] < arm_count and guide.stops.get(landing) is some(stop) { on_stop(landing, stop) }
  }
}

// Adds a detour's series, unless that's been done. Only the work on a wide route is remembered.
fn Finder.add_detour(
  edit self,
  edit follower: Follower,
  take detour: Detour,
  arm_count: Int,
  nearest: Size,
) {
  from constants

  proved require is_detour(@forks.numbering, detour)

  if @forks.routes[detour.fork][detour.landing].size <= most_arms_to_regroup {
    lanes = @forks.lanes(detour.fork, detour.landing, detour.state)
    _ = @add_lanes(edit follower, detour, lanes, arm_count, nearest)
  } else if not @done.has(detour) {
    lanes = @kept_lanes(detour)
    tried = @add_lanes(edit follower, detour, lanes.value, arm_count, nearest)
    if tried > most_arms_to_retry { @done.add(detour) }
  }
}

fn Finder.kept_lanes(edit self, detour: Detour) -> Frozen<List<Lane>> {
  Detour { fork, landing, state, .. } = detour
  forks = @forks
  @lanes.get_or_insert_by(
    (fork, landing, state),
    () => Frozen.of(forks.lanes(fork, landing, state)),
  )
}

// Adds a detour's series, for the lanes that begin with one of the fork's first `arm_count` arms.
// Returns how many arms it tried.
fn Finder.add_lanes(
  edit self,
  edit follower: Follower,
  detour: Detour,
  lanes: [Lane],
  arm_count: Int,
  nearest: Size,
) -> Int {
  from constants

  proved require every lane in lanes {
    is_route(@forks.numbering, detour.fork, lane.arms.value, detour.landing)
  }

  proved require is_detour(@forks.numbering, detour)

  var tried = 0
  for lane in lanes {
    if lane.arms[0] >= arm_count { break }
    tried += 1
    if not follower.can_follow(detour.landing, lane.state) { continue }
    series = Series { fork: detour.fork, arms: lane.arms, base: copy detour.base, nearest }
    cursor = series.first_untested(@coverage, 0)
    tried += cursor?.at else lane.arms.size - 1
    if take cursor is some(first) { @add(first) }
  }

  tried
}

// If several tested paths lead to a series, the first keeps it.
fn Finder.add(edit self, take cursor: Cursor) {
  proved require is_sound(@coverage, cursor)

  if cursor.number.compare(@bound) > 0 { return }
  _ = @cursors.get_or_insert((cursor.series.fork, copy cursor.number), cursor)

  // A long list would be slow to sort every time, so wait until it has doubled.
  if @cursors.size <= 2 * @size_when_pruned { return }
  var numbers = @cursors.map((_, first) => copy first.number)
  numbers.sort_with((a, b) => a.compare(b) < 0)
  numbers.dedup()
  if numbers.get(@wanted - 1) is some(last) {
    @bound = last
    @cursors.retain((_, first) => first.number.compare(last) <= 0)
  }

  @size_when_pruned = @cursors.size
}

// Takes the `wanted` lowest numbers from among all the series.
fn merge(coverage: Coverage, take cursors: List<Cursor>, wanted: Size) -> List<Neighbor> {
  proved require every cursor in cursors { is_sound(coverage, cursor) }
  claim every path in result { is_untested(coverage, path.number) }

  var queue = Heap.of(cursors, is_first), found = List<Neighbor>()
  while found.size < wanted {
    invariant every cursor in queue.items() { is_sound(coverage, cursor) }

    Cursor { series, at, number } = queue.pop(is_first) else break
    if found.last()?.number != number {
      found.push(Neighbor { number, nearest: coverage.tested.key_at(series.nearest) })
    }

    if series.first_untested(coverage, at + 1) is some(next) { queue.push(next, is_first) }
  }

  found
}

fn is_first(a: Cursor, b: Cursor) -> Bool {
  (a.number.compare(b.number), a.series.nearest) < (0, b.series.nearest)
}

// ## What the claims mean

// The numbers of the paths that take it are below the count, by whichever arm of its route.
spec fn is_detour(numbering: Numbering, detour: Detour) -> Bool {
  detour.base.value() + path_count_from(numbering, detour.fork)
    < numbering.path_count().value() + path_count_from(numbering, detour.landing)
}

// All of the series' numbers are below the count.
spec fn is_in_range(numbering: Numbering, series: Series) -> Bool {
  every arm in series.arms.value {
    series.base.value() + offset_of(numbering.nodes, Step { node: series.fork, arm })
      < numbering.path_count().value()
  }
}

spec fn is_sound(coverage: Coverage, cursor: Cursor) -> Bool {
  is_untested(coverage, cursor.number) and is_in_range(coverage.cut.numbering, cursor.series)
}
