// Which of a function's paths the traces have taken.
import big { Nat }
import ./cut_graph { CutGraph }
import ./numbering { Step, offset_sum }
import ./walks { Walk, finished_paths }

// `tested` has each tested path's number, and the name of the first trace that took it.
pub type Coverage {
  pub readonly cut: CutGraph,
  pub readonly tested: Map<Nat, Text>,
  pub readonly recorded: ProofOnly<List<Walk>>,
}
  claim every number, _ in @tested { number.value() < @cut.numbering.path_count().value() }

  // A path counts as tested exactly if one of the recorded walks finished it.
  claim every number: Nat {
    @tested.has(number)
      == any walk in @recorded { is_among(@cut, finished_paths(@cut, walk), number) }
  }

// True if one of the paths has this number.
pub spec fn is_among(cut: CutGraph, paths: [List<Step>], number: Nat) -> Bool {
  any path in paths { offset_sum(cut.numbering.nodes, path) == number.value() }
}

// The number is a path's, and no trace took that path.
pub spec fn is_untested(coverage: Coverage, number: Nat) -> Bool {
  number.value() < coverage.cut.numbering.path_count().value() and not coverage.tested.has(number)
}

pub fn Coverage.new(take cut: CutGraph) -> Coverage {
  claim identical(result.cut, old cut) and result.recorded.size == 0

  Coverage { cut, tested: Map(), recorded: proof_only([]) }
}

pub fn Coverage.record(edit self, walk: Walk, trace_name: Str) {
  claim identical(@cut, old @cut) and @recorded == old @recorded + [walk]

  // The earlier paths stay, and just those that the walk finished are added.
  claim every number: Nat {
    @tested.has(number)
      == ((old @tested).has(number) or is_among(@cut, finished_paths(@cut, walk), number))
  }

  // A path keeps the name of the first trace that took it.
  claim every number, name in @tested { name == ((old @tested).get(number) else trace_name) }

  spec var done: List<List<Step>> = []
  for path in walks.split(@cut, walk) {
    invariant finished_paths(@cut, walk) == done + _rest.remaining()
    invariant every other, _ in @tested { other.value() < @cut.numbering.path_count().value() }
    invariant every other: Nat {
      @tested.has(other) == ((old @tested).has(other) or is_among(@cut, done, other))
    }

    invariant every other, name in @tested { name == ((old @tested).get(other) else trace_name) }

    number = @cut.number_of(path)
    if not @tested.has(number) { @tested[number] = trace_name }
    prove every other: Nat { (other.value() == number.value()) == (other == number) } by {
      number.equals_by_value(other)
    }

    spec done += [path]
  }

  @recorded = proof_only(@recorded + [walk])
}

pub fn Coverage.share(self) -> Share {
  claim result.tested.value() == @tested.size
  claim result.total.value() == @cut.numbering.path_count().value()
    and result.ruled_out.value() == 0

  // No path counts twice, so the share is whole only if every path is tested.
  claim result.tested.value() <= result.total.value()
  claim every number: Nat {
    if number.value() < result.total.value() and not @tested.has(number) {
      result.tested.value() < result.total.value()
    }
  }

  prove every a: Nat {
    every b: Nat {
      if a.value() == b.value() { a == b }
    }
  } by {
    a.equals_by_value(b)
  }

  proof pigeonhole_in_range(
    @tested.keys(),
    number => number.value(),
    0,
    @cut.numbering.path_count().value(),
  )

  Share {
    tested: Nat.from_u64(u64(@tested.size)),
    total: @cut.numbering.path_count(),
    ruled_out: Nat.zero(),
  }
}

// How many paths were tested, out of how many that remain, and how many more are ruled out.
pub data Share { tested: Nat, total: Nat, ruled_out: Nat }

// True if the share is the tested paths out of all the function's paths.
pub spec fn counts_every_path(share: Share, coverage: Coverage) -> Bool {
  share.tested.value() == coverage.tested.size
    and share.total.value() == coverage.cut.numbering.path_count().value()
    and share.ruled_out.value() == 0
}

// Rules out all but `remaining` of the paths.
pub fn Share.keeping(self, remaining: Nat) -> Share {
  claim result.tested.value() == @tested.value() and result.total.value() == remaining.value()
  claim result.tested.value() <= result.total.value()
  claim result.total.value() + result.ruled_out.value() == @total.value() + @ruled_out.value()

  if @tested.compare(remaining) > 0 { panic("a tested path is never ruled out") }
  dropped = @total.checked_sub(remaining) else panic("rules add no paths")
  Share { tested: @tested, total: remaining, ruled_out: @ruled_out.add(dropped) }
}

pub fn Share.add(self, other: Share) -> Share {
  claim result.tested.value() == @tested.value() + other.tested.value()
  claim result.total.value() == @total.value() + other.total.value()
  claim result.ruled_out.value() == @ruled_out.value() + other.ruled_out.value()

  Share {
    tested: @tested.add(other.tested),
    total: @total.add(other.total),
    ruled_out: @ruled_out.add(other.ruled_out),
  }
}

// `hundredths` are of a percent. `tiny` is more than nothing, but less than one of those.
type Percent = hundredths(Nat) | tiny

fn Share.percent(self) -> Percent {
  // It's rounded down.
  claim if result is :hundredths(n) {
    n.value() * @total.value() <= 10_000 * @tested.value() < (n.value() + 1) * @total.value()
  }

  claim (result is :tiny) == (0 < 10_000 * @tested.value() < @total.value())

  // It never reads 100% while a path is untested, or 0% once one is tested.
  claim if result is :hundredths(n) and @tested.value() < @total.value() { n.value() < 10_000 }
  claim if result is :hundredths(n) and @tested.value() > 0 { n.value() > 0 }

  division = @tested.mul(Nat.from_u64(10_000)).div_rem(@total)
    else panic("a share of no paths has no percentage")
  if division.quotient.is_zero() and not @tested.is_zero() { return :tiny }
  :hundredths(division.quotient)
}

pub fn Share.describe(self) -> Text {
  noun = if @total == Nat.from_u64(1) { "path" } else { "paths" }
  var text = "{@tested} of {@total} {noun} tested"
  if not @total.is_zero() {
    text.add(match @percent() {
      :hundredths(n) => " ({hundredths_text(n)}%)"
      :tiny => " (<0.01%)"
    })
  }

  text + @ruled_out_note()
}

// What follows the counts in a line, if anything does.
pub fn Share.ruled_out_note(self) -> Text {
  if @ruled_out.is_zero() { "" } else { ", {@ruled_out} ruled out" }
}

// Writes 1250 as 12.50.
pub fn hundredths_text(hundredths: Nat) -> Text {
  digits = hundredths.decimal().pad_start(3, '0')
  "{digits[..digits.size - 2]}.{digits[digits.size - 2..]}"
}
