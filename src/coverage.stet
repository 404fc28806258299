// Which of a function's paths the traces have taken.
import big { Nat }
import ./cut_graph { CutGraph }
import ./walks { Walk }

// `tested` has each tested path's number, and the name of the first trace that took it.
pub type Coverage { pub readonly cut: CutGraph, pub readonly tested: Map<Nat, Text> }
  claim every number, _ in @tested { number.value() < @cut.numbering.path_count().value() }

pub fn Coverage.new(take cut: CutGraph) -> Coverage { Coverage { cut, tested: Map() } }

pub fn Coverage.record(edit self, walk: Walk, trace_name: Str) {
  for path in walks.split(@cut, walk) {
    number = @cut.number_of(path)
    if not @tested.has(number) { @tested[number] = trace_name }
  }
}

pub fn Coverage.share(self) -> Share {
  Share { tested: Nat.from_u64(u64(@tested.size)), total: @cut.numbering.path_count() }
}

// How many paths were tested, out of how many.
pub data Share { tested: Nat, total: Nat }

pub fn Share.add(self, other: Share) -> Share {
  Share { tested: @tested.add(other.tested), total: @total.add(other.total) }
}

// `hundredths` are of a percent. `tiny` is more than nothing, but less than one of those.
type Percent = hundredths(Nat) | tiny

fn Share.percent(self) -> Percent {
  // It's rounded down.
  claim if result is :hundredths(n) {
    n.value() * @total.value() <= 10_000 * @tested.value() < (n.value() + 1) * @total.value()
  }

  claim (result is :tiny) == (0 < 10_000 * @tested.value() < @total.value())

  // It never reads 100% while a path is untested, or 0% once one is tested.
  claim if result is :hundredths(n) and @tested.value() < @total.value() { n.value() < 10_000 }
  claim if result is :hundredths(n) and @tested.value() > 0 { n.value() > 0 }

  division =
    @tested.mul(Nat.from_u64(10_000)).div_rem(@total) else panic("every function has a path")
  if division.quotient.is_zero() and not @tested.is_zero() { return :tiny }
  :hundredths(division.quotient)
}

pub fn Share.describe(self) -> Text {
  percent = match @percent() {
    :hundredths(n) => hundredths_text(n)
    :tiny => "<0.01"
  }

  noun = if @total == Nat.from_u64(1) { "path" } else { "paths" }
  "{@tested} of {@total} {noun} tested ({percent}%)"
}

// Writes 1250 as 12.50.
pub fn hundredths_text(hundredths: Nat) -> Text {
  digits = hundredths.decimal().pad_start(3, '0')
  "{digits[..digits.size - 2]}.{digits[digits.size - 2..]}"
}
