// The counts that a report and a summary give, for one function or for several together.
import big { Nat }

// How many paths were tested, out of how many that remain, and how many more are ruled out.
pub data Share { tested: Nat, remaining: Nat, ruled_out: Nat }

// Rules out all but `remaining` of the paths.
pub fn Share.keeping(self, remaining: Nat) -> Share {
  claim result.tested.value() == @tested.value() and result.remaining.value() == remaining.value()
  claim result.tested.value() <= result.remaining.value()
  claim result.remaining.value() + result.ruled_out.value()
    == @remaining.value() + @ruled_out.value()

  if @tested.compare(remaining) > 0 { panic("a tested path is never ruled out") }
  dropped = @remaining.checked_sub(remaining) else panic("rules add no paths")
  Share { tested: @tested, remaining, ruled_out: @ruled_out.add(dropped) }
}

fn Share.add(self, other: Share) -> Share {
  claim result.tested.value() == @tested.value() + other.tested.value()
  claim result.remaining.value() == @remaining.value() + other.remaining.value()
  claim result.ruled_out.value() == @ruled_out.value() + other.ruled_out.value()

  Share {
    tested: @tested.add(other.tested),
    remaining: @remaining.add(other.remaining),
    ruled_out: @ruled_out.add(other.ruled_out),
  }
}

// Adds up the shares of some functions.
pub fn total_of<T>(functions: [T], share_of: fn(T) -> read Share) -> Share {
  claim result.tested.value() == functions.sum(function => share_of(function).tested.value())
  claim result.remaining.value() == functions.sum(function => share_of(function).remaining.value())
  claim result.ruled_out.value() == functions.sum(function => share_of(function).ruled_out.value())

  var total = Share { tested: Nat.zero(), remaining: Nat.zero(), ruled_out: Nat.zero() }
  for function in functions { total = total.add(share_of(function)) }
  total
}

// What follows the counts in a line, if anything does.
pub fn Share.ruled_out_note(self) -> Text {
  if @ruled_out.is_zero() { "" } else { ", {@ruled_out} ruled out" }
}
