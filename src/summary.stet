// Words the summary, which has a line for each function, starting with the worst tested.
import big { Nat }
import ./coverage { Share }

pub data Row { name: Text, share: Share }

// `rows` are in the graph's order. The total covers them all, however few are shown.
pub fn text(take rows: List<Row>, limit: Size?) -> Text {
  last = Row { name: "in all", share: total_of(rows) }
  sort_worst_first(edit rows)
  var output = ""
  for row in rows.first_items(limit else rows.size) { output.add(row.line()) }
  output + last.line()
}

fn total_of(rows: [Row]) -> Share {
  var total = Share { tested: Nat.zero(), total: Nat.zero(), ruled_out: Nat.zero() }
  for row in rows { total = total.add(row.share) }
  total
}

// Rows that tie keep their order.
fn sort_worst_first(edit rows: List<Row>) { rows.sort_with((a, b) => is_worse(a.share, b.share)) }

fn is_worse(a: Share, b: Share) -> Bool {
  if a.total.is_zero() { return false }
  if b.total.is_zero() { return true }
  order = a.tested.mul(b.total).compare(b.tested.mul(a.total))
  if order != 0 { return order < 0 }

  // Of two equal shares, the one with more paths has more untested, unless neither has any.
  a.tested.compare(a.total) < 0 and a.total.compare(b.total) > 0
}

fn Row.line(self) -> Text {
  percent = match rounded(@share) {
    :whole(n) => "{n}%"
    :nearly_none => "<1%"
    :nearly_all => ">99%"
    :no_paths => "-"
  }

  "{percent.pad_start(4)}  {@name}  {@share.tested} of {@share.total}{@share.ruled_out_note()}\n"
}

// Only a share that's exactly nothing or everything may read 0% or 100%. One that would just round
// to that is `nearly_none` or `nearly_all`.
type Rounded = whole(Nat) | nearly_none | nearly_all | no_paths

// Rounds to the nearest whole percent, with halves going up.
fn rounded(share: Share) -> Rounded {
  Share { tested, total, .. } = share
  division =
    tested.mul(Nat.from_u64(200)).add(total).div_rem(total.add(total)) else return :no_paths
  if division.quotient.is_zero() and not tested.is_zero() { return :nearly_none }
  if division.quotient.to_u64() == 100 and tested.compare(total) < 0 { return :nearly_all }
  :whole(division.quotient)
}
