// Words the summary, which has a line for each function, starting with the worst tested.
import big { Nat }
import ./coverage { Coverage }
import ./measuring { find_remaining }
import ./report { section_on }
import ./rules { Rules }
import ./share { Share, total_of }

pub data Row { name: Text, share: Share }

pub fn row_on(name: Str, coverage: Coverage, rules: Rules) -> Row {
  // A summary's counts are the report's.
  claim every top: Size {
    if succeeds and section_on(name, coverage, rules, top) returns made {
      result.share == made.share
    }
  }

  Row { name, share: coverage.share().keeping(find_remaining(name, coverage.cut, rules).count) }
}

// `rows` are in the graph's order. The total covers them all, however few are shown.
pub fn text(rows: [Row], limit: Size?) -> Text {
  var output = ""
  for at in worst_first(rows).first_items(limit else rows.size) { output.add(rows[at].line()) }
  output + Row { name: "in all", share: total_of(rows, row => row.share) }.line()
}

// Returns the rows' positions, in the order to list them.
fn worst_first(rows: [Row]) -> List<Size> {
  claim result.size == rows.size and every at: Size { result.has(at) == (at < rows.size) }
  claim is_ranked(rows, result)

  // No function is listed after one with a larger share.
  claim every later in 0..result.size {
    every earlier in 0..later {
      not is_smaller(rows[result[later]].share, rows[result[earlier]].share)
    }
  }

  ranked(rows, 0, rows.size)
}

// A merge sort. To prove anything of `sort_with`'s order, every possible comparison has to be known
// to return, which would take a limit on the counts.
fn ranked(rows: [Row], from: Size, to: Size) -> List<Size> {
  require from <= to <= rows.size
  claim result.size == to - from and every at: Size { result.has(at) == (from <= at < to) }
  claim is_ranked(rows, result)

  if from == to { return [] }
  if from + 1 == to { return [from] }
  middle = (from + to) / 2
  merge(rows, ranked(rows, from, middle), ranked(rows, middle, to))
}

fn merge(rows: [Row], left: [Size], right: [Size]) -> List<Size> {
  proved require is_ranked(rows, left) and is_ranked(rows, right)
  proved require every a in left {
    every b in right { a < b }
  }

  claim result.size == left.size + right.size
  claim every at: Size { result.has(at) == (left.has(at) or right.has(at)) }
  claim is_ranked(rows, result)

  var merged = List<Size>(), i: Size = 0, j: Size = 0
  while i < left.size or j < right.size {
    invariant i <= left.size and j <= right.size and merged.size == i + j
    invariant every at: Size { merged.has(at) == (left[..i].has(at) or right[..j].has(at)) }
    invariant every at in merged {
      every next in i..left.size { precedes(rows, at, left[next]) }
    }

    invariant every at in merged {
      every next in j..right.size { precedes(rows, at, right[next]) }
    }

    if i == left.size or (j < right.size and is_worse(rows[right[j]].share, rows[left[i]].share)) {
      prove every next in i + 1..left.size { precedes(rows, right[j], left[next]) } by {
        order_is_transitive(rows, right[j], left[i], left[next])
      }

      merged.push(right[j])
      j += 1
    } else {
      // A tie goes to the left, which is earlier in the graph.
      prove if j < right.size { precedes(rows, left[i], right[j]) }

      merged.push(left[i])
      i += 1
    }
  }

  merged
}

fn is_worse(a: Share, b: Share) -> Bool {
  claim result == comes_before(a, b)

  if a.remaining.is_zero() { return false }
  if b.remaining.is_zero() { return true }

  // This case is common, and needs no arithmetic.
  if a.tested.compare(b.tested) == 0 { return a.remaining.compare(b.remaining) > 0 }

  order = a.tested.mul(b.remaining).compare(b.tested.mul(a.remaining))
  if order != 0 { return order < 0 }

  // This compares their untested paths, without subtracting.
  a.remaining.add(b.tested).compare(b.remaining.add(a.tested)) > 0
}

fn Row.line(self) -> Text {
  percent = match rounded(@share) {
    :whole(n) => "{n}%"
    :nearly_none => "<1%"
    :nearly_all => ">99%"
    :no_paths => "-"
  }

  "{percent.pad_start(4)}  {@name}  {@share.tested} of {@share.remaining}{@share.ruled_out_note()}\n"
}

// Only a share that's exactly nothing or everything may read 0% or 100%. One that would just round
// to that is `nearly_none` or `nearly_all`.
type Rounded = whole(Nat) | nearly_none | nearly_all | no_paths

// Rounds to the nearest whole percent, with halves going up.
fn rounded(share: Share) -> Rounded {
  spec part = share.tested.value()
  spec all = share.remaining.value()

  claim if result is :whole(n) {
    (2 * n.value() - 1) * all <= 200 * part < (2 * n.value() + 1) * all
  }

  claim (result is :nearly_none) == (0 < 200 * part < all)
  claim (result is :nearly_all) == (199 * all <= 200 * part < 200 * all)
  claim (result is :no_paths) == (all == 0)

  // It never reads 100% while a path is untested, or 0% once one is tested.
  claim if result is :whole(n) and part < all { n.value() < 100 }
  claim if result is :whole(n) and part > 0 { n.value() > 0 }

  Share { tested, remaining, .. } = share
  division = tested.mul(Nat.from_u64(200)).add(remaining).div_rem(remaining.add(remaining))
    else return :no_paths
  if division.quotient.is_zero() and not tested.is_zero() { return :nearly_none }
  if division.quotient.to_u64() == 100 and tested.compare(remaining) < 0 { return :nearly_all }
  :whole(division.quotient)
}

// ## What the claims mean

spec fn is_ranked(rows: [Row], positions: [Size]) -> Bool {
  every later in 0..positions.size {
    every earlier in 0..later { precedes(rows, positions[earlier], positions[later]) }
  }
}

// Rows that tie are in the graph's order.
spec fn precedes(rows: [Row], a: Size, b: Size) -> Bool {
  opaque
  if a >= rows.size or b >= rows.size { return false }
  comes_before(rows[a].share, rows[b].share)
    or (a < b and not comes_before(rows[b].share, rows[a].share))
}

// The smallest share comes first, and then the one with more untested paths. A share of no paths
// comes last.
spec fn comes_before(a: Share, b: Share) -> Bool {
  if a.remaining.value() == 0 or b.remaining.value() == 0 { return a.remaining.value() > 0 }
  is_smaller(a, b) or (not is_smaller(b, a) and untested(a) > untested(b))
}

spec fn is_smaller(a: Share, b: Share) -> Bool {
  a.tested.value() * b.remaining.value() < b.tested.value() * a.remaining.value()
}

spec fn untested(share: Share) -> Int { share.remaining.value() - share.tested.value() }

proof fn order_is_transitive(rows: [Row], a: Size, b: Size, c: Size) {
  require precedes(rows, a, b), precedes(rows, b, c)
  claim precedes(rows, a, c)
}
