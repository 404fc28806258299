import random
import ./ranking { Counts, model_summary }

fn row(name: Str, tested: u64, remaining: Nat) -> Row {
  Row { name, share: Share { tested: Nat.from_u64(tested), remaining, ruled_out: Nat.zero() } }
}

fn line_for(tested: u64, remaining: u64) -> Text {
  row("f", tested, Nat.from_u64(remaining)).line()
}

test line_for {
  0, 0     => "   -  f  0 of 0\n"
  0, 1     => "  0%  f  0 of 1\n"
  1, 201   => " <1%  f  1 of 201\n"
  1, 200   => "  1%  f  1 of 200\n"
  1, 8     => " 13%  f  1 of 8\n"
  1, 3     => " 33%  f  1 of 3\n"
  198, 199 => " 99%  f  198 of 199\n"
  199, 200 => ">99%  f  199 of 200\n"
  200, 200 => "100%  f  200 of 200\n"
}

test "shares that no float could tell apart are in their exact order" {
  vast = Nat.from_u64(1).shl(2000)
  rows: List<Row> = [
    row("above", 3, vast.mul(Nat.from_u64(3)).checked_sub(Nat.from_u64(1)) else panic("it's vast")),
    row("equal", 1, vast),
    row("equal, with more untested", 2, vast.add(vast)),
    row("below", 1, vast.add(Nat.from_u64(1))),
    row("untested", 0, Nat.from_u64(1)),
  ]

  expect worst_first(rows) == [4, 3, 2, 1, 0]
}

test "a summary is the model's" (seed: u64) {
  var rng = random.new(seed)

  // Small counts make ties, and large ones make shares that are nearly nothing or everything.
  functions = List.filled_by(1 + rng.below(40), at => {
    counts = List.filled_by(3, _ => if rng.below(4) == 0 { rng.below(1000) } else { rng.below(4) })
    Counts { name: "f{at}", tested: counts[0], untested: counts[1], ruled_out: counts[2] }
  })

  rows = functions.map(counts => Row {
    name: counts.name,
    share: Share {
      tested: Nat.from_u64(u64(counts.tested)),
      remaining: Nat.from_u64(u64(counts.tested + counts.untested)),
      ruled_out: Nat.from_u64(u64(counts.ruled_out)),
    },
  })

  limit = rng.below(45)
  expect text(rows, limit) == model_summary(functions, limit)
  expect text(rows, none) == model_summary(functions, functions.size)
}
