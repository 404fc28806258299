fn row(name: Str, tested: u64, total: Nat) -> Row {
  Row { name, share: Share { tested: Nat.from_u64(tested), total, ruled_out: Nat.zero() } }
}

fn line_for(tested: u64, total: u64) -> Text { row("f", tested, Nat.from_u64(total)).line() }

test line_for {
  0, 0     => "   -  f  0 of 0\n"
  0, 1     => "  0%  f  0 of 1\n"
  1, 201   => " <1%  f  1 of 201\n"
  1, 200   => "  1%  f  1 of 200\n"
  1, 8     => " 13%  f  1 of 8\n"
  1, 3     => " 33%  f  1 of 3\n"
  198, 199 => " 99%  f  198 of 199\n"
  199, 200 => ">99%  f  199 of 200\n"
  200, 200 => "100%  f  200 of 200\n"
}

test "shares that no float could tell apart are in their exact order" {
  vast = Nat.from_u64(1).shl(2000)
  var rows: List<Row> = [
    row("above", 3, vast.mul(Nat.from_u64(3)).checked_sub(Nat.from_u64(1)) else panic("it's vast")),
    row("equal", 1, vast),
    row("equal, with more untested", 2, vast.add(vast)),
    row("below", 1, vast.add(Nat.from_u64(1))),
    row("untested", 0, Nat.from_u64(1)),
  ]

  expected = rows.reversed()
  sort_worst_first(edit rows)
  expect rows == expected
}
