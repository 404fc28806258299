fn described(tested: u64, remaining: u64) -> Text {
  describe(Share {
    tested: Nat.from_u64(tested),
    remaining: Nat.from_u64(remaining),
    ruled_out: Nat.zero(),
  })
}

test described {
  0, 1               => "0 of 1 path tested (0.00%)"
  1, 1               => "1 of 1 path tested (100.00%)"
  2, 3               => "2 of 3 paths tested (66.66%)"
  1, 10_000          => "1 of 10000 paths tested (0.01%)"
  1, 10_001          => "1 of 10001 paths tested (<0.01%)"
  999_999, 1_000_000 => "999999 of 1000000 paths tested (99.99%)"
}

fn described_keeping(tested: u64, remaining: u64) -> Text {
  whole = Share { tested: Nat.from_u64(tested), remaining: Nat.from_u64(12), ruled_out: Nat.zero() }
  describe(whole.keeping(Nat.from_u64(remaining)))
}

test described_keeping {
  3, 12 => "3 of 12 paths tested (25.00%)"
  3, 9  => "3 of 9 paths tested (33.33%), 3 ruled out"
  1, 1  => "1 of 1 path tested (100.00%), 11 ruled out"
  0, 0  => "0 of 0 paths tested, 12 ruled out"
}
