fn described(tested: u64, total: u64) -> Text {
  Share { tested: Nat.from_u64(tested), total: Nat.from_u64(total) }.describe()
}

test described {
  0, 1               => "0 of 1 path tested (0.00%)"
  1, 1               => "1 of 1 path tested (100.00%)"
  2, 3               => "2 of 3 paths tested (66.66%)"
  1, 10_000          => "1 of 10000 paths tested (0.01%)"
  1, 10_001          => "1 of 10001 paths tested (<0.01%)"
  999_999, 1_000_000 => "999999 of 1000000 paths tested (99.99%)"
}
