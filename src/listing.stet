// Words the lines of `list`, `untested` and `decode`, which each give a path's number and blocks.
import big { Nat }
import ./coverage { Coverage }
import ./cut_graph { CutGraph }
import ./numbering { Step }
import ./remaining { Remaining }
import ./rules { Rules }

// The part of a list that starts at the number `from`, and has up to `limit` paths.
pub data Page { from: Nat, limit: Size }

// Prints a page of all the paths. Returns the number that the next page starts at, if there is one.
pub fn all<E>(cut: CutGraph, rules: Rules, page: Page, print: fn([u8]) fails E) -> Nat? {
  page.each_number(
    from => if from.compare(cut.numbering.path_count()) < 0 { from } else { none },
    number => print(marked_line(cut, rules, number) else panic("the number is below the count")),
  )
}

// Does the same for the paths that remain and that no trace took.
pub fn untested<E>(
  coverage: Coverage,
  rules: Rules,
  remaining: Remaining,
  page: Page,
  print: fn([u8]) fails E,
) -> Nat? {
  cut = coverage.cut
  page.each_number(
    from => first_untested(coverage, remaining, from),
    number => print(line(cut, number, rules.remaining_path(cut, number))),
  )
}

// `first_from` returns the list's lowest number from the given one on.
fn Page.each_number<E>(self, first_from: fn(take Nat) -> Nat?, on_number: fn(Nat) fails E) -> Nat? {
  var next = first_from(@from)
  for _ in 0..@limit {
    number = try next
    on_number(number)
    next = first_from(number.add(Nat.from_u64(1)))
  }

  next
}

fn first_untested(coverage: Coverage, remaining: Remaining, take from: Nat) -> Nat? {
  loop {
    number = try remaining.first_from(coverage.cut.numbering, from)
    if not coverage.tested.has(number) { return number }
    from = number.add(Nat.from_u64(1))
  }
}

// The line for the path that has this number, if one does. It names the first rule that rules the
// path out.
pub fn marked_line(cut: CutGraph, rules: Rules, number: Nat) -> Text? {
  path = try cut.numbering.decode(number)
  rule = rules.first_met(cut, path) else return line(cut, number, path)
  line(cut, number, path, "  # ruled out by line {rules.all[rule].line}")
}

fn line(cut: CutGraph, number: Nat, path: [Step], note: Str = "") -> Text {
  "{number}  {cut.describe(path)}{note}\n"
}
