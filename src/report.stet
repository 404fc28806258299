// Words the report on each function.
import big { Nat }
import ./branches
import ./coverage { Coverage, counts_every_path }
import ./cut_graph { CutGraph }
import ./measuring { find_remaining }
import ./remaining { Remaining }
import ./rules { Rules }
import ./share { Share, total_of }
import ./suggestions { Suggestion }

// One function's part of the report. It doesn't keep the function's graph, which may be large.
pub type Section { text: Text, pub readonly share: Share }

// `top` is the most items that each list has.
pub fn section_on(name: Str, coverage: Coverage, rules: Rules, top: Size) -> Section {
  claim if rules.all.is_empty() { succeeds and counts_every_path(result.share, coverage) }

  Section(name, coverage, rules, find_remaining(name, coverage.cut, rules), top)
}

pub fn Section.new(
  name: Str,
  coverage: Coverage,
  rules: Rules,
  remaining: Remaining,
  top: Size,
) -> Section {
  claim result.share.remaining.value() == remaining.count.value()

  // That's the share that it begins by describing.
  claim result.text.starts_with("{name}: {describe(result.share)}\n")

  share = coverage.share().keeping(remaining.count)
  Section { text: "{name}: {describe(share)}\n{details(coverage, rules, remaining, top)}", share }
}

pub fn join(sections: [Section]) -> Text {
  var text = sections.map(section => section.text[..]).join("\n")
  if sections.size > 1 {
    text.add("\nIn all, {describe(total_of(sections, section => section.share))}\n")
  }

  text
}

fn details(coverage: Coverage, rules: Rules, remaining: Remaining, top: Size) -> Text {
  var text = ""
  unreachable = coverage.cut.unreachable
  if not unreachable.is_empty() {
    text.add("  Blocks that no path reaches: {unreachable.join(" ")}\n")
  }

  text + branch_list(coverage.cut, top) + suggestion_list(coverage, rules, remaining, top)
}

fn branch_list(cut: CutGraph, top: Size) -> Text {
  lines = branches.ranked(cut).first_items(top).map(branch => {
    factor = hundredths_text(branch.factor(cut.numbering.path_count()))
    "    x{factor}  {branch.block} ({branch.arm_count} arms)\n"
  })

  titled("Branches that multiply paths most", lines)
}

fn suggestion_list(coverage: Coverage, rules: Rules, remaining: Remaining, top: Size) -> Text {
  title = if coverage.tested.is_empty() {
    "Untested paths with the fewest decisions"
  } else {
    "Untested paths closest to tested ones"
  }

  closest = suggestions.closest(coverage, remaining, top)
  titled(title, closest.map(it => suggestion_text(coverage, rules, it)))
}

fn suggestion_text(coverage: Coverage, rules: Rules, suggestion: Suggestion) -> Text {
  cut = coverage.cut
  path = rules.remaining_path(cut, suggestion.rank.number)
  heading = "    {suggestion.rank.number}  {cut.describe(path)}\n"
  nearest = suggestion.nearest else return heading

  tested_path = cut.numbering.decode(nearest) else panic("a tested number is a path's")
  trace_name = coverage.tested.get(nearest) else panic("the nearest path is a tested one")
  changes =
    suggestions.new_decisions(cut.numbering, path, tested_path).map(step => cut.describe_step(step))
  "{heading}      like {nearest} (trace {trace_name}), but take {changes.join(", ")}\n"
}

fn titled(title: Str, items: [Text]) -> Text {
  if items.is_empty() { "" } else { "  {title}:\n{items.join("")}" }
}

// `hundredths` are of a percent. `tiny` is more than nothing, but less than one of those.
type Percent = hundredths(Nat) | tiny

fn percent(share: Share) -> Percent {
  // It's rounded down.
  claim if result is :hundredths(n) {
    n.value() * share.remaining.value()
      <= 10_000 * share.tested.value()
      < (n.value() + 1) * share.remaining.value()
  }

  claim (result is :tiny) == (0 < 10_000 * share.tested.value() < share.remaining.value())

  // It never reads 100% while a path is untested, or 0% once one is tested.
  claim if result is :hundredths(n) and share.tested.value() < share.remaining.value() {
    n.value() < 10_000
  }

  claim if result is :hundredths(n) and share.tested.value() > 0 { n.value() > 0 }

  division = share.tested.mul(Nat.from_u64(10_000)).div_rem(share.remaining)
    else panic("a share of no paths has no percentage")
  if division.quotient.is_zero() and not share.tested.is_zero() { return :tiny }
  :hundredths(division.quotient)
}

fn describe(share: Share) -> Text {
  noun = if share.remaining == Nat.from_u64(1) { "path" } else { "paths" }
  var text = "{share.tested} of {share.remaining} {noun} tested"
  if not share.remaining.is_zero() {
    text.add(match percent(share) {
      :hundredths(n) => " ({hundredths_text(n)}%)"
      :tiny => " (<0.01%)"
    })
  }

  text + share.ruled_out_note()
}

// Writes 1250 as 12.50.
fn hundredths_text(hundredths: Nat) -> Text {
  digits = hundredths.decimal().pad_start(3, '0')
  "{digits[..digits.size - 2]}.{digits[digits.size - 2..]}"
}
