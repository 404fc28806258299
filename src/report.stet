// Words the report on each function.
import ./branches
import ./coverage { Coverage, Share, hundredths_text }
import ./cut_graph { CutGraph }
import ./remaining { Remaining }
import ./rules { Rules }
import ./suggestions { Suggestion }

// One function's part of the report. It doesn't keep the function's graph, which may be large.
pub type Section { text: Text, pub readonly share: Share }

// `top` is the most items that each list has.
pub fn Section.new(
  name: Str,
  coverage: Coverage,
  rules: Rules,
  remaining: Remaining,
  top: Size,
) -> Section {
  claim result.share.total.value() == remaining.count.value()

  // That's the share that it begins by describing.
  claim result.text.starts_with("{name}: {result.share.describe()}\n")

  share = coverage.share().keeping(remaining.count)
  Section { text: "{name}: {share.describe()}\n{details(coverage, rules, remaining, top)}", share }
}

pub fn join(sections: [Section]) -> Text {
  var text = sections.map(section => section.text[..]).join("\n")
  if sections.size > 1 {
    var total = sections[0].share
    for section in sections[1..] { total = total.add(section.share) }
    text.add("\nIn all, {total.describe()}\n")
  }

  text
}

fn details(coverage: Coverage, rules: Rules, remaining: Remaining, top: Size) -> Text {
  var text = ""
  unreachable = coverage.cut.unreachable
  if not unreachable.is_empty() {
    text.add("  Blocks that no path reaches: {unreachable.join(" ")}\n")
  }

  text + branch_list(coverage.cut, top) + suggestion_list(coverage, rules, remaining, top)
}

fn branch_list(cut: CutGraph, top: Size) -> Text {
  lines = branches.ranked(cut).first_items(top).map(branch => {
    factor = hundredths_text(branch.factor(cut.numbering.path_count()))
    "    x{factor}  {branch.block} ({branch.arm_count} arms)\n"
  })

  titled("Branches that multiply paths most", lines)
}

fn suggestion_list(coverage: Coverage, rules: Rules, remaining: Remaining, top: Size) -> Text {
  title = if coverage.tested.is_empty() {
    "Untested paths with the fewest decisions"
  } else {
    "Untested paths closest to tested ones"
  }

  closest = suggestions.closest(coverage, remaining, top)
  titled(title, closest.map(it => suggestion_text(coverage, rules, it)))
}

fn suggestion_text(coverage: Coverage, rules: Rules, suggestion: Suggestion) -> Text {
  cut = coverage.cut
  path = rules.remaining_path(cut, suggestion.rank.number)
  heading = "    {suggestion.rank.number}  {cut.describe(path)}\n"
  nearest = suggestion.nearest else return heading

  tested_path = cut.numbering.decode(nearest) else panic("a tested number is a path's")
  trace_name = coverage.tested.get(nearest) else panic("the nearest path is a tested one")
  changes =
    suggestions.new_decisions(cut.numbering, path, tested_path).map(step => cut.describe_step(step))
  "{heading}      like {nearest} (trace {trace_name}), but take {changes.join(", ")}\n"
}

fn titled(title: Str, items: [Text]) -> Text {
  if items.is_empty() { "" } else { "  {title}:\n{items.join("")}" }
}
