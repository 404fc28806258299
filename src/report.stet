// Words the report on each function.
import ./branches
import ./coverage { Coverage, hundredths_text }
import ./cut_graph { CutGraph }

pub data Section { name: Text, coverage: Coverage }

// `top` is the most items that each list has.
pub fn report(sections: [Section], top: Size) -> Text {
  var parts = sections.map(section => function_report(section.name, section.coverage, top))
  if sections.size > 1 {
    var total = sections[0].coverage.share()
    for section in sections[1..] { total = total.add(section.coverage.share()) }
    parts.push("In all, {total.describe()}\n")
  }

  parts.join("\n")
}

fn function_report(name: Str, coverage: Coverage, top: Size) -> Text {
  var text = "{name}: {coverage.share().describe()}\n"
  unreachable = coverage.cut.unreachable
  if not unreachable.is_empty() {
    text.add("  Blocks that no path reaches: {unreachable.join(" ")}\n")
  }

  text + branch_list(coverage.cut, top)
}

fn branch_list(cut: CutGraph, top: Size) -> Text {
  lines = branches.ranked(cut).first_items(top).map(branch => {
    factor = hundredths_text(branch.factor(cut.numbering.path_count()))
    "    x{factor}  {branch.block} ({branch.arm_count} arms)\n"
  })

  titled("Branches that multiply paths most", lines)
}

fn titled(title: Str, items: [Text]) -> Text {
  if items.is_empty() { "" } else { "  {title}:\n{items.join("")}" }
}
