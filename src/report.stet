// Words the report on each function.
import ./coverage { Coverage }

pub data Section { name: Text, coverage: Coverage }

pub fn report(sections: [Section]) -> Text {
  var parts = sections.map(section => function_report(section.name, section.coverage))
  if sections.size > 1 {
    var total = sections[0].coverage.share()
    for section in sections[1..] { total = total.add(section.coverage.share()) }
    parts.push("In all, {total.describe()}\n")
  }

  parts.join("\n")
}

fn function_report(name: Str, coverage: Coverage) -> Text {
  var text = "{name}: {coverage.share().describe()}\n"
  unreachable = coverage.cut.unreachable
  if not unreachable.is_empty() {
    text.add("  Blocks that no path reaches: {unreachable.join(" ")}\n")
  }

  text
}
