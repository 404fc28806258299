// A slow and obvious account of a summary. Like the other models, it calls none of the program's
// code.

pub data Counts { name: Text, tested: Int, untested: Int, ruled_out: Int }

// `functions` are in the graph's order.
pub fn model_summary(functions: [Counts], limit: Int) -> Text {
  var left = copy functions, output = ""
  for _ in 0..min(limit, functions.size) {
    worst = left.find_where(counts => not left.any(other => other.comes_before(counts)))
      else panic("some function comes first")
    output.add(left.remove(worst).line())
  }

  total = Counts {
    name: "in all",
    tested: functions.sum(counts => counts.tested),
    untested: functions.sum(counts => counts.untested),
    ruled_out: functions.sum(counts => counts.ruled_out),
  }

  output + total.line()
}

fn Counts.remaining(self) -> Int { @tested + @untested }

fn Counts.comes_before(self, other: Counts) -> Bool {
  if @remaining() == 0 or other.remaining() == 0 { return @remaining() > 0 }
  difference = @tested * other.remaining() - other.tested * @remaining()
  difference < 0 or (difference == 0 and @untested > other.untested)
}

fn Counts.line(self) -> Text {
  ending = if @ruled_out > 0 { ", {@ruled_out} ruled out" } else { "" }
  "{@percent().pad_start(4)}  {@name}  {@tested} of {@remaining()}{ending}\n"
}

fn Counts.percent(self) -> Text {
  if @remaining() == 0 { return "-" }
  errors = List.filled_by(101, percent => (percent * @remaining() - 100 * @tested).abs())
  nearest = errors.find_last_where(error => error == errors.min()) else panic("one is the least")
  if nearest == 0 and @tested > 0 { return "<1%" }
  if nearest == 100 and @untested > 0 { return ">99%" }
  "{nearest}%"
}
