// pathnum counts and numbers the paths through functions. This module reads the command line and
// the files, and prints. No other module uses a port.
import big { Nat }
import cli
import io
import system
import ./coverage { counts_every_path }
import ./cut_graph { CutGraph }
import ./disproof { Checker, Disproof }
import ./encoding { Encoder }
import ./failure { Failure }
import ./inlining { Inlined }
import ./lines { Mistake }
import ./listing { Page }
import ./measuring { Meter, find_remaining }
import ./program { Program }
import ./recording { Recording }
import ./report { Section, section_on }
import ./rules { Rules }
import ./size_limit { max_added }
import ./study { Study }
import ./summary { Row, row_on }
import ./traces { Trace }

// Counts and numbers the paths through functions, and shows which ones the tests have never taken.
data Options {
  depth: u8 = 0,          // number paths through calls, this many levels deep
  rules: List<cli.File>,  // rule out the paths that this file says can't happen
  command: Command,
}

type Command =
  // print each function's paths and coverage
  | report(graph: cli.File, traces: List<cli.FileOrDash>, Reporting)
  // print a line for each function, worst tested first
  | summary(graph: cli.File, traces: List<cli.FileOrDash>, Summarizing)
  // list the paths that no trace took
  | untested(graph: cli.File, function: Text, traces: TraceFiles, Listing)
  | list(graph: cli.File, function: Text, Listing)  // list a function's paths in order
  // print the paths that have these numbers
  | decode(graph: cli.File, function: Text, numbers: Numbers)
  | encode(graph: cli.File, traces: TraceFiles)  // print the paths that each trace took

data Reporting {
  function: Text?,  // report on this function alone
  top: Size = 5,    // the most items in each list
}

data Summarizing {
  limit: Size?,  // the most functions to show (all by default)
}

data Listing {
  from: Text = "0",   // the number to start at
  limit: Size = 100,  // the most paths to list
}

type TraceFiles = List<cli.FileOrDash> where it.size > 0
type Numbers = List<Text> where it.size > 0

Options is cli.Cli {
  depth as "--inline DEPTH", rules as "--never FILE", command as "COMMAND"
}

Reporting is cli.Cli { function as "-f --function NAME", top as "-n --top" }
Summarizing is cli.Cli { limit as "-n --limit" }
Listing is cli.Cli { from as "--from NUMBER", limit as "-n --limit" }

// Reads standard input if there's no path.
fn read_file(path: Path?) -> List<u8> {
  io.reader_or_stdin(path).read_all() catch e { fail Failure.unreadable("{e.unquoted()}") }
}

fn read_program(file: cli.File) -> Program {
  program.parse(read_file(file.path())) catch Mistake(mistake) {
    fail Failure.mistake(file.text(), mistake)
  }
}

fn read_rules(program: Program, file: cli.File) -> Rules {
  rules.parse(program, read_file(file.path())) catch Mistake(mistake) {
    fail Failure.mistake(file.text(), mistake)
  }
}

// Fails with a Disproof if a trace disproves one of the rules.
fn read_traces(study: Study, files: [cli.FileOrDash], on_trace: fn(take Trace)) {
  var checker = Checker(study)
  for file in files {
    traces.parse(study.inlined.program, read_file(file.path()), trace => {
      checker.check(trace)
      on_trace(trace)
    }) catch Mistake(mistake) {
      fail Failure.mistake(file.text(), mistake)
    }
  }

  checker.finish()
}

fn read_recording(study: Study, files: [cli.FileOrDash]) -> Recording {
  var recording = Recording(study.inlined.program.functions.size)
  read_traces(study, files, trace => recording.add(trace))
  recording
}

fn find_function(program: Program, name: Str) -> Size {
  Size(program.functions.position(name) else fail Failure.no_function(name))
}

fn all_functions(program: Program) -> List<Size> {
  List.filled_by(program.functions.size, function => Size(function))
}

fn parse_number(text: Str) -> Nat {
  Nat.parse_decimal(text, system.no_limit) else fail Failure.not_a_number(text)
}

// Fails if any of these functions is too large to expand. A mistake in a trace comes first, so it
// then reads any trace files that are still `unread`.
fn check_sizes(study: Study, functions: [Size], unread: [cli.FileOrDash]) {
  claim succeeds == every function in functions { study.inlined.fits(function) }

  Inlined { program, depth, .. } = study.inlined
  excess = size_limit.find_excess(program, functions, depth, max_added) else return
  read_traces(study, unread, _ => {})
  fail Failure.too_large(program.name(excess.function), depth, excess)
}

fn measure(study: Study, functions: [Size], files: [cli.FileOrDash]) -> Meter {
  from study, functions
  claim if succeeds { identical(result.inlined, study.inlined) }

  check_sizes(study, functions, files)
  var meter = Meter(study.inlined, functions)
  read_traces(study, files, trace => meter.add(trace))
  meter
}

fn report_on(study: Study, files: [cli.FileOrDash], reporting: Reporting) -> Text {
  // Each section is about the graph of the function that it names.
  claim before section_on(name, coverage, _, _) {
    any function in 0..study.inlined.program.functions.size {
      name == study.inlined.program.name(function)
        and study.inlined.fits(function)
        and identical(coverage.cut, study.inlined.cut(function))
    }
  }

  functions: List<Size> = match reporting.function {
    some(name) => [find_function(study.inlined.program, name)]
    none => all_functions(study.inlined.program)
  }

  var sections = List<Section>()
  measure(study, functions, files).each((name, coverage) => {
    sections.push(section_on(name, coverage, study.rules, reporting.top))
  })

  report.join(sections)
}

fn summarize(study: Study, files: [cli.FileOrDash], limit: Size?) -> Text {
  var rows = List<Row>()
  measure(study, all_functions(study.inlined.program), files)
    .each((name, coverage) => { rows.push(row_on(name, coverage, study.rules)) })

  summary.text(rows, limit)
}

fn cut_named(study: Study, name: Str) -> CutGraph {
  function = find_function(study.inlined.program, name)
  check_sizes(study, [function], [])
  study.inlined.cut(function)
}

fn Listing.page(self) -> Page { Page { from: parse_number(@from), limit: @limit } }

fn print_next_page(number: Nat) {
  io.print_error("pathnum: there are more, starting with --from {number}")
}

fn list(study: Study, name: Str, page: Page, print: fn([u8]) fails io.Error) {
  next = listing.all(cut_named(study, name), study.rules, page, print) else return
  print_next_page(next)
}

fn list_untested(
  study: Study,
  name: Str,
  files: [cli.FileOrDash],
  page: Page,
  print: fn([u8]) fails io.Error,
) {
  measure(study, [find_function(study.inlined.program, name)], files).each((_, coverage) => {
    remaining = find_remaining(name, coverage.cut, study.rules)
    next = listing.untested(coverage, study.rules, remaining, page, print) else return
    print_next_page(next)
  })
}

fn decode(study: Study, name: Str, numbers: [Text]) -> Text {
  cut = cut_named(study, name)
  decoded = numbers.map(text => {
    number = parse_number(text)
    listing.marked_line(cut, study.rules, number)
      else fail Failure.no_path(name, number, cut.numbering.path_count())
  })

  decoded.join("")
}

// Nothing is printed until every trace has been accepted.
fn encode(study: Study, files: [cli.FileOrDash], print: fn([u8]) fails io.Error) {
  if study.inlined.depth == 0 {
    var encoder = Encoder(study.inlined)
    read_traces(study, files, trace => encoder.add(trace))
    print(encoder.output)
  } else {
    recording = read_recording(study, files)
    check_sizes(study, recording.functions(), [])
    encoding.print_recorded(study.inlined, recording, print)
  }
}

fn run(options: Options, print: fn([u8]) fails io.Error) {
  // Without --never, each count in a report is the number of its function's paths.
  claim if options.rules.is_empty() {
    every Section.new(_, coverage, _, _, _) returned made {
      counts_every_path(made.share, coverage)
    }
  }

  if options.rules.size > 1 { fail Failure.second_rules_file }

  program = match options.command {
    :report(graph, _, _) | :untested(graph, _, _, _) | :list(graph, _, _) => read_program(graph)
    :summary(graph, _, _) | :decode(graph, _, _) | :encode(graph, _) => read_program(graph)
  }

  rules = if options.rules.first() is some(file) { read_rules(program, file) } else { Rules([]) }
  study = Study(program, options.depth, rules)
  carry_out(study, options.command, print) catch Disproof(disproof) {
    file = options.rules.first() else panic("a rule comes from a rules file")
    fail Failure.disproved(file.text(), disproof)
  }
}

fn carry_out(study: Study, command: Command, print: fn([u8]) fails io.Error) {
  match command {
    :report(_, files, reporting) => print(report_on(study, files, reporting))
    :summary(_, files, summarizing) => print(summarize(study, files, summarizing.limit))
    :untested(_, name, files, shown) => list_untested(study, name, files, shown.page(), print)
    :list(_, name, shown) => list(study, name, shown.page(), print)
    :decode(_, name, numbers) => print(decode(study, name, numbers))
    :encode(_, files) => encode(study, files, print)
  }
}

// Prints the message on standard error, with any control characters escaped, and returns the code.
fn report_error(exit_code: u8, message: Str) -> u8 {
  io.report(exit_code, "pathnum: {system.unquoted_line(message)}")
}

// The help for a List says that it can be repeated, but `--never` is one just to refuse that.
fn print_help(help: [LogLine]) -> u8 {
  for line in help { Console.print("{line}".trim_suffix(" (can be repeated)")) }
  0
}

fn main() -> u8 {
  options = cli.read<Options>("pathnum", prints_help: false) catch e {
    return if e.reason is :help { print_help(e.help) } else { cli.report(e) }
  }

  io.with_stdout(print => run(options, print)) catch e {
    return match e {
      Failure(failure) => report_error(failure.exit_code(), failure.message())
      io.Error(error) => report_error(3, "the output is incomplete: {error}")
    }
  }

  0
}
