// How files are read: wrong and unfinished traces, line endings, byte-order marks and comments.
import random
import server/scenarios { CommandResult, run_command, write_file }
import /src/samples { clamp_graph, clamp_runs, price_graph, shop_graph, shop_rules, shop_runs }
import /src/world { random_world, run_file }
import ./machine { printed, refused, with_files }

test "a test that died in a call finished neither that call's path nor its caller's"
    with scenarios {
  graph = "function f\na calls g\nfunction g\nx -> ok die\nok\ndie"
  with_files(graph, "trace dies\nf:a g:x die ...\ntrace lives\nf:a g:x ok", () => {
    expect run_command("encode graph runs")
      == printed(["trace dies", "trace lives", "  f 0  a", "  g 0  x ok"])
    expect run_command("untested graph f runs --inline 1") == printed(["1  a a/g:x a/g:die a+1"])
  })
}

test "nothing is printed if any trace uses an edge that doesn't exist" with scenarios {
  with_files(clamp_graph, clamp_runs, () => {
    write_file("bad", "trace skips\nclamp:low\nout\n")
    command = each("encode graph", "report graph", "report graph -f main", "untested graph main")
    expect run_command("{command} runs bad")
      == refused(1, "bad:3: trace skips: there's no edge from clamp:low to out")
  })
}

test "a lone CR ends a line, and the comment on it" with scenarios {
  runs =
    "# run 7\rtrace plain\r  price:entry total # no sale\rtrace sale\r  price:entry sale total\r"
  with_files(price_graph, runs, () => {
    expect run_command("report graph runs -n 0")
      == printed(["price: 2 of 2 paths tested (100.00%)"])
  })
}

test "trace files that begin with byte-order marks can be joined" with scenarios {
  with_files(price_graph, () => {
    first = "\u{feff}trace plain\r\nprice:entry total\r\n"
    second = "\u{feff}\u{feff}# second run\r\n\u{feff}trace sale\r\nprice:entry sale total\r\n"
    expect run_command("encode graph -", input: first + second) == printed([
      "trace plain",
      "  price 1  entry total",
      "trace sale",
      "  price 0  entry sale total",
    ])
  })
}

test "a message counts lines however they begin and end" with scenarios {
  graph = "# shop\r\u{feff}" + price_graph.replace("\n", "\r")
  runs = "trace good\r\n\nprice:entry total # fine\rtrace bad\rprice:entry entry\n"
  with_files(graph, runs, () => {
    expect run_command("report graph runs")
      == refused(1, "runs:5: trace bad: there's no edge from price:entry to entry")
  })
}

// A file's lines, with comments and blank lines among them, and sometimes a mistake.
fn untidy_lines(file: Str, edit rng: random.Rng) -> List<Text> {
  var untidy = List<Text>()
  for line in file.lines() {
    while rng.below(3) == 0 {
      untidy.push(if rng.below(2) == 0 { "" } else { "# a note" })
    }

    untidy.push(if rng.below(3) == 0 { "  {line} # why" } else { "{line}" })
  }

  if rng.below(4) == 0 { untidy.insert(rng.below(untidy.size + 1), "a mistake") }
  untidy
}

// Draws a graph and traces, and expects the same output, messages and exit code from the files that
// `write` makes of their lines as from plain ones.
fn expect_same_answers(seed: u64, write: fn([Text], edit random.Rng) -> Text) {
  var rng = random.new(seed)
  world = random_world(edit rng)
  runs = List.filled_by(1 + rng.below(4), _ => world.random_run(edit rng, 20))
  graph_lines = untidy_lines(world.file(), edit rng)
  trace_lines = untidy_lines(run_file(runs), edit rng)
  commands = ["report graph runs", "summary graph runs", "encode graph runs"]

  with_files(graph_lines.join("\n"), trace_lines.join("\n"), () => {
    plain = commands.map(command => run_command(command))

    write_file("graph", write(graph_lines, edit rng))
    write_file("runs", write(trace_lines, edit rng))
    expect commands.map(command => run_command(command)) == plain
  })
}

fn with_mixed_endings(lines: [Text], edit rng: random.Rng) -> Text {
  var file = ""
  for line in lines {
    file.add(line)

    // An LF straight after a lone CR would join it, and make one ending of two.
    file.add(["\r", "\r\n", "\n"][rng.below(if file.ends_with("\r") { 2 } else { 3 })])
  }

  file
}

test "how a file's lines end never changes an answer" (seed: u64) with scenarios {
  expect_same_answers(seed, with_mixed_endings)
}

fn with_byte_order_marks(lines: [Text], edit rng: random.Rng) -> Text {
  marked = lines.map(line => "\u{feff}".repeat(rng.below(4)) + line)
  with_mixed_endings(marked, edit rng)
}

test "byte-order marks at the start of any lines never change an answer" (seed: u64)
    with scenarios {
  expect_same_answers(seed, with_byte_order_marks)
}

fn not_a_comment(place: Str, word: Str) -> CommandResult {
  advice = "To write a comment, put a space after the #"
  refused(1, "{place}: {word} doesn't begin a comment, and can't be a name. {advice}")
}

test "a block named #2 is a mistake, and doesn't vanish" with scenarios {
  with_files("function f\n  a -> b #2\n  b\n  #2\n", "trace t\nf:a b\n", () => {
    expect run_command("summary graph runs") == not_a_comment("graph:2", "#2")
  })
}

test "a trace's name keeps #12, and other comments stay" with scenarios {
  graph = """
    #1 price
    function price # see #4
      entry -> sale total #two arms
      sale -> total
      total
    """

  runs = """
    #1 of 2 runs
    trace issue #12 # flaky since #9
      price:entry total #plain
      #2 of 2
    trace #13b again #slow
      price:entry sale total
    """

  with_files(graph, runs, () => {
    expect run_command("encode graph runs") == printed([
      "trace issue #12",
      "  price 1  entry total",
      "trace #13b again",
      "  price 0  entry sale total",
    ])
  })
}

// Adds a word that starts with # and a digit to any line, after its first word.
test "a word like #2 is never dropped, unless it's in a comment" (seed: u64) with scenarios {
  var rng = random.new(seed)
  files: List<(Text, Text)> = [("graph", shop_graph), ("runs", shop_runs), ("rules", shop_rules)]
  command = "encode graph runs --never rules"
  with_files(shop_graph, shop_runs, shop_rules, () => {
    plain = run_command(command)
    for (name, file) in files {
      lines = file.lines().map(line => line.words().map(word => "{word}"))
      at = rng.below(lines.size)
      if lines[at].is_empty() { continue }
      place = 1 + rng.below(lines[at].size)
      word = "#{rng.below(10)}{["", "0", "th", "#"][rng.below(4)]}"

      // Each of these still begins a comment, as does a line's first word.
      comment = ["#", "#x", "##1", "#-1", "#\u{663}"][rng.below(5)]
      for added in [word, "{comment} {word}"] {
        var changed = copy lines
        changed[at].insert(if added == word { place } else { lines[at].size }, added)
        texts = changed.map(words => words.join([" ", "\t"][rng.below(2)]))
        write_file(name, texts.join("\n") + "\n {word} {word}")

        expected = if added != word or lines[at][..place].has("#") {
          copy plain
        } else if lines[at][0] == "trace" {
          CommandResult { stdout: plain.stdout.replace(lines[at].join(" "), changed[at].join(" ")) }
        } else {
          not_a_comment("{name}:{at + 1}", word)
        }

        expect run_command(command) == expected
      }

      write_file(name, file)
    }
  })
}
