test "blocks and functions can be named before they're defined" {
  program = parse("""
    # A comment.
    function main
      entry calls io::read main -> if.then done
      if.then -> entry  # A loop.
      done calls io::read

    function io::read
      only
    """)

  expect program.functions.keys() == ["main", "io::read"]
  expect program.function(0).blocks.keys() == ["entry", "if.then", "done"]
  expect program.function(0).blocks.values() == [
    Block { calls: [1, 0], successors: [1, 2] },
    Block { calls: [], successors: [0] },
    Block { calls: [1], successors: [] },
  ]
}

test "two edges to the same block are one" {
  expect parse("function f\na -> b a b\nb").function(0).block(0).successors == [1, 0]
}

test "a file from Windows reads the same" {
  expect parse("\u{feff}function f\r\na -> b\r\nb\r\n") == parse("function f\na -> b\nb")
}

fn mistake_in(file: Str) -> Text {
  _ = parse(file) catch mistake { return "{mistake.line}: {mistake.message}" }
  "none"
}

test mistake_in {
  ""                                  => "1: there's no `function NAME` line"
  "a -> b"                            => "1: expected `function NAME`"
  "function f g"                      => "1: expected `function NAME`"
  "\nfunction f\nfunction g\na"       => "2: function f has no blocks"
  "function f\na\nfunction f\na"      => "3: function f is defined twice"
  "function f\na\na"                  => "3: block a is defined twice"
  "function f\na -> b"                => "2: f has no block b"
  "function f\na -> b\nfunction g\nb" => "2: f has no block b"
  "function f\na calls g"             => "2: there's no function g"
  "function f\na ->"                  => "2: expected a block after ->"
  "function f\na calls -> a"          => "2: expected `BLOCK [calls FUNCTION...] [-> BLOCK...]`"
  "function f\na b"                   => "2: expected `BLOCK [calls FUNCTION...] [-> BLOCK...]`"
  "function f\na->b"                  => "2: a block can't be named a->b"
  "function f\nf:a"                   => "2: a block can't be named f:a"
  "function f\ntrace"                 => "2: a block can't be named trace"
  "function f\n(again)"               => "2: a block can't be named (again)"
}
