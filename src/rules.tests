const graph = "function f\na -> b- >c\nb- -> a >c\n>c calls g\nfunction g\nx"

// Each rule's line, function and items, or else the mistake.
fn outcome(file: Str) -> Text {
  parsed = program.parse(graph) catch _ { panic("the graph is valid") }
  found = parse(parsed, file) catch mistake { return "{mistake.line}: {mistake.message}" }
  found.all.map(rule => "{rule.line} {parsed.name(rule.function)} {rule.items}").join(", ")
}

test "a rule's items are blocks, edges and (again), and each counts once" {
  expect parse(program.parse(graph), "f >c (again) b-->a a->>c >c").all
    == [Rule { line: 1, function: 0, items: [:block(2), :again, :edge(1, 0), :edge(0, 2)] }]
}

test "words, comments and line endings work as in a graph" {
  found = parse(program.parse(graph), "# why\r\u{feff}  g\tx # f\r\n\ng (again)")
  expect found.all == [
    Rule { line: 2, function: 1, items: [:block(0)] },
    Rule { line: 4, function: 1, items: [:again] },
  ]
}

test outcome {
  ""            => ""
  "f"           => "1: expected `FUNCTION ITEM...`"
  "g x\nf # a"  => "2: expected `FUNCTION ITEM...`"
  "h a"         => "1: there's no function h"
  "f a x"       => "1: f has no block x"
  "f >c+1"      => "1: f has no block >c+1"
  "f f:a"       => "1: f has no block f:a"
  "f a->a"      => "1: f has no edge a->a"
  "f >c->x"     => "1: f has no edge >c->x"
  "f a -> b-"   => "1: f has no edge ->"
  "f a->b-->a"  => "1: f has no edge a->b-->a"
  "f a\u{1b}[J" => "1: a name has a control character in it"
}
