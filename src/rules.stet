// The rules that say which paths can't happen, and the file that lists them.
//
//     checkout member ship->courier
//     checkout (again) add
import ./lines { Mistake }
import ./program { Program }

// The numbers are positions in the blocks of the rule's function.
pub type Item = block(Size) | edge(from: Size, to: Size) | again

// No path meets all of these items in one copy of the function.
pub data Rule { line: Int, function: Size, items: List<Item> } where items.size > 0

// `all` is in the file's order.
pub type Rules { pub readonly all: List<Rule> }

pub fn Rules.new(take all: List<Rule>) -> Rules { Rules { all } }

// Reads a rules file, or fails with a Mistake.
pub fn parse(program: Program, file: [u8]) -> Rules {
  var all = List<Rule>(), line = 0
  for bytes in lines.split(file) {
    line += 1
    words = lines.words(bytes, line)
    name = words.first() else continue
    function = Size(program.functions.position(name)
      else fail Mistake { line, message: "there's no function {name}" })

    if words.size == 1 {
      fail Mistake { line, message: "expected `FUNCTION ITEM...`" }
    }

    items = words[1..].map(word => read_item(program, function, word, line))
    all.push(Rule { line, function, items: Set.of(items).into_list() })
  }

  Rules(all)
}

// No block is named `(again)` or has an arrow in its name, so a word can be read in only one way.
fn read_item(program: Program, function: Size, word: Str, line: Int) -> Item {
  if word == "(again)" { return :again }
  blocks = program.function(function).blocks
  name = program.name(function)
  (from_name, some(to_name)) = word.cut_text("->")
    else return :block(blocks.position(word)
      else fail Mistake { line, message: "{name} has no block {word}" })

  if blocks.position(from_name) is some(from)
      and blocks.position(to_name) is some(to)
      and blocks.value_at(from).successors.has(to) {
    return :edge(from, to)
  }

  fail Mistake { line, message: "{name} has no edge {word}" }
}
