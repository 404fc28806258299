// The rules that say which paths can't happen, and the file that lists them.
//
//     checkout member ship->courier
//     checkout (again) add
import ./cut_graph { CutGraph, Origin }
import ./lines { Mistake }
import ./numbering { Step }
import ./program { Program }

// The numbers are positions in the blocks of the rule's function.
pub type Item = block(Size) | edge(from: Size, to: Size) | again

// No path meets all of these items in one copy of the function.
pub data Rule { line: Int, function: Size, items: List<Item> } where items.size > 0

// An item that a path meets, in one copy of a function.
pub data Mark { instance: Size, function: Size, item: Item }

// Passes on what a path meets by taking this step, in the order that it meets them. The graph has
// to have kept its origins.
pub fn each_mark(cut: CutGraph, step: Step, on_mark: fn(Mark)) {
  target = cut.numbering.edge(step).target
  Origin { instance, function, block } = cut.origins[target]
  if step.node != cut.numbering.start() {
    // An edge into a copy or out of one isn't an edge of either function.
    from = cut.origins[step.node]
    if from.instance == instance {
      on_mark(Mark { instance, function, item: :edge(from.block, block) })
    }
  } else if step.arm > 0 {
    on_mark(Mark { instance, function, item: :again })
  }

  if cut.places[target] is :block(_) { on_mark(Mark { instance, function, item: :block(block) }) }
}

// `all` is in the file's order. `filed` has each rule's position there, under its function and just
// one of its items, so that a path is only compared with the rules that it may meet.
pub type Rules { pub readonly all: List<Rule>, filed: Map<(Size, Item), List<Size>> }

pub fn Rules.new(take all: List<Rule>) -> Rules {
  var uses = Map<(Size, Item), Int>(), filed = Map<(Size, Item), List<Size>>()
  for rule in all {
    for item in rule.items { uses.increment((rule.function, item)) }
  }

  for position, rule in all {
    rarest = rule.items.min_by(item => uses[(rule.function, item)]) else panic("a rule has an item")
    filed.get_or_insert((rule.function, rarest), []).push(position)
  }

  Rules { all, filed }
}

// The positions of the rules that are filed under this mark's item.
pub fn Rules.filed_under(self, mark: Mark) -> [Size] {
  @filed.get((mark.function, mark.item)) else []
}

// Returns the position of the first rule whose items a path all meets. The path needn't be
// finished.
pub fn Rules.first_met(self, cut: CutGraph, path: [Step]) -> Size? {
  if @all.is_empty() { return none }
  var marks = Set<Mark>(), first: Size? = none
  for step in path {
    each_mark(cut, step, mark => { marks.add(mark) })
  }

  for mark in marks {
    for position in @filed_under(mark) {
      if @all[position].items.all(item => marks.has(Mark { ..mark, item })) {
        first = min(position, first else position)
      }
    }
  }

  first
}

// Reads a rules file, or fails with a Mistake.
pub fn parse(program: Program, file: [u8]) -> Rules {
  var all = List<Rule>(), line = 0
  for bytes in lines.split(file) {
    line += 1
    words = lines.words(bytes, line)
    name = words.first() else continue
    function = Size(program.functions.position(name)
      else fail Mistake { line, message: "there's no function {name}" })

    if words.size == 1 {
      fail Mistake { line, message: "expected `FUNCTION ITEM...`" }
    }

    items = words[1..].map(word => read_item(program, function, word, line))
    all.push(Rule { line, function, items: Set.of(items).into_list() })
  }

  Rules(all)
}

// No block is named `(again)` or has an arrow in its name, so a word can be read in only one way.
fn read_item(program: Program, function: Size, word: Str, line: Int) -> Item {
  if word == "(again)" { return :again }
  blocks = program.function(function).blocks
  name = program.name(function)
  (from_name, some(to_name)) = word.cut_text("->")
    else return :block(blocks.position(word)
      else fail Mistake { line, message: "{name} has no block {word}" })

  if blocks.position(from_name) is some(from)
      and blocks.position(to_name) is some(to)
      and blocks.value_at(from).successors.has(to) {
    return :edge(from, to)
  }

  fail Mistake { line, message: "{name} has no edge {word}" }
}
