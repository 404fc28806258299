// The rules that say which paths can't happen, and the file that lists them.
//
//     checkout member ship->courier
//     checkout (again) add
import big { Nat }
import ./cut_graph { CutGraph, Origin }
import ./lines { Mistake }
import ./numbering { Step, is_edge }
import ./program { Program }

// The numbers are positions in the blocks of the rule's function.
pub type Item = block(Size) | edge(from: Size, to: Size) | again

// No path meets all of these items in one copy of the function.
pub data Rule { line: Int, function: Size, items: List<Item> } where items.size > 0

// An item that a path meets, in one copy of a function.
pub data Mark { instance: Size, function: Size, item: Item }

// What a path meets by taking this step, in the order that it meets them. The graph has to have
// kept its origins.
pub fn marks_of(cut: CutGraph, step: Step) -> List<Mark> {
  claim every mark: Mark { result.has(mark) == step_meets(cut, step, mark) }

  target = cut.numbering.edge(step).target
  Origin { instance, function, block } = cut.origins[target]
  var marks = List<Mark>()
  if step.node != cut.numbering.start() {
    // An edge into a copy or out of one isn't an edge of either function.
    from = cut.origins[step.node]
    if from.instance == instance {
      marks.push(Mark { instance, function, item: :edge(from.block, block) })
    }
  } else if step.arm > 0 {
    marks.push(Mark { instance, function, item: :again })
  }

  if cut.places[target] is :block(_) {
    marks.push(Mark { instance, function, item: :block(block) })
  }

  marks
}

// `all` is in the file's order. `filed` has each rule's position there, under its function and just
// one of its items, so that a path is only compared with the rules that it may meet.
pub type Rules { pub readonly all: List<Rule>, filed: Map<(Size, Item), List<Size>> }
  claim is_filing(@filed, @all)

pub fn Rules.new(take all: List<Rule>) -> Rules {
  claim result.all == old all

  var uses = Map<(Size, Item), Int>(), filed = Map<(Size, Item), List<Size>>()
  for rule in all {
    for item in rule.items { uses.increment((rule.function, item)) }
  }

  for position, rule in all {
    invariant is_filing(filed, all[..position])

    rarest = rule.items.min_by(item => uses[(rule.function, item)]) else panic("a rule has an item")
    filed.get_or_insert((rule.function, rarest), []).push(position)
  }

  Rules { all, filed }
}

// The positions of the rules that are filed under this mark's item.
pub fn Rules.filed_under(self, mark: Mark) -> [Size] {
  @filed.get((mark.function, mark.item)) else []
}

// Returns the position of the first rule whose items a path all meets. The path needn't be
// finished.
pub fn Rules.first_met(self, cut: CutGraph, path: [Step]) -> Size? {
  claim if result is some(first) { first < @all.size and rules_out(@all[first], cut, path) }
  claim every position, rule in @all {
    if rules_out(rule, cut, path) { result is some(first) and first <= position }
  }

  if @all.is_empty() { return none }
  var marks = Set<Mark>()
  for done, step in path {
    invariant every mark: Mark { marks.has(mark) == path_meets(cut, path[..done], mark) }

    marks.extend(marks_of(cut, step))
  }

  @first_among(marks)
}

// The path that has this number, which was found to remain. Finding that isn't proved, so this
// checks it before the path is shown as untested.
pub fn Rules.remaining_path(self, cut: CutGraph, number: Nat) -> List<Step> {
  claim cut.numbering.decode(number) is some(decoded) and decoded == result
  claim every rule in @all { not rules_out(rule, cut, result) }

  path = cut.numbering.decode(number) else panic("the number is a path's")
  if @first_met(cut, path) is not none { panic("no rule rules out a path that remains") }
  path
}

fn Rules.first_among(self, marks: Set<Mark>) -> Size? {
  claim if result is some(first) {
    first < @all.size and any instance: Size { has_items(marks, @all[first], instance) }
  }

  claim every position, rule in @all {
    every instance: Size {
      if has_items(marks, rule, instance) { result is some(first) and first <= position }
    }
  }

  var first: Size? = none
  for mark in marks {
    invariant every other in marks {
      if not _rest.has(other) {
        every position in @filed_under(other) {
          if has_items(marks, @all[position], other.instance) {
            first is some(found) and found <= position
          }
        }
      }
    }

    spec before = first
    positions = @filed_under(mark)
    for done, position in positions {
      invariant if before is some(earlier) { first is some(found) and found <= earlier }
      invariant every other in positions[..done] {
        if has_items(marks, @all[other], mark.instance) { first is some(found) and found <= other }
      }

      if @all[position].items.all(item => marks.has(Mark { ..mark, item })) {
        first = min(position, first else position)
      }
    }
  }

  first
}

// Reads a rules file, or fails with a Mistake.
pub fn parse(program: Program, file: [u8]) -> Rules {
  var all = List<Rule>(), line = 0
  for bytes in lines.split(file) {
    line += 1
    words = lines.words(bytes, line)
    name = words.first() else continue
    function = Size(program.functions.position(name)
      else fail Mistake { line, message: "there's no function {name}" })

    if words.size == 1 {
      fail Mistake { line, message: "expected `FUNCTION ITEM...`" }
    }

    items = words[1..].map(word => read_item(program, function, word, line))
    all.push(Rule { line, function, items: Set.of(items).into_list() })
  }

  Rules(all)
}

// No block is named `(again)` or has an arrow in its name, so a word can be read in only one way.
fn read_item(program: Program, function: Size, word: Str, line: Int) -> Item {
  if word == "(again)" { return :again }
  blocks = program.function(function).blocks
  name = program.name(function)
  (from_name, some(to_name)) = word.cut_text("->")
    else return :block(blocks.position(word)
      else fail Mistake { line, message: "{name} has no block {word}" })

  if blocks.position(from_name) is some(from)
      and blocks.position(to_name) is some(to)
      and blocks.value_at(from).successors.has(to) {
    return :edge(from, to)
  }

  fail Mistake { line, message: "{name} has no edge {word}" }
}

// ## What the claims mean

// The path meets every item of the rule in one copy of its function.
pub spec fn rules_out(rule: Rule, cut: CutGraph, path: [Step]) -> Bool {
  any instance: Size {
    every item in rule.items {
      path_meets(cut, path, Mark { instance, function: rule.function, item })
    }
  }
}

pub spec fn path_meets(cut: CutGraph, path: [Step], mark: Mark) -> Bool {
  any step in path { step_meets(cut, step, mark) }
}

pub spec fn step_meets(cut: CutGraph, step: Step, mark: Mark) -> Bool {
  if not is_edge(cut.numbering.nodes, step) { return false }
  target = cut.numbering.nodes[step.node].edges[step.arm].target
  to = cut.origins.get(target) else return false
  is_first = step.node == cut.numbering.nodes.size - 1
  to.instance == mark.instance and to.function == mark.function and match mark.item {
    // A back edge doesn't meet the header that it leads to.
    :block(block) => to.block == block and cut.places.get(target) is some(:block(_))
    :edge(from_block, to_block) => not is_first
      and cut.origins.get(step.node) is some(from)
      and from.instance == mark.instance
      and from.block == from_block
      and to.block == to_block
    :again => is_first and step.arm > 0
  }
}

// Each rule is filed under one of its items, and only under its own function.
spec fn is_filing(filed: Map<(Size, Item), List<Size>>, rules: [Rule]) -> Bool {
  (every position, rule in rules {
    any item in rule.items {
      filed.get((rule.function, item)) is some(there) and there.has(position)
    }
  })
    and every key, there in filed {
      every position in there { position < rules.size and rules[position].function == key.0 }
    }
}

spec fn has_items(marks: Set<Mark>, rule: Rule, instance: Size) -> Bool {
  every item in rule.items { marks.has(Mark { instance, function: rule.function, item }) }
}
