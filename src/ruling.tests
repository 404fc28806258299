// A slow and obvious account of `--never`. Like the other models, it calls none of the program's
// code, and it takes a rule's items as the words that they're written in.
import random
import ./expansion { Expansion, expand_all, paths_of_calls }
import ./model { ModelPath }
import ./world { Frame, Run, World }

pub data ModelRule { function: Int, items: List<Text> }

// Most rules' items are from one path, so that they rule something out.
pub fn random_rules(world: World, edit rng: random.Rng, count: Int) -> List<ModelRule> {
  List.filled_by(count, _ => {
    function = rng.below(world.models.size)
    model = world.models[function]
    paths = model.paths()
    blocks = if rng.below(5) == 0 {
      List.filled_by(model.successors.size, block => Int(block))
    } else {
      paths[rng.below(paths.size)].blocks
    }

    items = List.filled_by(1 + rng.below(2) + rng.below(3), _ => {
      block = blocks[rng.below(blocks.size)]
      if rng.below(10) == 0 { return "(again)" }
      next = rng.choice(model.successors[block]) else return "b{block}"
      if rng.below(2) == 0 { "b{block}" } else { "b{block}->b{next}" }
    })

    ModelRule { function, items }
  })
}

pub fn rule_file(rules: [ModelRule]) -> Text {
  rules.map(rule => "f{rule.function} {rule.items.join(" ")}\n").join("")
}

// What a path meets in the copy that's inside these callers.
fn items_met(expansion: Expansion, path: ModelPath, callers: [Frame]) -> List<Text> {
  var met = List<Text>()
  for at, block in path.blocks {
    stack = expansion.stacks[block]
    if stack[..stack.size - 1] != callers { continue }
    here = stack[callers.size].block
    met.push("b{here}")
    if at == 0 and path.is_again { met.push("(again)") }
    next = expansion.stacks[path.blocks.get(at + 1) else path.back_to else continue]
    if next.size == stack.size { met.push("b{here}->b{next[callers.size].block}") }
  }

  met
}

// The line of the first rule that rules a path out.
pub fn first_line_met(rules: [ModelRule], expansion: Expansion, path: ModelPath) -> Int? {
  at = try rules.find_where(rule => path.blocks.any(block => {
    stack = expansion.stacks[block]
    if stack[stack.size - 1].function != rule.function { return false }
    met = items_met(expansion, path, stack[..stack.size - 1])
    rule.items.all(item => met.has(item))
  }))

  at + 1
}

// The first run that disproves a rule, at this depth or with no calls expanded, and the line of the
// first rule that it disproves.
pub fn first_disproof(world: World, rules: [ModelRule], runs: [Run], depth: Int) -> (Int, Int)? {
  var found = List<(Int, Int)>()
  for level in [0, depth] {
    expansions = expand_all(world, level)
    for at, run in runs {
      for call in paths_of_calls(expansions, run) {
        var paths = copy call.paths
        if call.unfinished is some(path) { paths.push(path) }
        for path in paths {
          if first_line_met(rules, expansions[call.function], path) is some(line) {
            found.push((at, line))
          }
        }
      }
    }
  }

  found.min()
}
