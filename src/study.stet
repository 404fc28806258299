// What every command is about: a program, how deep its calls are expanded, and its rules.
import ./inlining { Inlined }
import ./program { Program }
import ./rules { Rules }

pub type Study { pub readonly inlined: Inlined, pub readonly rules: Rules }
  // Rules need each block's origin, which nothing else should pay for.
  claim @inlined.keeps_origins == not @rules.all.is_empty()

pub fn Study.new(take program: Program, depth: u8, take rules: Rules) -> Study {
  claim identical(result.inlined.program, old program) and result.inlined.depth == depth
  claim identical(result.rules, old rules)

  Study { inlined: Inlined { program, depth, keeps_origins: not rules.all.is_empty() }, rules }
}
