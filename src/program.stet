// The functions under study, as graphs of blocks, and the file that describes them.
//
//     function main
//       entry calls parse -> work done
//       work -> entry
//       done
import ./lines { Mistake }

// A block makes its calls in order, and then goes to one of its successors. If it has none, it
// returns. `calls` are positions in the program's functions, and `successors` in the function's
// blocks. An edge's position in `successors` is called its arm.
pub data Block { calls: List<Size>, successors: List<Size> }

// Each Map is keyed by name, and keeps the file's order.
pub data Function { blocks: Map<Text, Block> }
pub data Program { functions: Map<Text, Function> }

// A function starts at its first block.
pub const entry: Size = 0

pub fn Program.function(self, function: Size) -> read Function { @functions.value_at(function) }
pub fn Program.name(self, function: Size) -> Str { @functions.key_at(function) }

pub fn Function.block(self, block: Size) -> read Block { @blocks.value_at(block) }
pub fn Function.name(self, block: Size) -> Str { @blocks.key_at(block) }

// A function or a block as it's written, before the names in it are looked up.
data FunctionDraft { line: Int, blocks: Map<Text, BlockDraft> }
data BlockDraft { line: Int, calls: List<Str>, successors: List<Str> }

// Reads a graph file, or fails with a Mistake.
pub fn parse(file: [u8]) -> Program {
  drafts = read_drafts(file)
  if drafts.is_empty() {
    fail Mistake { line: 1, message: "there's no `function NAME` line" }
  }

  var functions = Map<Text, Function>()
  for name, draft in drafts { functions[name] = resolve(name, draft, drafts) }
  Program { functions }
}

fn read_drafts(file: [u8]) -> Map<Text, FunctionDraft> {
  var drafts = Map<Text, FunctionDraft>(), line = 0
  for bytes in lines.split(file) {
    line += 1
    words = lines.words(bytes, line)
    match words[..] {
      [] => {}
      ["function", name] => {
        if drafts.has(name) {
          fail Mistake { line, message: "function {name} is defined twice" }
        }

        drafts[name] = FunctionDraft { line, blocks: Map() }
      }
      ["function", ..] => fail Mistake { line, message: "expected `function NAME`" }
      [name, ..] => {
        if drafts.is_empty() { fail Mistake { line, message: "expected `function NAME`" } }
        edit blocks = drafts.value_at(drafts.size - 1).blocks
        if not is_block_name(name) {
          fail Mistake { line, message: "a block can't be named {name}" }
        }

        if blocks.has(name) {
          fail Mistake { line, message: "block {name} is defined twice" }
        }

        blocks[name] = read_block(words[1..], line)
      }
    }
  }

  drafts
}

// The others would be mistaken for a part of a graph's, a trace's or a printed path's syntax.
fn is_block_name(name: Str) -> Bool {
  name is not ("calls" | "trace" | "..." | "(again)" | "(back")
    and not name.contains(":")
    and not name.contains("->")
}

// Reads the words after a block's name.
fn read_block(words: [Str], line: Int) -> BlockDraft {
  arrow = words.find("->") else words.size
  calls = match words[..arrow] {
    [] => words[..0]
    ["calls", _, ..] => words[1..arrow]
    else => fail Mistake { line, message: "expected `BLOCK [calls FUNCTION...] [-> BLOCK...]`" }
  }

  if arrow == words.size - 1 { fail Mistake { line, message: "expected a block after ->" } }
  successors = if arrow < words.size { words[arrow + 1..] } else { words[..0] }
  BlockDraft { line, calls, successors }
}

fn resolve(name: Str, draft: FunctionDraft, drafts: Map<Text, FunctionDraft>) -> Function {
  if draft.blocks.is_empty() {
    fail Mistake { line: draft.line, message: "function {name} has no blocks" }
  }

  var blocks = Map<Text, Block>()
  for block_name, block in draft.blocks {
    line = block.line
    calls = block.calls.map(callee => {
      Size(drafts.position(callee)
        else fail Mistake { line, message: "there's no function {callee}" })
    })

    successors = block.successors.map(next => {
      Size(draft.blocks.position(next)
        else fail Mistake { line, message: "{name} has no block {next}" })
    })

    // A trace couldn't tell two edges to the same block apart, so they count as one.
    blocks[block_name] = Block { calls, successors: Set.of(successors).into_list() }
  }

  Function { blocks }
}
