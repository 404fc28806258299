# Notes

## Open questions about the spec
None.

## Rules that must always hold
1. A function's path numbers run from zero with no gaps, and no two paths share one.
2. A number decodes to the path that produced it, and no two of a function's paths print alike.
3. A trace that uses an edge that doesn't exist is rejected, and nothing is reported from it.
4. A path counts as tested only if a trace took all of it.
5. Every path is exactly one of tested, untested and ruled out, and counts once, however many traces
   take it or rules it meets. So a path that a trace took is never ruled out.
6. A path that's tested or ruled out is never suggested or listed as untested. No other path is
   hidden, and no suggestion passes over a closer one.
7. Suggestions are quick whenever enough untested paths are one decision from tested ones.
8. Coverage never reads 100% while a path that remains is untested, or 0% once one is tested. That
   goes for a summary's total too.
9. A summary's counts are always the report's, and it lists no function after one with a larger
   share, however many paths they have.
10. How a file's lines end never changes an answer.
11. A command expands to the full depth that was asked for, or refuses. The depth that a refusal
    names is accepted, and one more is refused, whichever limit it meets.
12. The rules of `--never` never change a path's number.
13. No rules file that's given is ever ignored.

## Other rules

### Graphs and numbers
- Every block and every callee has to be defined. Leave calls to libraries out of the graph.
- A block's name can't be `function`, `calls`, `trace`, `...`, `(again)` or `(back`, or contain `:`
  or `->`. No name can have a control character.
- Two edges from one block to another count as one, since a trace can't tell them apart.
- Blocks that can't be reached add no paths, and the report names them.
- A back edge is one that leads to a block that a depth-first search is still inside. The search
  takes arms in the file's order, which decides where a loop with several entries is cut. Back edges
  to one header share their `(again)` paths.
- Paths from the entry are numbered first, then those from each loop header in the file's order, and
  earlier arms get lower numbers. So editing a graph, or changing `--inline`, renumbers its paths.

### Traces
- A trace is one call: it starts at a function's first block, and nothing follows its return. Traces
  may share a name.
- A trace that stops early is rejected, like a log that was cut off, unless it ends with `...`. It
  then stopped inside its last block, so neither that block's call nor any around it has returned,
  with or without `--inline`. It has finished a path only if it lists a block after that path's end.
  So a path that always exits stays untested until a trace of that call alone lists it without
  `...`.

### Reports and summaries
- A report rounds a branch's factor down, and shows a share between 0 and 0.01% as `<0.01%`.
- Suggestions that are equally close go by number, and each names the first of its nearest tested
  paths in the traces. With nothing tested, they're the paths with the fewest decisions.

### `--inline`
- Without it, each function is numbered by itself, and its calls only say how a trace moves between
  functions.
- It goes up to 255, and never expands a recursive call. A callee is also reported by itself, and a
  loop in it cuts its caller's paths. In a quoted block name, `"` is doubled.
- For the limits, a trace that `encode` reads enters each function that it lists a block of, even if
  it finishes no path. A summary is about every function, so one that `-n` hides can cause a
  refusal, of `--inline` or of tangled rules.

### `--never`
- A rule names blocks as the graph file does, so `add+1` and quoted names aren't items. An item may
  repeat. A block out of reach, or `(again)` in a function with no loop, just rules nothing out.
- Expanding a call that can never return may move where a loop with several entries is cut. A trace
  then also disproves a rule on the expanded paths of any function that fits `--inline`, asked about
  or not.
- Only `report`, `summary` and `untested` refuse rules as too tangled, and only for the functions
  that they're asked about.

### Mistakes
- Only the first problem is reported, and they're looked for in this order:
  1. the graph, and then the rules file
  2. a wrong `--from`, and then an unknown function
  3. each trace file in turn: one that can't be read, a wrong trace, or one that disproves a rule,
     even if it's for a function that wasn't asked about
  4. a disproof that only an expansion shows
  5. a refusal of `--inline`
  6. tangled rules, or a wrong number given to `decode`
- If an option other than `--never` is given twice, its last value is used.
