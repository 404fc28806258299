# Notes

## Open questions about the spec
None.

## Rules that must always hold
1. A function's path numbers run from zero with no gaps, and no two paths share one.
2. A number decodes to the path that produced it, and no two of a function's paths print alike.
3. A trace that uses an edge that doesn't exist is rejected, and nothing is reported from it.
4. A path counts as tested only if a trace took all of it.
5. Every path is exactly one of tested, untested and ruled out, and counts once, however many traces
   take it or rules it meets. So a path that a trace took is never ruled out.
6. A path that's tested or ruled out is never suggested or listed as untested. No other path is
   hidden, and no suggestion passes over a closer one.
7. Suggestions are quick whenever enough untested paths are one decision from tested ones.
8. Coverage never reads 100% while a path that remains is untested, or 0% once one is tested. That
   goes for a summary's total too.
9. A summary's counts are always the report's, and it lists no function after one with a larger
   share, however many paths they have.
10. How a file's lines end never changes an answer.
11. A command expands to the full depth that was asked for, or refuses. The depth that a refusal
    names is accepted, and one more is refused, whichever limit it meets.
12. The rules of `--never` never change a path's number.
13. No rules file that's given is ever ignored.

## Other rules

### Files
- LF, CR LF and a lone CR each end one line, and any comment on it. Byte-order marks at the start of
  a line are skipped, so files that have them can be joined.
- A word that starts with `#` begins a comment, so no block or function can start with one. But
  after a line's first word, `#` and a digit from 0 to 9 doesn't. A trace's name keeps such a word,
  as in `trace issue #12`, and anywhere else it's a mistake.

### Graphs and numbers
- Every block and every callee has to be defined. Leave calls to libraries out of the graph.
- A block's name can't be `function`, `calls`, `trace`, `...`, `(again)` or `(back`, or contain `:`
  or `->`. No name can have a control character.
- Two edges from one block to another count as one, since a trace can't tell them apart.
- Blocks that can't be reached add no paths, and the report names them.
- A back edge is one that leads to a block that a depth-first search is still inside. The search
  takes arms in the file's order, which decides where a loop with several entries is cut. Back edges
  to one header share their `(again)` paths.
- Paths from the entry are numbered first, then those from each loop header in the file's order, and
  earlier arms get lower numbers. So editing a graph, or changing `--inline`, renumbers its paths.

### Traces
- A trace is one call: it starts at a function's first block, and nothing follows its return. Traces
  may share a name.
- A trace that stops early is rejected, like a log that was cut off, unless it ends with `...`. It
  then stopped inside its last block, so neither that block's call nor any around it has returned,
  with or without `--inline`. It has finished a path only if it lists a block after that path's end.
  So a path that always exits stays untested until a trace of that call alone lists it without
  `...`.

### Reports and summaries
- A report rounds its percentages and factors down, and shows a share between 0 and 0.01% as
  `<0.01%`. It ends with a total if it's about several functions.
- Suggestions that are equally close go by number, and each names the first of its nearest tested
  paths in the traces. With nothing tested, they're the paths with the fewest decisions.
- A summary puts the smallest share first, by the exact fraction. Among equal shares, more untested
  paths come first, and then the graph's order decides. Functions with no path remaining come last,
  with `-` for a percentage. `-n` shows only the first few, but the total covers them all.
- A summary rounds to the nearest whole percent, with halves going up. A share that would only round
  to 0% or 100% reads `<1%` or `>99%`.

### `--inline`
- Without it, each function is numbered by itself, and its calls only say how a trace moves between
  functions.
- It goes up to 255, and never expands a recursive call. A callee is also reported by itself, and a
  loop in it cuts its caller's paths.
- `add/price:sale` is the block `sale` in the call from `add`, and `add+1` is the rest of `add`
  after its first call. So a block with `+`, `/` or `"` in its own name is put in quotes, and its
  `"` is doubled.
- Toward the limits, each expanded call adds all of its callee's blocks and edges, even back edges
  and those out of reach, and one block for the rest of the calling block. Entering and leaving a
  call add no edge.
- The limits apply to the function that a command names, or else to all of them, even those that a
  summary's `-n` hides. For `encode`, they apply to those that a trace lists a block of.
- A refusal names the first function that's over a limit, and says blocks if that one is over both.

### `--never`
- A rule names blocks as the graph file does, so `add+1` and quoted names aren't items. An item may
  repeat. A block out of reach, or `(again)` in a function with no loop, just rules nothing out.
- A path meets its blocks and its edges, including a back edge that ends it, but `(back to items)`
  doesn't meet the block `items`. It meets `(again)` if it starts so at one of that function's own
  loop headers. Items that are met on different paths of one call don't combine.
- With `--inline`, a rule also holds in each expanded copy of its function, each by itself. Any part
  of a block counts as that block, and its edges leave from its last part.
- `report` and `summary` say how many paths are ruled out. `list` and `decode` still show such a
  path, with the line of the first rule that it meets. Branch factors, unreached blocks and `encode`
  go by the whole graph.
- A trace disproves a rule if one of its paths meets it, even one that `...` left unfinished. What
  disproves a rule without `--inline` does so with it too. Expanding a call that can never return
  may move where a loop with several entries is cut, so the expanded paths of every function that
  fits `--inline` count as well, asked about or not.
- Only `report`, `summary` and `untested` refuse rules as too tangled, and only for the functions
  that they number. A rule stops being open once it can't be finished, and rules that have the same
  items left count as one. Taking a combination along an edge is one step, or a few if more than ten
  rules are open or the counts are long, and a new combination at a block is about 12 more.

### Mistakes
- Only the first problem is reported, with no answer, and they're looked for in this order:
  1. a second `--never`, though any other option that's given twice takes its last value
  2. the graph, and then the rules file
  3. a wrong `--from`, and then an unknown function
  4. each trace file in turn: one that can't be read, a wrong trace, or one that disproves a rule,
     even if it's for a function that wasn't asked about
  5. a disproof that only an expansion shows
  6. a refusal of `--inline`
  7. tangled rules, or a wrong number given to `decode`
