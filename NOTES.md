# Notes

## Open questions about the spec
None.

## Rules that must always hold
1. A function's path numbers run from zero with no gaps, and no two paths share one.
2. A number decodes to the path that produced it, and no two of a function's paths print alike.
3. A trace that uses an edge that doesn't exist is rejected, and nothing is reported from it.
4. A path counts as tested only if a trace took all of it, and it counts once.
5. A suggested path is never one that the traces already cover, and no closer one that remains is
   passed over.
6. Coverage never reads 100% while a path that remains is untested, or 0% once one is tested. That
   goes for a summary's total too.
7. How a file's lines end never changes an answer.
8. A command expands to the full depth that was asked for, or refuses. It never quietly expands
   less.
9. The depth that a refusal names is accepted, and one more is refused, whichever limit it meets.
10. The rules of `--never` never change a path's number.
11. Every path is exactly one of tested, untested and ruled out, and counts once, however many rules
    it meets. So a path that a trace took is never ruled out.
12. A ruled-out path is never suggested or listed as untested, and no path that remains is hidden.
13. A summary's counts are always the report's.
14. A summary lists no function after one with a larger share, however many paths they have.
15. No rules file that's given is ever ignored.
16. Suggestions are quick whenever enough untested paths are one decision from tested ones.

## Other rules
- Without `--inline`, calls don't multiply a caller's paths. Each function is numbered by itself,
  and its calls only say how a trace moves between functions.
- A back edge is one that leads to a block that a depth-first search is still inside. The search
  takes arms in the file's order, which decides where a loop with several entries is cut.
- Paths from the entry are numbered first, then those from each loop header in the file's order, and
  earlier arms get lower numbers. So editing a graph, or changing `--inline`, renumbers its paths.
- Back edges to one header share their `(again)` paths.
- Two edges from one block to another count as one, since a trace can't tell them apart.
- Blocks that can't be reached add no paths, and the report names them.
- Every block and every callee has to be defined. Leave calls to libraries out of the graph.
- A block's name can't be `function`, `calls`, `trace`, `...`, `(again)` or `(back`, or contain `:`
  or `->`. No name can have a control character.
- A trace is one call: it starts at a function's first block, and nothing follows its return. Traces
  may share a name.
- One wrong trace stops the whole command, even if it's for a function that wasn't asked about.
- A trace that stops early without `...` is rejected, since it looks like a log that was cut off.
- A trace that ends with `...` stopped inside its last block. It has finished a path only if it
  lists a block after that path's end: the loop's header, or a block that ran after the return. So
  neither the last block's call nor any call around it has returned, with or without `--inline`.
- So a trace that stops in a function's last block hasn't finished that path. A path that always
  exits, such as `x die`, stays untested until a trace of that call alone lists it without `...`.
- A share that's above 0 but below 0.01% is shown as `<0.01%`.
- A branch's factor is the function's paths, divided by those that would remain if the branch always
  took its arm with the most paths, and rounded down. A loop's `(again)` paths count as remaining.
- A path's distance from a tested one is the number of decisions that it makes and that one doesn't.
- Suggestions that are equally close go by number, and each names the first of its nearest tested
  paths in the traces. With nothing tested, they're the paths with the fewest decisions.
- `--inline` goes up to 255, and never expands a recursive call. A callee is still reported by
  itself too, and a loop in it cuts its caller's paths. In a quoted block name, `"` is doubled.
- A call that isn't expanded, because it's recursive or too deep, adds nothing toward the limits.
- For `encode`, a trace enters each function that it lists a block of, even if it finishes no path.
- An unknown function, a wrong `--from` or a file that can't be read is reported in place of a
  refusal of `--inline`. The numbers given to `decode` are only looked at once the function fits.
- A rule names blocks as the graph file does, so `add+1` and quoted names aren't items. An item may
  repeat. A block out of reach, or `(again)` in a function with no loop, just rules nothing out.
- The rules file is read straight after the graph, so its mistakes are reported before an unknown
  function or a wrong number.
- Traces are checked in order, so whichever comes first of a wrong trace and one that disproves a
  rule is reported. Either is reported in place of a refusal, of `--inline` or of tangled rules.
- Expanding a call that can never return may move where a loop with several entries is cut. A trace
  then also disproves a rule on the expanded paths of any function that fits `--inline`, asked about
  or not. That's only looked for once the traces are read, so a later wrong trace comes first.
- Only `report`, `summary` and `untested` count paths, and only those of the functions that they're
  asked about. So `list`, `decode` and `encode` never refuse rules as too tangled.
- A summary is about every function, so one that `-n` hides can still cause a refusal. With `-n 0`,
  it's just the total.
- If an option other than `--never` is given twice, its last value is used.
