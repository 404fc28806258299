# Notes

## Open questions about the spec
- **Do calls multiply a caller's paths?** Ball-Larus numbering is for one function, so by default
  each function is numbered by itself, and calls say how a trace moves between functions. An option
  expands calls in place, for those who want the paths through a caller and its callees together.
- **What makes a path close to a tested one?** We count the decisions that it makes and the tested
  path doesn't, since each is something that a copy of that test would have to arrange.
- **How much does a branch multiply paths?** We divide the function's paths by those that would
  remain if the branch always took the arm with the most paths. A loop's `(again)` paths count as
  remaining even if that arm never goes round the loop. So in example/, `items` is x1.33, though
  deleting its edge to `add` would halve the paths.
- **Should `--inline` refuse an expansion that's too large?** The spec gives no limit, so there's
  none, and a run can use all of the machine's memory. For 200 functions of 60 blocks, `--inline 4`
  took 23 GB, or 72 MB with `-f`. A report could expand one function at a time, but it would then
  have to keep every trace in memory.
- **What about a test that crashed?** A trace that stops early is rejected unless it says so, since
  it looks just like a log that was cut off.
- **Did a test that stopped in a function's last block finish that path?** We say no, since the
  trace doesn't show how much of the block ran. The cost is that a path which always exits, such as
  `x die`, stays untested until a trace of that call alone lists it without `...`.

## Rules that must always hold
1. A function's path numbers run from zero with no gaps, and no two paths share one.
2. A number decodes to the path that produced it, and no two of a function's paths print alike.
3. A trace that uses an edge that doesn't exist is rejected, and nothing is reported from it.
4. A path counts as tested only if a trace took all of it, and it counts once.
5. A suggested path is never one that the traces already cover, and no closer one is passed over.
6. Coverage never reads 100% while a path is untested, or 0% once one is tested.

## Other rules
- A back edge is one that leads to a block that a depth-first search is still inside. The search
  takes arms in the file's order, which decides where a loop with several entries is cut.
- Paths from the entry are numbered first, then those from each loop header in the file's order, and
  earlier arms get lower numbers. So editing a graph, or changing `--inline`, renumbers its paths.
- Back edges to one header share their `(again)` paths.
- Two edges from one block to another count as one, since a trace can't tell them apart.
- Blocks that can't be reached add no paths, and the report names them.
- Every block and every callee has to be defined. Leave calls to libraries out of the graph.
- A block's name can't be `function`, `calls`, `trace`, `...`, `(again)` or `(back`, or contain `:`
  or `->`. No name can have a control character.
- A line ends with LF or CR LF. A lone CR is a space, so it doesn't end a comment.
- A trace is one call: it starts at a function's first block, and nothing follows its return. Traces
  may share a name.
- One wrong trace stops the whole command, even if it's for a function that wasn't asked about.
- A trace that ends with `...` stopped inside its last block. It has finished a path only if it
  lists a block after that path's end: the loop's header, or a block that ran after the return. So
  neither the last block's call nor any call around it has returned, with or without `--inline`.
- A share that's above 0 but below 0.01% is shown as `<0.01%`. A branch's factor is rounded down.
- Suggestions that are equally close go by number, and each names the first of its nearest tested
  paths in the traces. With nothing tested, they're the paths with the fewest decisions.
- `--inline` goes up to 255, and never expands a recursive call. A callee is still reported by itself
  too, and a loop in it cuts its caller's paths. In a quoted block name, `"` is doubled.
