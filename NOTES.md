# Notes

## Open questions about the spec
- **Do calls multiply a caller's paths?** Ball-Larus numbering is for one function, so by default
  each function is numbered by itself, and calls say how a trace moves between functions. An option
  expands calls in place, for those who want the paths through a caller and its callees together.
- **What makes a path close to a tested one?** We count the decisions that it makes and the tested
  path doesn't, since each is something that a copy of that test would have to arrange.
- **How much does a branch multiply paths?** We divide the function's paths by those that would
  remain if the branch always took the arm with the most paths.
- **What about a test that crashed?** A trace that stops early is rejected unless it says so, since
  it looks just like a log that was cut off.

## Rules that must always hold
1. A function's path numbers run from zero with no gaps, and no two paths share one.
2. A number decodes to the path that produced it.
3. A trace that uses an edge that doesn't exist is rejected, and nothing is reported from it.
4. A path counts as tested only if a trace took all of it, and it counts once.
5. A suggested path is never one that the traces already cover, and no closer one is passed over.
6. Coverage never reads 100% while a path is untested, or 0% once one is tested.
