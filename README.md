# pathnum

Every branch in a function can be tested while most combinations of branches are still untried.
pathnum shows which paths through your functions the tests have never taken. You give it a graph of
each function's blocks, and traces of the blocks that the tests ran. It cuts the loops, gives each
path a Ball-Larus number, and reports exact coverage and the untested paths to try next.

## Running it
Build it at the top of the checkout, and ask for a report on the example:

    $ stet build -o tmp/pathnum
    $ tmp/pathnum report example/shop.graph example/shop.traces -f checkout -n 2
    checkout: 3 of 12 paths tested (25.00%)
      Branches that multiply paths most:
        x2.00  ship (3 arms)
        x1.50  entry (2 arms)
      Untested paths closest to tested ones:
        2  entry member items ship courier done
          like 6 (trace guest buys nothing), but take entry -> member
        4  entry guest items add (back to items)
          like 0 (trace member buys a sale item), but take entry -> guest

- A path ends by returning, or at a loop's back edge, as in `(back to items)`. The next path then
  starts at that loop's header, as in `(again) items`.
- A branch's factor is the function's paths, divided by those that would be left if the branch
  always took its arm with the most paths. A loop's `(again)` paths always count as left.
- A path's distance from a tested one is the number of decisions that it makes and that one doesn't.
  Where to start counts as a decision. A suggestion may be a path that no input can cause, until you
  rule it out.

| Command | What it does |
|-|-|
| `report GRAPH [TRACES]` | It prints the above for every function, or the one that `-f` names. |
| `summary GRAPH [TRACES]` | It prints a line for each function, worst tested first, and the total. |
| `untested GRAPH FUNCTION TRACES` | It lists the paths that no trace took. |
| `list GRAPH FUNCTION` | It lists all the paths. Both lists start at `--from`, and stop after 100 or `-n`. |
| `decode GRAPH FUNCTION NUMBERS` | It prints the paths that have these numbers. |
| `encode GRAPH TRACES` | It prints the paths that each trace took, with their numbers. |

You can give several trace files, or `-` for standard input. With `--inline DEPTH`, any command's
paths run through calls that many levels deep. With `--never FILE`, paths that can't happen are
ruled out. The exit code is 1 for a mistake in a file, 2 for a wrong argument, an unreadable file or
a limit, and 3 if output was lost.

### The files
Each file is made of words separated by spaces, and `# ` begins a comment. example/ has one of each
kind, and NOTES.md has the finer rules.

A **graph** has a line for each block, with its name, the functions that it calls in order, and the
blocks that it may go to next. A function starts at its first block, and returns from any block that
has no `->`.

    function main
      entry -> add done
      add calls price -> entry
      done

    function price
      start -> sale total
      sale -> total
      total

A **trace** lists the blocks that one call from a test ran, on any number of lines. After the first
block, the function's name can be left out. Don't repeat a block when its call returns. If the test
crashed or exited first, end the trace with `...`.

    trace one item
      main:entry add price:start total main:entry done

A **rule** for `--never` names a function, and then blocks, edges or `(again)` in any order. A path
that meets all of them is ruled out, so it's left out of the coverage and never suggested. If a
trace takes such a path, the command says so and exits with 1.

    checkout member ship->courier

## What's proved, and what's only tested
The proofs are about runs that give an answer. Nothing is proved about crashes, time or memory.

| This is proved | This part is only tested |
|-|-|
| Path numbers run from zero with no gaps, and each decodes to the path that produced it. | Writing a path out as names is only tested. |
| Cutting loops loses no block that the entry reaches, and cuts only edges that close a loop. | Which edge is cut in a loop with several entries is only tested. |
| A trace's next block is accepted exactly if the graph allows it there. | Looking up names, and following calls, returns and `...`, are only tested. |
| A path counts as tested exactly if a recorded call finished it, and it counts once. | Turning the traces into recorded calls is only tested. |
| A suggestion is always a path, and never a tested one. | That the suggestions are the closest, with none missing or repeated, is only tested. |
| A path is found to be ruled out exactly if it meets all of a rule's items. That's checked on every path that's suggested or listed as untested. | Counting and finding the paths that remain, tracing expanded blocks to their functions, and checking traces against rules are only tested. |
| Without `--never`, a report counts all of a function's paths. Given the same tested paths and rules, a summary's counts are the report's. Each total is the sum of its functions' counts. | That both commands start from the same tested paths and rules is only tested. |
| A percentage is never 0 once a path is tested, or 100 while fewer are tested than remain. A summary lists no function after one with a larger share. | Writing out the figures is only tested. |
| `--inline` is refused exactly if a function is over a limit, and the depth that's named fits, while one more doesn't. Otherwise an expansion has all its blocks. | The limits' values, and the names and edges of expanded blocks, are only tested. |

Everything else is only tested. That includes reading the files and the options, picking the
functions that you asked about, the branches' factors and the messages. The tests compare every
command with slow, plain models on random graphs, and the scripts in test/ time the built program on
large inputs. To check it all, run `stet prove --thorough` and `stet test --thorough --scripts`.

## Limits and costs
A command that would pass a limit prints no answer, and exits with 2.
- `--inline` may add up to 100,000 blocks and 200,000 edges to each function that a command numbers.
  A refusal names the greatest depth that fits. The length of expanded names has no limit.
- `--never` is costly when many rules are partly met at once, since each can double the combinations
  that have to be counted. A function may take 65,535 combinations at one block, 300 million steps
  and 250 MB of working memory. Its tables take up to 600 MB more if blocks have very many edges.
  Up to 15 open rules are within the first limit. Without `--inline`, any ten rules on 500 blocks
  are within all three, as are 20,000 ifs that are each tied to the next.
- Without `--inline`, nothing limits memory. A report on 100,000 ifs in a row took 3.1 GB.

The figures here were measured, and aren't bounds. These are the usual costs:

| The job | Its cost |
|-|-|
| A summary of 3,000 functions | 0.15 seconds |
| A summary of a million functions of one block | 2 to 4 seconds |
| A report on 20,000 ifs in a row, with 100 traces | 3 seconds |
| A report on 60 ifs, with 100,000 traces | 2 seconds |
| A report on a nearly covered switch of 30,000 arms | under a second |
| Ten rules on 500 blocks, or 1,000 ifs that are each tied to the next | usually under a second |
| Ten rules on 500 blocks that all lead to each other | 6 seconds and 600 MB |
| A refusal of tangled rules | up to 3 seconds |
| A refusal of `--inline`, even among 100,000 functions | usually under a second |
| The same, if 5,000 functions nearly reach the limit and have calls in a cycle | 2 seconds |

Suggestions are quick if enough untested paths are one decision from tested ones, though many open
rules add to that. When too few are, suggestions can be slow even on a small function, and no limit
covers them. Rules that tie repeated tests of a flag lead to that case. `-n 0` skips suggestions,
and a summary costs no more than such a report.

| Too few paths are one decision away | The time |
|-|-|
| 470 blocks with ten open rules, and 4,096 tested paths | 6 seconds |
| A half-covered switch whose 20,000 arms each have an if | 20 seconds |
| 140 ifs on 14 flags that rules tie together, with 5,000 traces | about 50 seconds |
| 99 blocks with 32,768 tested paths | about 100 seconds |

Near the limits of `--inline`, memory goes by how long the path numbers and the names get:

| The expansion | `summary` | `report` |
|-|-|-|
| 3 calls of an interpreter whose 256 handlers all lead to each other | 25 MB | 25 MB |
| 50,000 ifs in a row | 540 MB | 850 MB |
| 100,000 blocks that each lead to the next two | 950 MB | 1.8 to 3.4 GB, and 15 seconds |
| 67,000 that each lead to the next three, after 33,000 more | 1.1 GB | 2.7 GB |
| Calls 44 levels deep, with names of 100 characters | 2.2 GB | 2.2 GB with `-n 0`, and over 24 GB without |

The other commands take about what `summary` does, plus the paths that they print. In the last row,
one path prints as 700 MB. Commands that expand several functions do so one at a time, and keep the
traces in memory, at about 150 bytes for each call and 20 for each block.
