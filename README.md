# pathnum

Every branch in a function can be tested while most combinations of branches are still untried.
pathnum counts and numbers the paths through each function, and shows which ones the tests have
never taken. It cuts loops at their back edges, and gives each remaining path a Ball-Larus number of
any size.

Build it with `stet build -o tmp/pathnum`, and put that on your PATH. Then, in example/:

    $ pathnum report shop.graph shop.traces -f checkout -n 2
    checkout: 3 of 12 paths tested (25.00%)
      Branches that multiply paths most:
        x2.00  ship (3 arms)
        x1.50  entry (2 arms)
      Untested paths closest to tested ones:
        2  entry member items ship courier done
          like 6 (trace guest buys nothing), but take entry -> member
        4  entry guest items add (back to items)
          like 0 (trace member buys a sale item), but take entry -> guest

| Command | What it prints |
|-|-|
| `pathnum report shop.graph shop.traces` | The above for every function, and the total. Traces are optional |
| `pathnum summary shop.graph shop.traces` | One line for each function, worst tested first, and the total. Traces are optional |
| `pathnum untested shop.graph checkout shop.traces` | The paths that no trace took, in order |
| `pathnum list shop.graph checkout --from 8 -n 4` | All paths, in order. Both lists stop after 100 unless `-n` says otherwise |
| `pathnum decode shop.graph checkout 6 9` | The paths that have these numbers |
| `pathnum encode shop.graph shop.traces` | The paths that each trace took, with their numbers |
| `pathnum report shop.graph shop.traces --inline 1` | The report, with paths running through calls one level deep. Every command takes `--inline` |
| `pathnum report shop.graph shop.traces --never shop.never` | The report, without the paths that can't happen. Every command takes `--never` |

Give as many trace files as you like, or `-` for standard input. The exit code is 1 for a mistake in
a graph, a trace or a rule, 2 for a wrong argument, a file that can't be read or a limit below, and
3 if output was lost.

`--inline` may add up to 100,000 blocks and 200,000 edges to a function. Each call that's expanded,
at any level, adds all of its callee's blocks and edges, reachable or not, and one block for the
rest of the calling block. Back edges count, two edges from one block to another count as one, and
entering and leaving a call add none. The limits apply to the functions that a command numbers: the
one that it names, all of them for `summary` and for `report` without `-f`, and those that the
traces enter for `encode`. If one is too large, and the files have no mistake, the command exits
with 2 and only says:

    pathnum: --inline 255 would add more than 100000 blocks to main; the most that fits is --inline 14

That names the first function that's over either limit, and says `200000 edges` if that one is only
over the limit on edges. The depth that it names fits both limits.

## Where to start
`summary` gives each function's tested paths out of those that remain, as `report` counts them:

    $ pathnum summary shop.graph shop.traces --never shop.never
     33%  checkout  3 of 9, 3 ruled out
     50%  price  1 of 2
     36%  in all  4 of 11, 3 ruled out

- The smallest share comes first, by the exact fraction. Among equal shares, more untested paths
  come first, and then the graph's order decides. Functions with no path remaining come last, with
  `-` for a percentage.
- A share is rounded to the nearest whole percent, with halves going up. But `100%` always means
  that every path is tested, and `0%` that none is. A share that would only round to one of those
  reads `>99%` or `<1%`.
- `-n 20` shows only the first 20 functions. The total still covers them all.

## The files
All are words separated by spaces. LF, CR LF and a lone CR each end one line, and any comment on it,
in any mix. Byte-order marks at the start of a line are skipped, so files that have them can be
joined.

A word that starts with `#` begins a comment, so no block or function can start with `#`. But after
a line's first word, one that starts with `#` and a digit from 0 to 9 doesn't begin a comment. A
trace's name keeps it, as in `trace issue #12`, and anywhere else it's a mistake. To write a comment
that starts with a number, put a space after the `#`.

A **graph** has a line for each block: its name, the functions that it calls in order, and the
blocks that it may go to next. A function starts at its first block, and returns from any block that
has no `->`.

    function main
      entry -> add done
      add calls price -> entry
      done

    function price
      start -> sale total
      sale -> total
      total

A **trace** lists the blocks that one call from a test ran, as `FUNCTION:BLOCK`, on any number of
lines. After the first block, `FUNCTION:` can be left out. Don't repeat a block when its call
returns. If the test crashed or exited before the function returned, end the trace with `...`.
The paths that it was still on in its last block then don't count as tested.

    trace one item
      main:entry add price:start total main:entry done

## Ruling out paths
The file that `--never` names has a **rule** on each line: a function, and then one or more items in
any order. An item is one of that function's blocks, an edge `FROM->TO` without spaces, or
`(again)`. A path is ruled out if it meets every item of some rule.

    checkout member ship->courier
    checkout entry collect

Keep all the rules in one file. If `--never` is given twice, a command reads nothing, exits with 2
and only says `pathnum: --never can only be given once`.

- A path meets its blocks and its edges, including a back edge that ends it, but `(back to items)`
  doesn't meet the block `items`. It meets `(again)` if it starts so at one of that function's own
  loop headers. Items that are met on different paths of one call don't combine.
- With `--inline`, a rule also holds in each expanded copy of its function, each by itself. Any part
  of a block, such as `add+1`, counts as that block, and its edges leave from its last part.
- `report` counts and suggests only the paths that remain, as in
  `checkout: 3 of 9 paths tested (33.33%), 3 ruled out`, and `untested` lists only those. `list` and
  `decode` add `# ruled out by line 2` to the others, for the first such rule. Numbers, branch
  factors, unreached blocks and `encode` go by the whole graph.
- A trace that meets all of a rule's items on one path disproves it, even if `...` left that path
  unfinished, and whichever function was asked about. What disproves a rule without `--inline` does
  so with it too. The command exits with 1, and only says
  `pathnum: shop.never:2: this happens in trace courier is down`.

Counts are exact. To get them, `report`, `summary` and `untested` keep track of each **combination**
of partly met rules that a path can have at each block. A rule is dropped once it can't be finished,
and rules that have the same items left count as one. So what's costly is many rules that are open
at once, each of which can double the combinations. There are three limits for each function:
- 65,535 combinations at one block. Up to 15 open rules are within that, and 16 may not be.
- 300 million steps. Taking a combination along an edge is one step, or a few if more than ten rules
  are open or the counts are long, and a new combination at a block is about 12 more.
- 250 MB of working memory, by pathnum's own estimate. Its tables take up to 600 MB more, but only
  if blocks have very many edges.

Without `--inline`, any ten rules on 500 blocks are within the limits, as are 20,000 ifs in a row
that are each tied to the next. Over a limit, if the files have no mistake, the command exits with 2
and only says:

    pathnum: the rules are too tangled to count the paths of checkout

## Reading the output
- A path ends by returning, or at a back edge: `(back to items)`. The next one then starts at that
  loop's header: `(again) items`.
- A branch's factor is the function's paths, divided by those that would be left if the branch
  always took its arm with the most paths. A loop's `(again)` paths count as remaining, even if that
  arm never goes round the loop. So in example/, `items` is x1.33, though deleting its edge to `add`
  would halve the paths.
- A path is closer to a tested one the fewer decisions it makes that the tested one doesn't. Where
  to start counts as a decision. The graph doesn't say which paths are feasible, so a suggestion may
  be one that no input can cause, until you rule it out.
- With `--inline`, `add/price:sale` is the block `sale` in the call from `add`, and `add+1` is the
  rest of `add` after its first call. So a block of yours with `+`, `/` or `"` in its name is put in
  quotes, as in `"main+4"`.

## What's proved, and what's tested
The following are proved, for runs that give an answer. They share one gap, which is only tested:
that a command uses the `--inline` depth that you gave, picks just the functions that you asked
about, in the graph's order, and prints each answer under its own function's name.
- **Cutting loops.** The graph that's numbered has each block that the entry reaches, with its name
  and its arms, and no other block. An edge is cut only if it closes a loop, the entry still reaches
  every one of those blocks, and paths start at the entry and at just the blocks that cut edges lead
  to. Without `--inline`, the graph that's cut is the function as it was read. Reading the file,
  the names and edges of expanded calls, and which edge is cut in a loop with several entries are
  only tested.
- **The limits on `--inline`.** No command expands a function that's over either limit, and an
  expansion has exactly as many blocks as the full depth gives. A depth is refused exactly if one of
  the picked functions is too large. pathnum then finds the first that is, which limit to name, and
  a depth at which they all fit both, though they don't at one more. That the limits are 100,000 and
  200,000, that an expansion has just the edges that were counted, writing the message, and
  reporting a mistake in its place are only tested.
- **Numbering.** Every path has a number below the count, every number below the count has a path,
  and a number decodes to the path that produced it. Writing a path out as its blocks' names is only
  tested.
- **Checking a trace.** Its next block is accepted exactly if it's the entry of the call that's due,
  or else one of the current block's successors, and the edge that's chosen is that one. Looking up
  names, keeping track of calls and returns, and what `...` leaves unfinished are only tested.
- **Splitting a call into paths.** A call that follows the graph's edges finishes one whole path for
  each back edge that it takes, and one more exactly if it returns. End to end, those paths are the
  edges that it took, in order, apart from those of a path that it was still on. Working out each
  call's edges from a trace, and whether it returned, is only tested.
- **Coverage.** A path counts as tested exactly if a recorded call finished it. It counts once, and
  keeps the name of the first trace that took it. That each call in the traces gets recorded, under
  its own function, is only tested.
- **Suggestions.** Each is a path, and never one that a recorded call finished. That enough are
  found, that none is repeated, that no closer one is passed over, and the line that says which test
  to start from are only tested.
- **Matching a path to the rules.** A path is found to be ruled out exactly if it meets every item
  of some rule in one copy of its function, and the rule that's found is the first such. `list`,
  `decode` and the check of the traces use that. It's also checked on every path that's suggested or
  listed as untested, so the program would stop rather than show a ruled-out one. Reading the rules,
  which block and copy each expanded block comes from, and which paths of the traces are checked are
  only tested. So is finding the paths that remain: their count, and that none is hidden.
- **A report's counts.** Without `--never`, the 12 in `3 of 12 paths tested` is the number of paths
  in the function's graph once its loops are cut, and none is ruled out. Writing the counts out,
  putting the functions' parts together and adding up the report's total are only tested.
- **A function's percentage in a report** is rounded down, isn't 0 once a path is tested, and isn't
  100 while fewer are tested than the count. Without `--never`, that means while any path is
  untested. Writing it out is only tested.
- **A summary's counts** for a function are the report's, given the same tested paths and rules.
  That both commands start from the same tested paths and rules is only tested.
- **A summary's order and rounding** are those under "Where to start". Sorting loses and repeats no
  function, and puts none after one with a larger share, however many paths they have. The total is
  the sum of the functions' counts. Writing the lines from those, and `-n`, are only tested.

The rest is only tested. These are compared with slow, plain models on random graphs:
- the paths and their order, coverage, the untested paths and the suggestions, with and without
  `--inline`, for traces that return and traces that stop early
- which traces are accepted, and the line where the others are rejected, when a trace with calls is
  cut off or has a word added, dropped or changed
- the branches' factors, without `--inline`
- each command's refusal of an `--inline` that's too deep
- with `--never`, and with and without `--inline`: the paths' numbers and marks, the counts, the
  untested paths, the suggestions, and the first trace and rule of a disproof
- whole summaries, with and without `--inline`, rules and `-n`

Line endings and byte-order marks are tested by comparing the answers for random files with those
for plain ones, and memory by running each command on many functions in the room that a few take.
Words like `#2` are tested at random places in each kind of file, and a second `--never` at random
places in each command. Scripts time each command on many tiny functions, and suggestions on many
kinds of large switch. Reading graph and rules files, the limits on tangled rules, the wording of
messages, and the list of blocks that no path reaches are tested by examples. Nothing is proved
about crashes, time or memory.

A summary takes about as much time and memory as a report with `-n 0`, or less: 0.15 seconds for
3,000 functions, and 2 to 4 for a million that have one block each.

A report on 20,000 ifs in a row with 100 traces takes about 3 seconds, and one on 60 ifs with
100,000 traces about 2. Suggestions are quick if enough untested paths are one decision from tested
ones, as is usual: under a second for a nearly covered switch with 30,000 arms, with rules or
without, and in any order of traces. Many rules that are open at once add to that. If there aren't
enough such paths, suggestions take time in proportion to the tested paths times the function's
size, or more: about 20 seconds for a half-covered switch whose 20,000 arms each have an if. `-n 0`
skips them.

Ten rules on 500 blocks usually take under a second, and about 6 seconds and 600 MB if every block
leads to every other. 1,000 ifs that are each tied to the next take under a second, and refusals of
tangled rules have taken up to 3. The slow case of suggestions grows with the combinations, and the
limits don't cover it: it took 6 seconds for 4,096 tested paths, with ten rules open on 470 blocks.

Near `--inline`'s limits, memory goes by how long the path numbers and the blocks' names get. These
were measured, and aren't bounds:

| The expansion | `summary` | `report` |
|-|-|-|
| 3 calls of an interpreter whose 256 handlers all lead to each other | 25 MB | 25 MB |
| 50,000 ifs in a row | 540 MB | 850 MB |
| 100,000 blocks that each lead to the next two | 950 MB | 1.8 to 3.4 GB, and 15 seconds |
| 67,000 that each lead to the next three, after 33,000 more | 1.1 GB | 2.7 GB |
| Calls 44 levels deep, with names of 100 characters | 2.2 GB | 2.2 GB with `-n 0`, and over 24 GB without |

The other commands take about what `summary` does, plus the paths that they print. An expanded
block's name has all the calls around it, and the limits don't count that. So in the last row one
path prints as 700 MB, and longer names or deeper calls take more still.

A whole report, `summary` and `encode` expand one function at a time, and keep the traces in memory
to do so, at about 150 bytes for each call and 20 for each block. A refusal usually takes under a
second, even for 100,000 functions. But those that fit only because calls in a cycle aren't expanded
have to be counted one by one, and 5,000 of them near the limit take about 2 seconds.
