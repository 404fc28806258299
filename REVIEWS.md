# Reviews

## 2027-01-08, at cacf8e6
I found two bugs. Both are minutes of work where a second would do. I found no wrong count, number,
order or suggestion, and no panic.

I tried:
- about 15,000 random programs against a model of my own, with loops that have several entries,
  recursion, calls that never return, `...`, rules and `--inline`. It checked `list`, `untested`,
  `encode`, `summary`, a report's counts and suggestions, and disproofs, but not branch factors
- a summary's ties, and its rounding at 1 of 201, 1 of 200, 1 of 8, 198 of 199 and 199 of 200
- functions named like keywords or with `:` and `->` in them, a file given twice, through a link or
  a pipe, or cut off at every byte, files of the wrong kind, wrong numbers and a full disk
- 15 and 16 open rules, expansions near the limit, a trace a million calls deep, and 3,000 functions

### Bugs
**1. `--never` with `--inline` takes minutes if a function that has a rule calls one that never
returns,** such as an assertion that calls a halt loop.

    printf 'function halt\nspin -> spin\n' > h.graph
    printf 'function check\na -> ok bad\nbad calls halt\nok\n' >> h.graph
    seq 10000 | sed 's/.*/function f&\na calls check -> b c\nb -> c\nc/' >> h.graph
    seq 10000 | sed 's/.*/trace t&\nf&:a check:a ok c/' > h.traces
    echo 'check bad' > h.never
    pathnum summary h.graph h.traces --never h.never --inline 255 -n 0

- Right: an answer in about a second. There's one rule, and no function expands to ten blocks. It
  takes 0.1 s without `--never` or without `--inline`, and 0.2 s with both if `halt` returns.
- Seen: **211 s**, and 207 s for `report -f f1`, which asks about just one function. 3,000 functions
  take 19 s. Even `--inline 1` takes 17 s for 10,000, and I stopped it after 200 s for 30,000.

**2. Suggestions take minutes if the traces go through a large switch from its last arm to its
first,** though every untested path is one decision from a tested one.

    { echo 'function f'; echo 's ->' $(seq -f c%g 40000); seq -f 'c%g -> j' 40000
      printf 'j -> x y\nx\ny\n'; } > s.graph
    seq 40000 -1 1 | sed 's/.*/trace t&\nf:s c& j x/' > s.traces
    pathnum report s.graph s.traces

- Right: an answer in a second or two. README.md says that "suggestions are quick if enough untested
  paths are one decision from tested ones", so this isn't the slow case that it warns of. The same
  traces take 0.4 s in rising order, and 1.6 s shuffled.
- Seen: **285 s**, and 69 s with 20,000 arms.

### For the owner to decide
README.md or NOTES.md allows each of these, but they could hurt a user.
- **A second `--never` drops the first without a word.** In example/, a file with `checkout member`
  is disproved, with exit 1. Add a second `--never` whose file has `checkout entry collect`, and
  `summary` exits with 0, counting by that file alone. Should it read both, or refuse?
- **A block named like `#2` vanishes, and coverage can then read 100%.** A function with the lines
  `a -> b #2`, `b` and `#2`, and the trace `f:a b`, gives `100%  f  1 of 1`, since `#2` is a
  comment. Likewise `trace issue #12` is shown as `trace issue`.
- **The known slow case of suggestions needs no large function.** One of 99 blocks took 186 s, and
  0.14 s with `-n 0`. It branches into two runs of 14 ifs, which join before an optional run of 20
  more. Its 32,768 traces take every path that skips those 20.
- **A function that always exits stays among a summary's worst,** however many tests call it. A
  trace that ends in `die:x ...` leaves `0%  die  0 of 1`.
- **`--inline`'s limit can take more than README.md's 500 MB.** 30 functions that each call the next
  once, then 14 that each call the next twice, and then one if, all with names of 100 characters,
  took 1.1 GB for `summary --inline 255`.

## 2027-01-08, at dacb800
The code is the same as in the review above, so I looked where that one didn't. I found two more
bugs, both minutes of work where a second would do. I found no wrong answer and no panic.

I tried, against a model of my own:
- branch factors, their order and unreached blocks, on about 30,000 random programs, with and
  without `--inline`
- counts and `untested --from` on 5,800 functions of up to 400 blocks, with up to 250 rules and
  counts of up to 137 bits
- the function and the depth in a refusal of `--inline`, on 5,500 programs with recursion, of which
  1,500 were refused
- up to 300 suggestions and their `like` lines, among up to 520 tested paths, on 1,800 functions

And by hand:
- a pipe that stalls for two minutes, in or out, 4.5 GB of input, `-` twice, and closed input
- numbers at and past their limits, a function's name that starts with `-`, emoji and Persian in a
  trace's name, UTF-16, a file padded with zeros, and pathnum's own output as traces or rules
- ten rules on 500 blocks that all lead to each other, 999,000 rules, a chain of a million calls
  with a rule at its end, 3 million turns of a loop, and 30,000 traces through 3,000 functions

### Bugs
README.md says that "suggestions are quick if enough untested paths are one decision from tested
ones". There are enough in both of these, so neither is the slow case that it warns of. Nor do they
need traces in falling order, as bug 2 above does.

**1. Suggestions take minutes for a single trace through many loops in a row,** which `--inline`
makes from a graph of 14 lines.

    { printf 'function fill\nh -> b z\nb -> h\nz\n'
      echo 'function row'; echo a calls $(yes fill | head -100)
      echo 'function main'; echo a calls $(yes row | head -150) '->' $(seq -f r%g 6)
      seq -f r%g 6; } > l.graph
    { echo 'trace t'; echo main:a
      for i in $(seq 150); do echo row:a; yes 'h b h b h z' | head -100; done; echo r1; } > l.traces
    pathnum report l.graph l.traces --inline 2

- Right: an answer in about a second. `main` is well within `--inline`'s limit, and its arms `r2` to
  `r6` are each one decision from the trace. It takes 0.1 s with `-n 0` or `-n 1`.
- Seen: **195 s**, and 86 s with 100 calls of `row`.

**2. One rule makes suggestions take minutes on a large switch that's nearly all tested.**

    { echo 'function f'; echo 's ->' $(seq -f c%g 20000); seq -f 'c%g -> j' 20000
      printf 'j -> oom ok\noom\nok\n'; } > s.graph
    seq 19990 | sed 's/.*/trace t&\nf:s c& j ok/' > s.traces
    echo 'f oom' > s.never
    pathnum report s.graph s.traces --never s.never

- Right: an answer in under a second. The ten paths that are left are each one decision from a
  tested one. It takes 0.2 s without `--never`, and 0.3 s with it if the graph says `j -> ok oom`.
- Seen: **182 s**, and 8 s with 5,000 arms.
- It can happen without rules too. The same traces took 134 s when the last ten arms return at once,
  and the others go on by `j -> err ok` and `err -> e1 e2`.

### For the owner to decide
README.md allows each of these, but they could hurt a user.
- **`--inline`'s limit counts blocks and not edges, so it doesn't keep memory in bounds.** Take an
  interpreter whose 256 handlers each lead to all 256 and to a return. With 80 calls of it in a row,
  `summary --inline 1` took **4.2 GB**, at a fifth of the limit. 40 calls took 1.2 GB, so the 387
  that fit would need over 50 GB, which I didn't try. Should the limit count edges too?
- **Rules for flags that are tested more than once lead straight to the slow case of suggestions,**
  since changing any one decision is then ruled out. Take 140 ifs in a row that test 14 flags in
  turn, with two rules tying each if to the next on its flag. A report with 5,000 random traces took
  131 s, and 1 s with `-n 0`.
- **Without `--inline`, nothing limits memory,** which grows with the square of the ifs in a row. A
  report on 50,000 took 1 GB, and one on 100,000 took 3.7 GB and 23 s.
