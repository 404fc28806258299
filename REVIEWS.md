# Reviews

## 2027-01-08, at cacf8e6
I found two bugs. Both are minutes of work where a second would do. I found no wrong count, number,
order or suggestion, and no panic.

I tried:
- about 15,000 random programs against a model of my own, with loops that have several entries,
  recursion, calls that never return, `...`, rules and `--inline`. It checked `list`, `untested`,
  `encode`, `summary`, a report's counts and suggestions, and disproofs, but not branch factors
- a summary's ties, and its rounding at 1 of 201, 1 of 200, 1 of 8, 198 of 199 and 199 of 200
- functions named like keywords or with `:` and `->` in them, a file given twice, through a link or
  a pipe, or cut off at every byte, files of the wrong kind, wrong numbers and a full disk
- 15 and 16 open rules, expansions near the limit, a trace a million calls deep, and 3,000 functions

### Bugs
**1. `--never` with `--inline` takes minutes if a function that has a rule calls one that never
returns,** such as an assertion that calls a halt loop.

    printf 'function halt\nspin -> spin\n' > h.graph
    printf 'function check\na -> ok bad\nbad calls halt\nok\n' >> h.graph
    seq 10000 | sed 's/.*/function f&\na calls check -> b c\nb -> c\nc/' >> h.graph
    seq 10000 | sed 's/.*/trace t&\nf&:a check:a ok c/' > h.traces
    echo 'check bad' > h.never
    pathnum summary h.graph h.traces --never h.never --inline 255 -n 0

- Right: an answer in about a second. There's one rule, and no function expands to ten blocks. It
  takes 0.1 s without `--never` or without `--inline`, and 0.2 s with both if `halt` returns.
- Seen: **211 s**, and 207 s for `report -f f1`, which asks about just one function. 3,000 functions
  take 19 s. Even `--inline 1` takes 17 s for 10,000, and I stopped it after 200 s for 30,000.

**2. Suggestions take minutes if the traces go through a large switch from its last arm to its
first,** though every untested path is one decision from a tested one.

    { echo 'function f'; echo 's ->' $(seq -f c%g 40000); seq -f 'c%g -> j' 40000
      printf 'j -> x y\nx\ny\n'; } > s.graph
    seq 40000 -1 1 | sed 's/.*/trace t&\nf:s c& j x/' > s.traces
    pathnum report s.graph s.traces

- Right: an answer in a second or two. README.md says that "suggestions are quick if enough untested
  paths are one decision from tested ones", so this isn't the slow case that it warns of. The same
  traces take 0.4 s in rising order, and 1.6 s shuffled.
- Seen: **285 s**, and 69 s with 20,000 arms.

### For the owner to decide
README.md or NOTES.md allows each of these, but they could hurt a user.
- **A second `--never` drops the first without a word.** In example/, a file with `checkout member`
  is disproved, with exit 1. Add a second `--never` whose file has `checkout entry collect`, and
  `summary` exits with 0, counting by that file alone. Should it read both, or refuse?
- **A block named like `#2` vanishes, and coverage can then read 100%.** A function with the lines
  `a -> b #2`, `b` and `#2`, and the trace `f:a b`, gives `100%  f  1 of 1`, since `#2` is a
  comment. Likewise `trace issue #12` is shown as `trace issue`.
- **The known slow case of suggestions needs no large function.** One of 99 blocks took 186 s, and
  0.14 s with `-n 0`. It branches into two runs of 14 ifs, which join before an optional run of 20
  more. Its 32,768 traces take every path that skips those 20.
- **A function that always exits stays among a summary's worst,** however many tests call it. A
  trace that ends in `die:x ...` leaves `0%  die  0 of 1`.
- **`--inline`'s limit can take more than README.md's 500 MB.** 30 functions that each call the next
  once, then 14 that each call the next twice, and then one if, all with names of 100 characters,
  took 1.1 GB for `summary --inline 255`.
