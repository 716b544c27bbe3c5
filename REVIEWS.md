# Reviews

## 2027-01-07, after `--empty` was added
One small bug, a hang. No depth or sample disagreed with the rules in README.md and NOTES.md.

Below, `t` is the built program, run in example/ with `--grid grid.csv --step 25 --to 125`.

### Bug: `--boundaries` that names the input's pipe hangs
- **Input:** `cat traces.csv | t --boundaries /dev/stdin`, as a slip for /dev/stdout.
- **Right answer:** a refusal with exit code 2, before anything is printed. README.md says that the
  table is never saved "over an input or a redirected stream", and
  `t --boundaries /dev/stdin < traces.csv` is refused in that way.
- **What it did:** printed the three traces, and then hung with no message until it was killed 30 s
  later. With 300,000 traces, it hung after printing 611.

### For the owner to decide
Each of these was seen, and exits with 0 and no warning. None breaks a written rule.
1. **A grid or wells file that's cut off passes as good.** Without its last two bytes, grid.csv ends
   with a speed of 300 for 3000, and `middle` and `east` come out differently. With only its first
   four lines, the whole survey gets the west node's layers, and no trace counts as outside the
   grid. NOTES.md says that these files need no final line break.
2. **SEG-Y with no positions at the bytes that are read** puts every trace at (0, 0). Try
   `t --in segy --xy-bytes 73,77 traces.sgy`, where those bytes are 0. Only a grid that doesn't
   cover (0, 0) gives a warning.
3. **Traces that are added to a named file during a run are left out.** With 300,000 traces in the
   file and 20,000 appended a second into the run, 300,000 came out. This matters for a file that's
   still being written, and no page mentions it.
4. **The program's own output can be converted again,** as `t --empty -999.25 traces.csv | t` shows.
   Meters are taken for ms, and the number is blended in as an echo, giving -39.97 and -839.37. The
   same goes for SEG-Y. Without `--empty`, an empty depth stops the second run.
5. **An echo above the first filled depth, or below the last, can be lost.** `a,0,0,0,4,0,0,9,0`
   gives `a,0,0,0,25,0,,,,,`, though its echo is at 6 m. The warning of a coarse step needs two
   filled depths.
6. **With text output, `--step` is rounded to 1 mm.** One foot, `--step 0.3048`, becomes 0.305. The
   output's header says so, but anyone who assumes feet is 2 m out at 3,000 m.
7. **A recorded value that equals `--empty`'s number is moved,** such as -999.25 to -999.24994. A
   loader that matches loosely shows it as "no data". This is the open question in NOTES.md.
8. **Gaps that README.md or NOTES.md already give as impossible to see:** input that's cut between
   two traces, or is empty text, passes as whole. And in
   `t --in segy --out segy --boundaries >(cat) traces.sgy | …`, the table ends up in the SEG-Y.

### What was tried
- 1,000 random surveys against a separate model in exact fractions: up to 9 layers, with crossings,
  layers that thin out, overlapping wells and all five sample formats. Text and SEG-Y agreed, with
  and without `--empty`, and so did `--boundaries`.
- About 30 spellings and edge values of `--empty`, each beside the same text as a sample.
- Byte-order marks, CR and CR LF, quotes, odd ids, and repeated, extra and missing cells.
- SEG-Y cut at every byte of its traces, damaged in 4,000 ways, and joined to itself.
- A full disk, closed streams, and an input that's shortened, replaced or appended to during a run.
  `--boundaries` through links and pipes, in two runs at once, and after a kill.
- Large inputs, of which none took over 6 s: a grid of 2.6 million rows, 10,000 wells with 100,000
  traces, 200 crossing layers, 10,000,000 samples and depths, and 32,767 further headers.
