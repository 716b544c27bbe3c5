# Reviews

Since these were written, the first review's bug and its points 2 and 6 have been fixed, as have the
second's points 1 and 2. The first's point 7 is now a rule in NOTES.md. The owner has chosen to
leave the others as they are.

## 2027-01-07, after `--empty` was added
One small bug, a hang. No depth or sample disagreed with the rules in README.md and NOTES.md.

Below, `t` is the built program, run in example/ with `--grid grid.csv --step 25 --to 125`.

### Bug: `--boundaries` that names the input's pipe hangs
- **Input:** `cat traces.csv | t --boundaries /dev/stdin`, as a slip for /dev/stdout.
- **Right answer:** a refusal with exit code 2, before anything is printed. README.md says that the
  table is never saved "over an input or a redirected stream", and
  `t --boundaries /dev/stdin < traces.csv` is refused in that way.
- **What it did:** printed the three traces, and then hung with no message until it was killed 30 s
  later. With 300,000 traces, it hung after printing 611.

### For the owner to decide
Each of these was seen, and exits with 0 and no warning. None breaks a written rule.
1. **A grid or wells file that's cut off passes as good.** Without its last two bytes, grid.csv ends
   with a speed of 300 for 3000, and `middle` and `east` come out differently. With only its first
   four lines, the whole survey gets the west node's layers, and no trace counts as outside the
   grid. NOTES.md says that these files need no final line break.
2. **SEG-Y with no positions at the bytes that are read** puts every trace at (0, 0). Try
   `t --in segy --xy-bytes 73,77 traces.sgy`, where those bytes are 0. Only a grid that doesn't
   cover (0, 0) gives a warning.
3. **Traces that are added to a named file during a run are left out.** With 300,000 traces in the
   file and 20,000 appended a second into the run, 300,000 came out. This matters for a file that's
   still being written, and no page mentions it.
4. **The program's own output can be converted again,** as `t --empty -999.25 traces.csv | t` shows.
   Meters are taken for ms, and the number is blended in as an echo, giving -39.97 and -839.37. The
   same goes for SEG-Y. Without `--empty`, an empty depth stops the second run.
5. **An echo above the first filled depth, or below the last, can be lost.** `a,0,0,0,4,0,0,9,0`
   gives `a,0,0,0,25,0,,,,,`, though its echo is at 6 m. The warning of a coarse step needs two
   filled depths.
6. **With text output, `--step` is rounded to 1 mm.** One foot, `--step 0.3048`, becomes 0.305. The
   output's header says so, but anyone who assumes feet is 2 m out at 3,000 m.
7. **A recorded value that equals `--empty`'s number is moved,** such as -999.25 to -999.24994. A
   loader that matches loosely shows it as "no data". This is the open question in NOTES.md.
8. **Gaps that README.md or NOTES.md already give as impossible to see:** input that's cut between
   two traces, or is empty text, passes as whole. And in
   `t --in segy --out segy --boundaries >(cat) traces.sgy | …`, the table ends up in the SEG-Y.

### What was tried
- 1,000 random surveys against a separate model in exact fractions: up to 9 layers, with crossings,
  layers that thin out, overlapping wells and all five sample formats. Text and SEG-Y agreed, with
  and without `--empty`, and so did `--boundaries`.
- About 30 spellings and edge values of `--empty`, each beside the same text as a sample.
- Byte-order marks, CR and CR LF, quotes, odd ids, and repeated, extra and missing cells.
- SEG-Y cut at every byte of its traces, damaged in 4,000 ways, and joined to itself.
- A full disk, closed streams, and an input that's shortened, replaced or appended to during a run.
  `--boundaries` through links and pipes, in two runs at once, and after a kill.
- Large inputs, of which none took over 6 s: a grid of 2.6 million rows, 10,000 wells with 100,000
  traces, 200 crossing layers, 10,000,000 samples and depths, and 32,767 further headers.

## 2027-01-07, a second review of the same code
No new bug. This one looked where the first didn't, and `t` is as above.

### For the owner to decide
Each of these was seen, and but for the last, exits with 0 and no warning. The worst come first.
1. **`--boundaries` can replace a survey with its table.** `cat v.csv | t --boundaries v.csv`
   destroys v.csv. README.md says "never over an input", but the program can't see a file behind a
   pipe. Taking the option for a switch does the same: `t --boundaries v.csv < /dev/null` leaves
   only a heading there, and `t --in segy --boundaries [ab].sgy` destroys a.sgy. Should it only
   replace a file that's an earlier table?
2. **A repeated option keeps only its last value.** `t --wells wells.csv --wells more.csv --radius
   400 traces.csv` ignores Anna-1, so `east` isn't tied. The first file needn't even exist.
3. **An echo can all but vanish with no warning of a coarse step.** `a,0,0,0,4,0,9,0,0,0` with
   `--step 5.999 --to 12` gives `0,0.0030015,0` for its 9. A step of 5.9 gives 0.3, and 5 gives 3.
   That meets rule 8, since the warning only starts at twice the step that README.md advises.
4. **Two traces become one** if files are joined, the first has no final line feed, and the ids are
   numbers. `(printf 1,0,0,0,20,0,0,1,0,0; echo 2,500,0,0,20,0,0.5,0.5,0,0) | t` loses trace 2, and
   its header turns into echoes of 400.4 and 100 in trace 1.
5. **A trace with no filled depth, or just one, is silent, and so are most wrong units.** An extra
   id column, as in `12,34,500,100,4,20,0,1,0`, leaves every depth empty. A step in seconds, as in
   `a,0,0,0,0.02,0,0,1,0,0`, fills only depth 0. Tops in seconds, or a top of 9999 that means "no
   data", give likely but wrong traces. With `--radius 0.4`, meant as km, a trace 10 m from a well
   isn't tied.
6. **A well changes the speed of the sea,** unless it gives the seabed. With the seabed at 1,500 m,
   a well whose only top is at 2,100 m for the grid's 2,000 moves the seabed to 1,575 m. A top
   that's mistyped as 3,999 m still fits, and moves it to 2,999 m.
7. **Notes in a wells file can change which rows count.** A lone `"` for "ditto" in an extra column
   of two rows makes one quoted cell, and the second row is lost. A row that's commented out as
   `#A,1000,0,shale,150` is used, as a well named `#A`.
8. **SEG-Y that's a little off is taken at its word.** Revision 1 written as `00 01` is read as 0,
   so a time scalar of -10 isn't refused, and a start of 4 ms is taken for 40. A trace that's marked
   dead (2 in bytes 29–30) is converted like any other, and text output loses the mark.
9. **A signal can cut a SEG-Y trace,** as SIGTERM did while the output pipe was full. The exit code
   shows it, but README.md names only a full disk as able to do so.

### What was tried
- 400 random surveys, each against a changed copy of itself. Wells made from the program's own
  `--boundaries` all fitted, and moved no top by over 1 mm. Nor did mirroring the map, swapping x and
  y, or shifting it by 999,000 km. Moving a trace by 1 mm, even off a well, moved none by over 5 cm.
  Shuffled rows, and another `--from` and `--step`, gave the same samples at the same depths.
- Text and SEG-Y that arrive a byte at a time, by a pipe, a non-blocking pipe and a socket. A
  terminal, a named pipe, a partly read standard input, and SEG-Y that begins like a byte-order mark.
- A slow reader, ignored signals, stopping and resuming, a limit on file size, and output that's
  appended to its own input.
- `--boundaries` with odd paths and ids, and sharing a pipe with 200,000 traces. No line was torn.
- A SEG-Y file of 4.8 GB (10 s), 4,000,000 traces with `--boundaries` (7 s, and memory didn't grow),
  and 5,000 layers (2 s). Time grows with wells times traces: 100,000 traces in reach of 1,000 wells
  with 30 tops took 11 s, and 50,000 traces among 100,000 wells took 14 s.
