# time2depth

A seismic survey sends sound into the ground and records its echoes. The result is a set of
*traces*, each a list of echo strengths over time at one position on the surface. So seismic
interpreters see the rock layers as echo times, while drillers need to know their depths in meters.

time2depth is a command that interpreters run to turn one into the other. You give it the traces,
and a small grid that says where each layer begins and how fast sound travels in it. It writes the
same traces at evenly spaced depths. Wells, where the layers' true depths are known, can correct
the result near them.

## An example
The folder example/ has a small survey. Its traces.csv has three traces:

    west,0,0,0,20,0,0,1,0,0
    middle,500,0,0,20,0,0.5,0.5,0,0
    east,1000,0,0,20,0,1,0,-1,0

Each line gives an id, x and y in meters, the first sample's time and the time between samples in
ms, and then the samples. So `west` has samples at 0, 20, 40, 60 and 80 ms, and one echo, at 40 ms.

grid.csv gives each layer's *top*, which is the echo time at which it begins, and its speed in m/s:

    x,y,layer,top_ms,speed
    0,0,sea,0,1500
    0,0,chalk,40,4000
    0,0,shale,40,2500
    1000,0,sea,0,1500
    1000,0,chalk,20,4000
    1000,0,shale,60,3000

This grid has two positions, or *nodes*. The chalk is a wedge, which is 40 ms thick at x = 1000 and
thins to nothing at x = 0. wells.csv has one well, which met the shale at 100 m, where the grid
alone would put it at 95 m:

    well,x,y,layer,top_m
    Anna-1,1000,0,chalk,15
    Anna-1,1000,0,shale,100

Starting at the project's top, these commands build the program, and ask for a sample every 25 m
down to 125 m. The well corrects the traces within 400 m of it.

    stet build -o tmp/time2depth
    cd example
    ../tmp/time2depth --grid grid.csv --wells wells.csv --radius 400 --step 25 --to 125 traces.csv

The last command prints:

    west,0,0,0,25,0,0.6666666,0.2,0,,
    middle,500,0,0,25,0,0.5,0.40625,0.022727275,0,
    east,1000,0,0,25,0,0.7647059,0.1764706,-0.4117647,-1,-0.1666667

Each line keeps its id, x and y. Next come the first depth and the step in meters, and then the echo
strengths at 0, 25, 50, 75, 100 and 125 m. The echo in `west` took 40 ms to go down through the sea
and back, so it's at 30 m, and shows mostly in the sample for 25 m. That recording ends at 80 m, so
its last two cells are empty.

## Running it
If you name no file, the program reads the traces from standard input. `--help` lists the options.
An option that's given twice is refused, even with the same value.

The output's depths go from `--from`, or 0, to `--to`, every `--step` meters, and a request for more
than 10,000,000 of them is refused. `--step` and `--from` are never rounded, so one that isn't a
whole number of millimeters, such as 0.3048 for a foot, is refused too.

| Exit code | Meaning |
|-|-|
| 0 | All went well. |
| 1 | Every trace that was read is converted, but there are warnings on standard error. |
| 2 | The output is missing or incomplete. |
| Higher | The output is incomplete. 141 means that its reader went away, and 102 that memory ran out. |

One core converts about 17,000 text traces of 1,000 samples a second. Memory doesn't grow with the
number of traces, and takes 15 to 20 bytes for each sample of one.

## The files
Positions and depths are in meters, speeds in m/s, and times are round trips in ms. Depth 0 is the
level of time 0, so measure the wells' depths straight down from there.

**Traces** in text have one line each, with no heading or quoting: `id,x,y,start,step`, and then the
samples. The output has the same form, with `id,x,y` untouched, and `start` and `step` in meters. A
depth that the recording doesn't cover is an empty cell, unless you give `--empty`. Samples are read
off the straight line between their neighbors, with no filtering, so choose a `--step` no larger
than the slowest layer's speed times half the time step: 3 m for 1,500 m/s and 4 ms. If two
neighboring depths that both get a value are at least two of the trace's time steps apart, an echo
can be lost between them. One warning then gives the number of such traces, and names the first.

If the last trace's line doesn't end with a line feed, it's converted with a warning that the input
may have been cut off. A cut that falls just after a line feed can't be seen.

**`--grid`** is CSV with the columns `x,y,layer,top_ms,speed`. Every x that appears must be paired
with every y, and each such node has a row for every layer. Layers go downward in the order that
they first appear, and each reaches from its own top, which is an echo time, to the next layer's.
The first has its top at 0, and the last has no bottom. Where a layer thins to nothing, give it the
same top as the next. Tops that cross each other get a warning.

**`--wells`** is CSV with the columns `well,x,y,layer,top_m`, for any of the layers. The speeds
above each top are scaled so that it comes out at the well's depth, and that fades to nothing at
`--radius` meters from the well.

**`--boundaries FILE`** saves each layer's top under each trace, as CSV with the columns
`trace,x,y,layer,top_ms,top_m,speed,recorded,crosses`. `recorded` says whether the trace passes
through that top, and `crosses` names the layer whose top it crosses the most in the grid, if any.
An existing file is only replaced if it's empty or begins with that heading, even through a link.
Any other is refused and left untouched, as is one that can't be read, or that's an input or a
redirected stream. The table can also go to a terminal, a device, or any pipe but standard input's.

NOTES.md has the finer rules.

## SEG-Y
`--in` and `--out` are each `text`, the default, or `segy`. `--out segy` needs `--in segy`. The
grid, wells, limits, warnings and `--boundaries` work as they do for text, but no line break is
needed. The example's traces.sgy has the same three traces as above. In that folder,

    ../tmp/time2depth --grid grid.csv --wells wells.csv --radius 400 --step 25 --to 125 \
      --in segy traces.sgy

prints

    1:1,0,0,0,25,0,0.6666666,0.2,0,,
    1:2,500,0,0,25,0,0.5,0.40625,0.022727275,0,
    1:3,1000,0,0,25,0,0.7647059,0.1764706,-0.4117647,-1,-0.1666667

and

    ../tmp/time2depth --grid grid.csv --wells wells.csv --radius 400 --step 25 --to 125 \
      --in segy --out segy traces.sgy > ../tmp/depths.sgy
    od -An -tx1 -j3840 -N24 ../tmp/depths.sgy

shows the first trace's six samples, of which the last two are empty:

     00 00 00 00 3f 2a aa aa 3e 4c cc cd 00 00 00 00
     7f c0 00 00 7f c0 00 00

Numbers are big-endian, and bytes count from 1. A refusal exits with 2 and gives the reason, before
anything is printed or saved.

**The file** has 3,600 header bytes, and then any further headers. Each trace has 240 header bytes,
and then its samples, which are rounded to the nearest 32-bit float.

| File's bytes | Meaning |
|-|-|
| 3217–3218, 3221–3222 | The step and the sample count, for a trace whose own is 0. |
| 3225–3226 | The format: 1 (IBM float), 2, 3 or 8 (signed integers of 4, 2 or 1 bytes), or 5 (IEEE float). Others are refused. |
| 3255–3256 | The unit of length. 2, for feet, is refused. |
| 3501 | The revision. One above 1 is refused. |
| 3505–3506 | In revision 1, the count of further headers of 3,200 bytes. A negative count is refused. |

| Trace's bytes | Meaning |
|-|-|
| 71–72 | A scalar, which multiplies x and y if positive, and divides them by its size if negative. |
| 89–90 | The position's unit. 2, 3 and 4 are angles, which make the trace bad. |
| 109–110 | The start in ms, signed. |
| 115–116, 117–118 | The sample count, and the step in microseconds, both unsigned. |
| 181–184, 185–188 | x and y, signed. `--xy-bytes 73,77` names other places, from 1 to 237. |
| 189–192, 193–196 | The inline and crossline, signed, which give an id such as `12:34`. If both are 0, the id is the trace's number in the file, from 1. |
| 215–216 | In revision 1, a time scalar. Any but 0, 1 or -1 makes the trace bad. |

A trace is also bad if it has no samples, breaks the limits in NOTES.md, or has a sample that's NaN,
infinite or too large. It stops the run, and the message gives its number. Input that ends inside a
header or a trace is an error that says "cut off". Either way, earlier traces stay written. A cut
that falls between traces can't be seen.

Many files keep x and y at other bytes than the ones that are read. If two or more traces are
converted and all are at (0, 0), one warning names `--xy-bytes`, unless the grid has only one node
and there are no wells. **Wrong bytes that aren't 0 can't be told from real positions,** so check
the x and y in the text output or the `--boundaries` table.

**SEG-Y output** copies every header, except that:
- The format becomes 5, and the unit of length 1, for meters.
- The file's and each trace's sample count become the number of depths, and their steps become
  `--step` in millimeters.
- Each trace's start becomes `--from` in meters.

A request is refused unless that count, step and start are whole numbers up to 32,767. So is a
`--boundaries` that would mix its table into the output. An empty depth is the NaN 7F C0 00 00,
unless you give `--empty`.

From SEG-Y to SEG-Y, one core converts about 60,000 traces of 1,000 samples a second. The file's
headers are held in memory, which takes about 200 MB at the greatest count of further headers.

## A number for empty depths
For programs that can't load a blank cell or a NaN, `--empty NUMBER` writes that number at each
depth that the recording doesn't cover, in text and in SEG-Y. In the example's folder,

    ../tmp/time2depth --grid grid.csv --wells wells.csv --radius 400 --step 25 --to 125 \
      --empty -999.25 traces.csv

prints

    west,0,0,0,25,0,0.6666666,0.2,0,-999.25,-999.25
    middle,500,0,0,25,0,0.5,0.40625,0.022727275,0,-999.25
    east,1000,0,0,25,0,0.7647059,0.1764706,-0.4117647,-1,-0.1666667

The number is read and written like any sample, so it's rounded to the nearest 32-bit float. -0
counts as 0. One that isn't a number, or is NaN, infinite or too large, is refused. The headers, the
warnings and the `--boundaries` table are the same as without it.

**Only empty depths get the number,** so that a real echo never shows as "no data". A recorded value
that equals it is written as the next 32-bit float toward 0, such as 9998.999 for 9999. With
`--empty 0`, a recorded 0 is written as 1.1754944e-38, the smallest float with full precision. A
program that rounds the values, or matches the number loosely, can't tell these apart, so for that
choose a number far from your echoes.

## Known limits
- A grid or wells file that's cut off can pass as good, since neither needs a final line break.
- Traces that are appended to a named file during a run are left out.
- A signal can cut a SEG-Y trace in the output.
- Wrong units, and the program's own output given as input, mostly get no warning. In the input,
  `--empty`'s number is an echo like any other.
- An echo can all but vanish at a `--step` that's just too fine for the warning. One above the first
  depth that gets a value, or below the last, can be lost with no warning.
- Joined text files merge two traces if the first has no final line feed and the ids are numbers.
- A well changes the sea's speed unless it gives the seabed.
- The wells file has no comment lines, and stray quotes can swallow a row.
- SEG-Y's mark for a dead trace isn't read, and revision 1 written as `00 01` is read as 0.

## What's proved
Stet's prover has shown that these rules hold for every input. The proofs begin once the options,
files and traces have been read, and end where output and warnings are handed over to be written.

- **A later echo always maps to a greater depth,** whatever the grid and the wells say.
- **An echo's depth** is exactly the sum of its time in each layer times that layer's speed, halved,
  so a layer with no thickness adds nothing. Going from depth to time is right to the nanosecond.
- **Every trace comes out.** A run that finishes writes each trace that it has read, once, with a
  sample for each of the output's depths. There are never more than 10,000,000 of those.
- **Text output** keeps the `id,x,y` of a text trace unchanged. A sample's cell is blank exactly
  when its depth is outside the recording, and with `--empty` none is blank.
- **SEG-Y output** is the file's headers and then only whole traces, even if bad input stops the
  run, though a full disk or a signal can cut it anywhere. The headers change only as described
  above. A depth outside the recording is NaN. With `--empty` it's that number instead, and no other
  depth is.
- **A SEG-Y trace is only converted if its header and samples are all there,** and a run only
  finishes if no byte follows the last trace.
- **`--step` is judged too coarse** for a trace exactly when two neighboring depths that both get a
  value are at least two time steps apart. Otherwise, every echo between two neighboring values is
  less than one time step from one of them.
- **The grid's tops and speeds** at a node are that node's own. Elsewhere each is within 1 ns or
  1 mm/s of the exact blend of the four nodes around it, or of the nearest edge. Wherever a top is
  earlier than one above it, it's then moved down to that time, and no other top is moved.
- **If two of the grid's tops cross** anywhere, even between nodes, a warning names both layers
  before the first trace is converted.
- **Warnings about traces** are given after the last trace that was written, even if bad input
  then stops the run.
- **Wells** change no top's echo time, and change nothing at a position that's outside all their
  radii. With up to a million wells, two more things are proved:
  - Every speed stays between half and twice the grid's, however the radii overlap.
  - At a well, each top comes out at the well's depth, or else a warning names the top and the well.
    It's met to within 2 mm, plus 0.5 mm for each second of its echo time.
- **The program's own code can't crash.** Every index, sum and conversion is in range, but for
  counts that would take 2⁶³ steps to overflow. This leaves out the libraries, running out of
  memory, and the check under "What's checked as it runs".

## What's only tested
These jobs are tested, and aren't proved:
- The options and the files are read rightly. For SEG-Y, that includes working out how many bytes a
  trace's samples take, and noticing a cut in the file's headers.
- Only a request for more than 10,000,000 depths is refused as too large for text.
- Each output sample has the strength of the echo at its depth, and is the same in text and SEG-Y.
  No recorded depth is NaN, and in text an empty depth gets `--empty`'s number.
- An echo between two values counts toward one of them, unless `--step` is too coarse.
- A well's top is only left out when it doesn't fit.
- The warnings miss no trace, and their counts and places are right.
- The output is written, and the exit code and the `--boundaries` table are right.

Whole runs on generated grids, wells and traces are compared with the slow model in src/model.tests.
Those grids have 4 layers and up to 16 nodes. The comparison covers the samples' values, which of a
well's tops are left out, the text of each warning, the exit code and each row of `--boundaries`. It
also covers the speeds between wells, even where radii overlap or a layer is thicker than at a well.

Other whole runs check that:
- Each sample between two filled depths changes the output, or else there's a warning.
- Input that stops at any byte of a small survey gets the warning or an error, unless only blanks
  follow its last line feed.
- A generated survey gives the same values, empty depths, warnings and tops as text and as SEG-Y, in
  each sample format, but for the warning of positions that are all (0, 0).
- Just the surveys described above get that warning. One of two or more traces that's read at bytes
  that are 0 gets it, or else comes out the same as at the right bytes.
- With `--empty`, no sample is blank or NaN, and just the empty depths have the number, even if it's
  one of the recorded values. The other cells, the warnings and the tops are as they are without it.
- SEG-Y that stops at any byte of two traces, or at the edges of the file's headers, exits with 2
  unless it stops between traces.
- The output's first depth and step are exactly `--from` and `--step`, or else the run is refused.
- `--boundaries` replaces a file of generated bytes just if it's empty or begins with the heading.

Examples and damaged input check that:
- Mistakes in the options and the files get the right messages, and the right one wins.
- `--boundaries` is saved whole or not at all, and never over a named input or a redirected stream.
- `--boundaries` never shares a file or a pipe with SEG-Y output, or a pipe with standard input.

## What's checked as it runs
The ranges of all numbers are checked as they're read. With more than a million wells, each adjusted
speed is checked to be at most 40,000 m/s, and the program stops if it isn't.

## Working on it
A change has to pass `stet prove --thorough`, and then `stet test --thorough --scripts`. Start
reading at src/main.stet, which has the steps of a run in order.

| Job | Modules in src/ |
|-|-|
| Reading the command line | options, depths, empty |
| Finding the layers at a position | grid, wells, ties, crossing, survey |
| Reading and writing traces | text_input, traces, segy_input, segy, samples, segy_output |
| Going from time to depth | conversion, resample, stack |
| Warnings and errors | warnings, trace_warnings, messages |
| The `--boundaries` table | boundaries, boundaries_guard |
| Numbers and their ranges | units, input |

A module's tests are beside it. The tests in src/runs/ run the whole program on a simulated machine,
and the scripts in test/ run the built program. The spec functions, `can_describe`, src/model.tests
and src/segy_model.tests have to stay independent of the code that they check.
