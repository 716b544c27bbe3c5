# Notes

## Rules that must always hold
1. A later echo always maps to a greater depth, whatever the grid and the wells say.
2. An echo's depth is half the way that sound travels in that time, at each layer's own speed. A
   layer that has thinned to nothing adds nothing.
3. Every output trace has the same number of samples, and keeps its identifying header.
4. A depth that the recording doesn't cover is empty, and no other depth is. With `--empty`, a depth
   is empty if it holds that number.
5. Layer tops that cross each other are never passed over in silence.
6. At a well, each top comes out at the well's depth, or else I'm told that it couldn't. A well
   changes nothing outside its radius.
7. A run on text whose last trace has no line break never exits with 0.
8. An input sample that lies between two filled depths counts toward at least one of them, or else
   I'm warned.
9. SEG-Y output differs from the input's headers only in the format, the unit of length, the sample
   counts, the steps and the traces' starts. Every trace in it is whole and the same length, even if
   bad input stops the run.
10. A trace gets the same values and the same empty depths, whichever form it's read or written in.
11. SEG-Y input that ends inside a header or a trace always exits with 2.
12. With `--empty`, no sample in the output is a NaN or a blank cell.
13. `--boundaries` never replaces a file that holds anything but an earlier table.
14. The output's first depth and step are exactly those that I asked for, or else the run is refused.
15. A recorded value that equals `--empty`'s number is moved as README.md says, with no warning,
    since muted samples would set one off on nearly every run with `--empty 0`.

## Other rules
- The grid's tops are in echo time, and a layer reaches from its own top to the next layer's.
- "Crossed layer boundaries" are reported in both senses: tops that cross each other on standard
  error, and the tops that a trace passes through in the file that `--boundaries` names.
- Tops and speeds are blended linearly in x and y between the four nodes around a trace. So a
  layer needs a likely speed even at a node where it's absent.
- A trace or a well outside the grid gets the nearest edge, with a warning. A grid with only one x,
  or one y, doesn't vary in that direction and has no outside there.
- Where tops cross, the upper layer's top stands, as if erosion had cut the rock below, and the
  layers between thin to nothing. Tops that only touch aren't reported.
- Crossings get one warning for each pair of layers, with a count and the worst place. Those at
  grid nodes and wells come before the traces, and those at traces after the last one. A top that
  crosses several counts for each pair, and `--boundaries` names the one that it crosses the most.
- The layers between two of a well's tops are scaled alike. The well leaves alone the speeds of
  layers that are absent there, or that lie below its last top.
- Speeds are rounded to 1 mm/s, so a well's top may be missed by up to 0.5 mm for each second of its
  echo time. Where the well has nothing between two tops and the grid has under 1 mm, they count as
  agreeing, which may add 2 mm.
- A well's top that needs less than half or more than twice the grid's speeds, from the last top
  that fitted, is left out with a warning. That covers tops that are out of order, and a layer that
  only one of the grid and the well has.
- Wells never move a top in time. So a layer that a well lacks keeps its thickness, and the top
  under it is left out with that warning.
- Where a layer is thicker than at a well, the well changes it by the same meters and not the same
  share, so that a small error at a wedge's thin end stays small.
- The grid and the wells file must begin with their headings, so an empty file is refused. A wells
  file with only its heading means that there are no wells.
- Wells are vertical, and two can't share a position. At a share s of its radius, a lone well has
  (1 - s²)² of its full effect. Where radii overlap, nearer wells count more.
- A bad trace stops the run. The traces before it stay printed, and their warnings come before the
  error, as they do if a read or a write fails. Blank lines are skipped. Input traces may differ in
  start, step and length, but can't have empty samples.
- Whether a `--step` is too coarse is judged by the echo times that the samples are read at, which
  are rounded down to 1 ns. The samples' values play no part, and nor do depths that are empty or
  weren't asked for.
- A carriage return alone doesn't end the last trace's line. Blanks after the last line feed get no
  warning, and a last line that's a bad trace gets only its error. The grid and the wells file need
  no final line break.
- A signal, or a reader that goes away as `| head` does, ends the run at once, with no warnings
  about its traces. A partial `--boundaries` table then stays in a hidden file that ends with
  `.saving~`, until the next run saves that table.
- Samples are 32-bit floats. Other numbers, but for `--step` and `--from`, are rounded to 1 mm,
  1 mm/s or 1 ns. So that the arithmetic is exact in 64 bits, times are from 0 to 200 s, depths from
  0 to 4,000 km, the grid's speeds from 10 to 20,000 m/s, and x and y within 1,000,000 km of 0.
- SEG-Y's file headers, with any further ones, are read and judged before anything is printed, even
  the grid's warnings. Empty SEG-Y input is cut off. So is a trace that's both bad and incomplete.
- A SEG-Y position is rounded to 1 mm just as the same number is in text. A sample that's too small
  for a 32-bit float becomes 0. SEG-Y output can have a -0, which text prints as 0.
- `--xy-bytes` may overlap other fields, even those that SEG-Y output rewrites.
- `--step` and `--from` are judged by every digit that was written. So 0.10000000000000001, as a
  script may print 0.1, is refused.
- With `--out segy`, `--boundaries` is refused if it's the same file, pipe or device as standard
  output, even /dev/null. Another program that joins the two later can't be seen.
- An `--empty` that's too small for a 32-bit float is 0, whatever its sign. The number means nothing
  in the input, where a sample that equals it is an echo like any other.
- An earlier table is known by its first bytes alone. Anything may follow the heading, even on its
  line, and nothing may come before it, not even a byte-order mark.
- The `--boundaries` file is judged before anything is printed, and again after the last trace. If
  something else has been put there by then, it's left alone and the run exits with 2. A write in
  the moment between that and the save can't be seen.
- For the warning that names `--xy-bytes`, a position is judged once it's rounded to 1 mm. Any second
  node or any well counts, even one that changes no layer.
