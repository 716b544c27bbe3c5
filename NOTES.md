# Notes

## Rules that must always hold
1. A later echo always maps to a greater depth, whatever the grid and the wells say.
2. An echo's depth is half the way that sound travels in that time, at each layer's own speed. A
   layer that has thinned to nothing adds nothing.
3. Every output trace has the same number of samples, and keeps its identifying header. SEG-Y output
   differs from the input's headers only in the format, the unit of length, the sample counts, the
   steps and the traces' starts. Every trace in it is whole, even if bad input stops the run.
4. The output's first depth and step are exactly those that I asked for, or else the run is refused.
5. A depth that the recording doesn't cover is empty, and no other depth is. With `--empty`, just
   those depths hold that number, and no sample is a NaN or a blank cell. A recorded value that
   equals the number is moved as README.md says. That gets no warning, since muted samples would set
   one off on nearly every run with `--empty 0`.
6. A trace gets the same values and the same empty depths, whichever form it's read or written in.
7. An input sample that lies between two filled depths counts toward at least one of them, or else
   I'm warned.
8. Layer tops that cross each other are never passed over in silence.
9. At a well, each top comes out at the well's depth, or else I'm told that it couldn't. A well
   changes nothing outside its radius.
10. Input that's cut off inside a trace never passes as good. Text whose last trace has no line
    break never exits with 0, and SEG-Y that ends inside a header or a trace always exits with 2.
11. `--boundaries` never replaces a file that holds anything but an earlier table.
    - An earlier table is known by its first bytes alone. Anything may follow the heading, even on
      its line, and nothing may come before it, not even a byte-order mark.
    - The file is judged before anything is printed, and again after the last trace. If something
      else has been put there by then, it's left alone and the run exits with 2. A write in the
      moment between that and the save can't be seen.
    - With `--out segy`, it's refused if it's the same file, pipe or device as standard output, even
      /dev/null. Another program that joins the two later can't be seen.
    - If the run is ended by a signal, or by a reader that goes away, a partial table stays in a
      hidden file that ends with `.saving~`, until the next run saves that table.

## Other rules

### The grid
- Tops and speeds are blended linearly in x and y between the four nodes around a trace. So a
  layer needs a likely speed even at a node where it's absent.
- A trace or a well outside the grid gets the nearest edge, with a warning. A grid with only one x,
  or one y, doesn't vary in that direction and has no outside there.
- Where tops cross, the upper layer's top stands, as if erosion had cut the rock below, and the
  layers between thin to nothing. Tops that only touch aren't reported.
- Crossings get one warning for each pair of layers, with a count and the worst place. Those at
  grid nodes and wells come before the traces, and those at traces after the last one. A top that
  crosses several counts for each pair.
- The grid and the wells file must begin with their headings, so an empty file is refused. A wells
  file with only its heading means that there are no wells.

### Wells
- Wells are vertical, and two can't share a position. At a share s of its radius, a lone well has
  (1 - s²)² of its full effect. Where radii overlap, nearer wells count more.
- The layers between two of a well's tops are scaled alike. The well leaves alone the speeds of
  layers that are absent there, or that lie below its last top.
- Where a layer is thicker than at a well, the well changes it by the same meters and not the same
  share, so that a small error at a wedge's thin end stays small.
- A well's top that needs less than half or more than twice the grid's speeds, from the last top
  that fitted, is left out with a warning. That covers tops that are out of order, and a layer that
  only one of the grid and the well has. A layer that the well lacks keeps its thickness, and it's
  the top under it that's left out.
- Speeds are rounded to 1 mm/s, so a well's top may be missed by up to 0.5 mm for each second of its
  echo time. Where the well has nothing between two tops and the grid has under 1 mm, they count as
  agreeing, which may add 2 mm.

### Traces
- Input traces may differ in start, step and length, but can't have empty samples. Blank lines are
  skipped.
- A bad trace stops the run. The traces before it stay printed, and their warnings come before the
  error, as they do if a read or a write fails. But a signal, or a reader that goes away as `| head`
  does, ends the run at once, with no warnings about its traces.
- A carriage return alone doesn't end the last trace's line. Blanks after the last line feed get no
  warning, and a last line that's a bad trace gets only its error.
- Whether a `--step` is too coarse is judged by the echo times that the samples are read at, which
  are rounded down to 1 ns. The samples' values play no part, and nor do depths that are empty or
  weren't asked for.

### Numbers
- Samples are 32-bit floats. Other numbers, but for `--step` and `--from`, are rounded to 1 mm,
  1 mm/s or 1 ns, alike in text and in SEG-Y. Those two are judged by every digit that was written,
  so 0.10000000000000001, as a script may print 0.1, is refused.
- So that the arithmetic is exact in 64 bits, times are from 0 to 200 s, depths from 0 to 4,000 km,
  the grid's speeds from 10 to 20,000 m/s, and x and y within 1,000,000 km of 0.
- A sample or an `--empty` that's too small for a 32-bit float becomes 0, and `--empty` then has no
  sign. SEG-Y output can have a sample of -0, which text prints as 0.

### SEG-Y
- The file's headers, with any further ones, are read and judged before anything is printed, even
  the grid's warnings. Empty input is cut off. So is a trace that's both bad and incomplete.
- `--xy-bytes` may overlap other fields, even those that SEG-Y output rewrites.
- For the warning that names `--xy-bytes`, a position is judged once it's rounded to 1 mm. Any
  second node or any well counts, even one that changes no layer.
