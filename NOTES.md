# Notes

## Open questions
- **Which file formats?** The spec names none. Everything is comma-separated text, so SEG-Y has to
  be exported first.
- **Are the grid's layers given in time or in depth?** In echo time, since that's how interpreters
  see them. A layer reaches from its own top to the next layer's top.
- **What are "crossed layer boundaries"?** They may be tops that cross each other, which is a
  mistake in the grid, or the tops that a trace passes through. The program reports both: the first
  on standard error, and the second in the file that `--boundaries` names.

## Rules that must always hold
1. A later echo always maps to a greater depth, whatever the grid and the wells say.
2. An echo's depth is half the way that sound travels in that time, at each layer's own speed. A
   layer that has thinned to nothing adds nothing.
3. Every output trace has the same number of samples, and keeps its identifying header.
4. A depth that the recording doesn't cover is empty, and no other depth is.
5. Layer tops that cross each other are never passed over in silence.
6. At a well, each top comes out at the well's depth, or else I'm told that it couldn't. A well
   changes nothing outside its radius.
