# Notes

## Open questions about the spec
- **Which join wins when two overlap but start at different letters?** The one that the beam meets
  first. With joins `ab` and `bcd`, `abcd` is `ab`, `c`, `d`. "Longest" decides among the joins that
  start at the same letter, as in OpenType.
- **What does it take not to hide the cursor?** No join may cover the cursor's cell, even as its
  first or last cell. The letters on either side may still join among themselves.
- **Who gets a memory cycle that several want?** The dot shifter, then the writer, then the fetch
  unit. So a busy writer can make a row late, and nothing can delay the beam.
- **What does a late row look like?** It's blank for that frame, cursor included.

## Rules that must always hold
1. Where several of my joins match at a letter, I see the longest.
2. A join takes exactly the cells of its letters, so nothing else on the row moves.
3. A join never runs past the end of a row.
4. I can always see the cursor, and the plain letter that it's on.
5. Scrolling moves my picture by whole dots and changes no shape, even one cut by the screen's edge.
6. A row is either drawn whole and in its place, or is blank and in the report. The console gets
   there with two row buffers and no stored picture.
7. Every write that was accepted lands, in order of time, and never before its time.
