# Notes

## Open questions about the spec
- **Which join wins when two overlap but start at different letters?** The one that the beam meets
  first. With joins `ab` and `bcd`, `abcd` is `ab`, `c`, `d`. "Longest" decides among the joins that
  start at the same letter, as in OpenType.
- **What does it take not to hide the cursor?** No join may cover the cursor's cell, even as its
  first or last cell. The letters on either side may still join among themselves.
- **Who gets a memory cycle that several want?** The dot shifter, then the writer, then the fetch
  unit. So a busy writer can make a row late, and nothing can delay the beam.
- **What does a late row look like?** It's blank for that frame, cursor included.

## Rules that must always hold
1. Where several of my joins match at a letter, clear of the cursor and the plain span, I see the
   longest.
2. A join takes exactly the cells of its letters, so nothing else on the row moves.
3. A join never runs past the end of a row.
4. Wherever the cursor's cell is drawn, I see the cursor, and the plain letter that it's on.
5. Scrolling moves my picture by whole dots and changes no shape, even one cut by the screen's edge.
6. A row is either drawn whole and in its place, or is blank and in the report. The console gets
   there with two row buffers and no stored picture.
7. Every write that was accepted lands, in order of time, and never before its time.
8. No stroke dangles: a shape has a stroke on its right exactly when the next shape in its row has
   that same stroke on its left. None passes either end of a row, or enters or leaves the cursor.
9. Forms never move a letter, change which join wins or alter the cursor's cell, and scrolling never
   changes a form.
10. From the left, two neighboring shapes share the first listed stroke that fits, whatever follows,
    or else none. None fits a cell of the plain span. Each shape is drawn in the form with exactly
    its two sides' strokes.
11. A font's memory stays in proportion to what's drawn.
12. Wherever a cell of the plain span is drawn, I see its plain letter, in its own cell.
13. If I never set a span, spans have no effect on any frame or report.
14. A program that adds the package as README.md says can be released, whichever of its calls and
    writes it uses.
15. A sheet never takes a word that begins with `//` for a stroke.

## Other rules that a user would notice
- The scroll, the cursor and the plain span are read once a frame, at the writer's first pause in the
  blank lines, or at their end if it doesn't pause. A later change shows in the next frame.
- Letters and links are read as their row is fetched, so a row that's being written can show some old
  letters and some new. It's shaped as it was read.
- Writes for the same cycle land in the order that they were queued. A write for a cycle that has
  already been run is refused.
- A screen with no line gap and no blank lines leaves the writer no cycle, so it refuses every write.
- Links may form a ring. A row that's shown twice shows its cursor twice.
- The screen's edge isn't a row's end. A join or a stroke may lie across it, and a cursor or a span
  beyond it still splits that join or breaks that stroke.
- A letter is one Unicode code point, with no normalizing: `ñ` and `n` with a combining tilde differ.
- The space is blank unless the font draws it. Joins may include it, and unwritten cells count as
  spaces.
- Every letter of a join needs its own glyph, since the cursor can split any join.
- In a late row's report, a shape with a stroke on its left counts as shaped only after that stroke's
  cycle. It doesn't wait for the stroke on its right, and the cycle doesn't wait for another letter.
- If letters just before the span could still be part of a join, the shaper waits for the span's
  first cell and spends their "one more" cycle on it, as at the cursor. That cell then takes its own.
- A stroke may be listed and never used, and a form may be one that no row can reach.
- A stroke's name is taken as it's written, so `␣` there isn't a space. In `Font.new` it may be any
  text but `-`, even `//`, and a side with no stroke is `none`.
- A word that begins with `//` on the `strokes` line, or as a form's left or right stroke, is
  refused as a comment that needs its own line, before any complaint about the strokes or forms
  themselves. A `strokes` line that's out of place is refused for that, whatever is on it.

The owner has decided that these stay as they are:
- The fetch unit doesn't start a row while the one above it is being shaped, even if a buffer and the
  memory are free. Nor does it start a frame's top row during the frame before.
- A row past the end of the links is reported late if the fetch unit was too far behind to know that,
  though the row would have been blank anyway.
- A screen that's too large for the machine isn't refused. The largest needs 69 GB, and the program
  ends if it runs out of memory.
- `line_start` doesn't check its line. Past the picture's last, it counts on into the next frames.
- A sheet can't draw the letter `␣` itself, since that names the space. `Font.new` can.
- The space may have forms even if the font doesn't draw it, so a stroke can run on through unwritten
  cells.
- A program that matches every kind of error, or every kind of write, may need new arms or an `else`
  when a kind is added.
- A join or a stroke that would cross the plain span's edge goes whole, and the letters outside are
  shaped as they are beside the cursor, even if they then pair up differently further along the row.
  With a span on its first cell, `ssss` is `s`, `ss`, `s`.
- Scrolling, the cursor or the span may make a row late that was on time. The report shows that.
- A write for later than a frame's start may miss the rows that were already fetched, even in the
  blank lines, and isn't reported.
