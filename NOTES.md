# Notes

## Rules that must always hold
1. From the left of a row, where several of my joins match at a letter, clear of the cursor and the
   plain span, I see the longest.
2. A join takes exactly the cells of its letters, so nothing else on the row moves. Forms never move
   a letter or change which join wins.
3. No join or stroke passes either end of a row.
4. Wherever the cursor's cell is drawn, I see the cursor, and the plain letter that it's on. No join
   covers that cell, even as its first or last, and no stroke enters or leaves it.
5. Wherever a cell of the plain span is drawn, I see its plain letter, in its own cell, and no
   stroke enters or leaves it.
6. Scrolling moves my picture by whole dots and changes no shape or form, even one cut by the
   screen's edge.
7. From the left, two neighboring shapes share the first listed stroke that fits, whatever follows,
   or else none. Each is drawn in the form with exactly its two sides' strokes, so no stroke
   dangles.
8. A row is either drawn whole and in its place, or is blank, cursor included, and in the report.
   The console gets there with two row buffers and no stored picture.
9. Every write that was accepted lands, in order of time, and never before its time.
10. A font's memory stays in proportion to what's drawn.
11. A sheet never takes a word that begins with `//` for a stroke.
12. A program that adds the package as README.md says can be released, whichever of its calls and
    writes it uses.

## Other rules that a user would notice

### Fonts and sheets
- A letter is one Unicode code point, with no normalizing: `ñ` and `n` with a combining tilde
  differ.
- The space may have forms even if the font doesn't draw it, so a stroke can run on through
  unwritten cells.
- A sheet can't draw the letter `␣` itself, since that names the space. `Font.new` can.
- A stroke may be listed and never used, and a form may be one that no row can reach.
- A stroke's name is taken as it's written, so `␣` there isn't a space. In `Font.new` it may be any
  text but `-`, even `//`, and a side with no stroke is `none`.
- A sheet with several mistakes is refused for the first in its layout, or else for one in its
  glyphs, its joins, its strokes or its forms, in that order. A word that begins with `//` on the
  `strokes` line, or as a form's left or right stroke, is a mistake in the layout. A `strokes` line
  that's out of place is refused for that, whatever is on it.

### Shapes
- Of two joins that overlap, the one that starts first wins. With joins `ab` and `bcd`, `abcd` is
  `ab`, `c`, `d`.
- Joins may include the space, and unwritten cells count as spaces.
- A join or a stroke may lie across the screen's edge, and a cursor or a span beyond that edge still
  splits the join or breaks the stroke.
- The letters on either side of the cursor or the span join among themselves, even if they then pair
  up differently further along the row. With a span on its first cell, `ssss` is `s`, `ss`, `s`.
- Links may form a ring. A row that's shown twice shows its cursor twice.

### Writes
- A write with several mistakes is refused for the first of these: its cycle has passed, the screen
  has no free cycle, its span has no cells, its row isn't in memory, its columns or its scroll don't
  fit, or a letter has no glyph.
- An empty text may start just past its row's last cell. It takes no cycle, and is never pending.

### Timing
- The scroll, the cursor and the plain span are read at the writer's first pause in the blank lines,
  or at their end if it doesn't pause. A later change shows in the next frame.
- Letters and links are read as their row is fetched, so a row that's being written can show some
  old letters and some new. It's shaped as it was read.
- Scrolling, the cursor or the span may make a row late that was on time. The report shows that.
- A row past the end of the links is reported late if the fetch unit was too far behind to know
  that, though the row would have been blank anyway.
- In a late row's report, a shape counts as shaped without waiting for the stroke on its right. The
  cycle for the stroke on its left doesn't wait for another letter.
- If letters just before the span could still be part of a join, the shaper waits for the span's
  first cell and spends their "one more" cycle on it, as at the cursor. That cell then takes its
  own.

### Calls
- A screen that's too large for the machine isn't refused. The largest needs 69 GB.
- `line_start` doesn't check its line. Past the picture's last, it counts on into the next frames.
- A program that matches every kind of error, or every kind of write, may need new arms or an `else`
  when a kind is added.
