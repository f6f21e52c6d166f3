# Reviews

## 2027-01-09, at 480cf83: no bug found

**What I tried,** from a separate program that adds the package as README.md says:
- 20,000 random sessions of four frames, against a new cycle-by-cycle console written in Python.
  Their fonts came from sheets with CR LF, tabs, a byte order mark, odd letters (`#`, `/`, an emoji,
  a no-break space, a combining tilde) and strokes named `form`, `draw` or `//`. They had spans,
  cursors, rings of links, writes at the edges of a frame and bad writes, up to the ends of Int.
  About 12,900 had late rows. Every dot, report, refusal (but not its wording) and count of pending
  writes agreed, and so did each PBM file's size and sum of bytes.
- Sheets that are empty, cut short, given twice or have a comment in a block. Each was refused with
  a line number.
- Large input: 60,000 glyphs, a million writes (for one cycle, in reverse and shuffled), a screen of
  10,000 × 10,000 cells, and a near miss of 2,000 letters along the longest row. None took 2 s.
- README.md's example, the demo, the benchmark and a display that's copied between frames. A closure
  for `scan` that fails, or that writes to the display, doesn't compile.

**For the owner to decide.** Both follow the rules in NOTES.md, so I don't count them as bugs. The
examples use the sheet in the plain span's ticket.
1. **A span that cuts a join can change joins that it doesn't touch.** This is the last open question
   in NOTES.md. The ticket says that the rest of the screen keeps its joins and strokes. But `ssssss`
   is `ss`, `ss`, `ss`, and with a span on its first cell it's `s`, `ss`, `ss`, `s`: both of the
   untouched joins are gone, and two new ones appear. Strokes move too: `asas` has two pairs, `as`
   and `as`, and with that span only the middle `sa` is connected. If joins include the space, it
   reaches the next word: with the joins `ab`, `b␣` and `␣a`, the second `ab` of `ab ab` is only
   joined when the span is on the first cell. So a designer who compares the span with the letters
   beside it may be looking at shapes that the span caused. Keeping the untouched joins would need an
   exception to rule 1.
2. **Setting a span can blank a row that was on time.** On one row of 6 columns, with a line gap of 3
   and 1 blank line, `ssassa` is drawn in frame 1. With a span on its first cell, it's blank, and
   reported as "late at cycle 40: 6 cells of row 0 were fetched, and 5 shaped". The letters outside
   the span are shaped anew, which can take more cycles. It only matters where timing is that tight.
