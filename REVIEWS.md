# Reviews

## 2027-01-09, at 480cf83: no bug found

**What I tried,** from a separate program that adds the package as README.md says:
- 20,000 random sessions of four frames, against a new cycle-by-cycle console written in Python.
  Their fonts came from sheets with CR LF, tabs, a byte order mark, odd letters (`#`, `/`, an emoji,
  a no-break space, a combining tilde) and strokes named `form`, `draw` or `//`. They had spans,
  cursors, rings of links, writes at the edges of a frame and bad writes, up to the ends of Int.
  About 12,900 had late rows. Every dot, report, refusal (but not its wording) and count of pending
  writes agreed, and so did each PBM file's size and sum of bytes.
- Sheets that are empty, cut short, given twice or have a comment in a block. Each was refused with
  a line number.
- Large input: 60,000 glyphs, a million writes (for one cycle, in reverse and shuffled), a screen of
  10,000 × 10,000 cells, and a near miss of 2,000 letters along the longest row. None took 2 s.
- README.md's example, the demo, the benchmark and a display that's copied between frames. A closure
  for `scan` that fails, or that writes to the display, doesn't compile.

**For the owner to decide.** Both follow the rules in NOTES.md, so I don't count them as bugs. The
examples use the sheet in the plain span's ticket.
1. **A span that cuts a join can change joins that it doesn't touch.** This is the last open question
   in NOTES.md. The ticket says that the rest of the screen keeps its joins and strokes. But `ssssss`
   is `ss`, `ss`, `ss`, and with a span on its first cell it's `s`, `ss`, `ss`, `s`: both of the
   untouched joins are gone, and two new ones appear. Strokes move too: `asas` has two pairs, `as`
   and `as`, and with that span only the middle `sa` is connected. If joins include the space, it
   reaches the next word: with the joins `ab`, `b␣` and `␣a`, the second `ab` of `ab ab` is only
   joined when the span is on the first cell. So a designer who compares the span with the letters
   beside it may be looking at shapes that the span caused. Keeping the untouched joins would need an
   exception to rule 1.
2. **Setting a span can blank a row that was on time.** On one row of 6 columns, with a line gap of 3
   and 1 blank line, `ssassa` is drawn in frame 1. With a span on its first cell, it's blank, and
   reported as "late at cycle 40: 6 cells of row 0 were fetched, and 5 shaped". The letters outside
   the span are shaped anew, which can take more cycles. It only matters where timing is that tight.

## 2027-01-09, at e540a0c: one bug

**Bug: a program that draws a frame with this package can't be released.**
- *Input.* Make a project with `stet new DIR tool`, and empty its src/ and test/. Add the package as
  README.md says, and put README.md's first example, unchanged, in src/main.stet. Run `stet release`.
- *The right answer* is a program in out/. SPEC.md asks for "a package that other programs import",
  a release is how such a program ships, and this one has no claims of its own.
- *What happened.* It exits with 1 and builds nothing:

      release: FAILED: 2 claims aren't proved (deps/type.ligatron/src/display.stet:233, deps/type.ligatron/src/proofs/shaper.stet:150).

  So does `stet release --fresh --thorough`, and the importer's `stet prove --thorough --fresh` names
  the same two claims. Both are in the package, so the importer has nothing of its own to mend.
- *How far it reaches.* It's the same for a program that only calls `scan` on a screen of one cell.
  One that only reads a font is released. So is the example with the package as it was at 3466a89,
  before cursive scripts, but not at 43bf594, after them.
- *Why it wasn't noticed.* The package's own `stet release` passes, and so do the importer's `check`,
  `run`, `build`, `test` and `prove deps`. I saw no sign that either claim is false.

**What else I tried,** where the last review hadn't looked. It all came from an importing program.
- 25,636 frames, each compared byte for byte, as a PBM file, with a new model in Python. They had
  every cursor with every span in a row of each demo typeface, and every cell width at every offset.
  The optimized, development, JavaScript and WebAssembly builds all agreed with it.
- 40,000 damaged copies of the demo's and the ticket's sheets, against a second reader. Both accepted
  the same 5,208, and drew the same text with them. I also read the refusals' wording.
- Long and lopsided runs: 10 million frames with no growth in memory, a backlog of 100,000 texts for
  a writer with one cycle a line, 300,000 writes that never come due, a million joins, a million
  forms and a cell of 32 × 65,535 dots. None took 3 s. The slowest font had 10,000 strokes that may
  enter one letter, and took 0.15 s for a frame of 80 × 25.
- The demo, given a link, odd names, a file or the same folder twice, and run four times at once.
  Every stroke in escolar.txt meets its cell's edge at the right height.

**For the owner to decide.** These follow README.md and NOTES.md, so I don't count them as bugs.
1. **`//` on the `strokes` line doesn't start a comment, and nothing says so.** With
   `strokes low // high` in escolar.txt, the sheet is accepted and `sol` still has its high stroke,
   since `//` is taken for a stroke's name. A comment after `cell` or `draw` is refused.
2. **A write in the blank lines can show in only part of the picture, with no report.** Take the
   span ticket's sheet, 2 columns, 3 rows and the usual timing, and write `ss` to every row for cycle
   100, long before the picture starts at 990. Frame 0 shows it in row 2 alone, since the top two
   rows were fetched at the frame's start. Writing for `frame_start` avoids that.
3. **Scrolling or the cursor can blank a row that was on time,** as the last review found of the
   span. Both rows below are reported.
   - With pampa.txt, 20 columns, 900 extra columns, 2 rows and the usual timing, row 1 is drawn when
     it's scrolled down by 0 to 8 dots, and is late at 9 and 10. So a smooth scroll flickers.
   - In the last review's `ssassa`, a cursor in column 0 makes the row late, and so isn't seen.
