// What a display should show, report and do with its writes. Claims use these definitions, which
// are never compiled.

part of display

// Whether a line of the picture is what the designer should see there.
spec fn Display.is_right(self, y: Int, line: [u8], scroll: Scroll, late_rows: [LateRow]) -> Bool {
  screen_row = (y + scroll.down) / @font.cell.height
  rows = @pipeline.fetches
  has_no_row = rows.size <= screen_row and linked_row(@pipeline.top, rows, rows.size) is none
  if has_no_row or late_rows.any(late => late.screen_row == screen_row) {
    is_blank(line, @screen.columns * @font.cell.width)
  } else {
    @shows(screen_row, scroll, y, line)
  }
}

// Whether a line shows the letters that were read for a row of the screen, moved by the scroll.
spec fn Display.shows(self, screen_row: Int, scroll: Scroll, y: Int, line: [u8]) -> Bool {
  fetch = @pipeline.fetches.get(screen_row) else return false
  y_in_row = y + scroll.down - screen_row * @font.cell.height
  fetch.letters.size == @screen.columns + @screen.extra_columns
    and is_window(
      line,
      @screen.columns * @font.cell.width,
      @font,
      @lettering(fetch),
      scroll.right,
      y_in_row,
    )
}

// Whether a line shows its row if that was ready, and is blank if it wasn't.
spec fn Display.is_line_of(
  self,
  screen_row: Int,
  is_ready: Bool,
  scroll: Scroll,
  y: Int,
  line: [u8],
) -> Bool {
  if is_ready { @shows(screen_row, scroll, y, line) } else { is_blank(line, @shifter.line_width) }
}

// Whether a report is of a row that's on the screen, and has the cycle of that row's first line.
spec fn Display.names_row(self, late: LateRow, frame: Int, scroll: Scroll) -> Bool {
  height = @screen.rows * @font.cell.height
  y = @lines_above(late.screen_row, scroll)
  lines = frame * (@screen.blank_lines + height) + @screen.blank_lines + y
  late.frame == frame
    and y < height
    and late.deadline == lines * (@screen.columns + 1 + @screen.line_gap)
}

spec fn are_top_down(late_rows: [LateRow]) -> Bool {
  every at in 1..late_rows.size { late_rows[at - 1].screen_row < late_rows[at].screen_row }
}

spec fn Display.lettering(self, fetch: Fetch) -> Lettering {
  Lettering {
    rules: @font.rules,
    letters: fetch.letters,
    cursor: cursor_in(@pipeline.cursor, fetch.row),
    span: span_in(@pipeline.span, fetch.row),
  }
}

spec fn Display.latched_memory(self) -> Memory { all_stored(@first_memory, @latched) }

// Whether the pipeline has the top row, the cursor and the span that memory had at one moment since
// `before`.
spec fn Display.has_latched_since(self, before: Display) -> Bool {
  before.landed.size <= @latched.size
    and @pipeline.top == @latched_memory().scroll.top
    and @pipeline.cursor == @latched_memory().cursor
    and @pipeline.span == @latched_memory().span
}

// The words of every write that was accepted, in the order that they land.
spec fn Display.accepted(self) -> List<Word> { @landed + @writer.words() }

// Whether it has the same words in the same order, and all that had landed still have.
spec fn Display.keeps_writes_of(self, before: Display) -> Bool {
  @accepted() == before.accepted() and before.landed.size <= @landed.size
}

// Whether the writer has been served since `before`. It has kept its words, and if one was due and
// a free cycle has passed, one has landed.
spec fn Display.serves_writes_of(self, before: Display, had_free_cycle: Bool) -> Bool {
  @keeps_writes_of(before)
    and if had_free_cycle and before.has_word_due() { before.landed.size < @landed.size }
}

spec fn Display.has_word_due(self) -> Bool {
  @writer.words().first() is some(word) and word.due <= @now
}

spec fn Display.has_free_cycles(self) -> Bool { @screen.line_gap > 0 or @screen.blank_lines > 0 }

spec fn Display.is_between_frames(self) -> Bool {
  lines = @screen.blank_lines + @screen.rows * @font.cell.height
  @now == @frame_number * (lines * (@screen.columns + 1 + @screen.line_gap))
}

// How many of the picture's lines are above a row of the screen.
spec fn Display.lines_above(self, screen_row: Int, scroll: Scroll) -> Int {
  min(max(screen_row * @font.cell.height - scroll.down, 0), @screen.rows * @font.cell.height)
}

// Whether a scroll cuts less than a whole row off the top, and stays within the rows' length.
spec fn Display.allows(self, scroll: Scroll) -> Bool {
  0 <= scroll.down < @font.cell.height
    and 0 <= scroll.right <= @screen.extra_columns * @font.cell.width
}
