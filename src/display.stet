// The console as a whole. It moves the beam, and hands out each memory cycle: to the dot shifter in
// its fixed slots, or else to the writer if a write is due, or else to the fetch unit.

part terms/display, proofs/display

import ./dots { is_blank, is_lit, is_window, row_dot, shaped_dot }
import ./fetches { Fetch, adds_only_from, cursor_in, follow_links, linked_row, span_in }
import ./font { Font }
import ./frame { Frame, LateRow }
import ./memory { Memory, Scroll }
import ./pipeline { Pipeline, Progress }
import ./screen { Cycle, Screen }
import ./shapes { Lettering }
import ./shifter { Shifter }
import ./strokes
import ./words { Word, all_stored, are_in_time_order, is_fresh, is_valid, words_of }
import ./writer { Writer }
import ./writes { Write, WriteError }

pub type Display {
  pub readonly font: Font,
  pub readonly screen: Screen,

  // The first cycle, and the first frame, that haven't been run.
  pub readonly now: Cycle = 0,
  pub readonly frame_number: Size = 0,

  memory: Memory,
  writer: Writer,
  pipeline: Pipeline,
  shifter: Shifter,

  // For claims: the memory as it was switched on, and every word that has landed since.
  first_memory: ProofOnly<Memory>,
  landed: ProofOnly<List<Word>> = proof_only([]),

  // For claims: the words that had landed when the latest frame was latched, and its lines.
  latched: ProofOnly<List<Word>> = proof_only([]),
  lines: ProofOnly<List<List<u8>>> = proof_only([]),
}
  // Only writes change the memory. They land in order of time, and none before its time.
  claim @memory == all_stored(@first_memory, @landed)
  claim are_in_time_order(@accepted())
  claim every word in @landed { word.due < @now }

  // Unless a write has landed since the latch, the rows that were read are those in memory.
  claim @latched.size <= @landed.size and @latched == @landed[..@latched.size]
  claim if @latched.size == @landed.size { adds_only_from(@memory, [], @pipeline.fetches) }

  // Each row that's read is the one that the link above it led to.
  claim follow_links(@pipeline.top, @pipeline.fetches)

  // Callers only see it between two frames.
  claim every pub method {
    if (old self).is_between_frames() { @is_between_frames() }
  }

  // Its parts agree with the font, the screen and the time.
  claim @pipeline.is_sound() and @shifter.cell_width == @font.cell.width
  claim @shifter.line_width == @screen.columns * @font.cell.width
  claim @pipeline.rules == @font.rules
    and identical(@pipeline.forms, @font.forms)
    and @pipeline.row_length() == @screen.columns + @screen.extra_columns
  claim @writer.has_begun_by(@now)
  claim @allows(@memory.scroll)
  claim every word in @writer.words() {
    if word.store is :scroll(scroll) { @allows(scroll) }
  }

// The rows start out full of spaces and linked in order, with row 0 at the top and no cursor.
pub fn Display.new(take font: Font, screen: Screen) -> Display {
  claim identical(result.font, font) and result.screen == screen
  claim result.is_between_frames() and result.accepted() == []
  claim is_fresh(result.memory, screen)

  memory = Memory.new(screen)
  pipeline = Pipeline.new(font, screen.row_length())
  shifter = Shifter.new(font.cell.width, screen.columns * font.cell.width)
  Display {
    font,
    screen,
    memory,
    writer: Writer.new(),
    pipeline,
    shifter,
    first_memory: proof_only(memory),
  }
}

// The picture's size in dots.
pub fn Display.width(self) -> Size { @screen.columns * @font.cell.width }

pub fn Display.height(self) -> Size { @screen.rows * @font.cell.height }

// The first cycle of a frame's blank lines.
pub fn Display.frame_start(self, frame: Size) -> Cycle { frame * @screen.frame_cycles(@font.cell) }

// The cycle in which the beam starts line y of a frame's picture.
pub fn Display.line_start(self, frame: Size, y: Size) -> Cycle {
  @frame_start(frame) + (@screen.blank_lines + y) * @screen.line_cycles()
}

// Queues a write, which starts in the first cycle from `at` on that the dot shifter and earlier
// writes leave free. Writes may be queued in any order. One that's refused changes nothing.
pub fn Display.write(edit self, at: Int, write: Write) fails WriteError {
  claim succeeds == (at >= @now and @has_free_cycles() and is_valid(write, @screen, @font))
  claim if fails { identical(self, old self) }
  claim identical(self, Display { ..old self, writer: @writer })

  // Its words go after all that are due no later, and before the rest.
  claim if succeeds {
    @writer.words()
      == (old @writer).words().filter(word => word.due <= at)
        + words_of(at, write, @font)
        + (old @writer).words().filter(word => word.due > at)
  }

  @writer.add(at, write, @now, @screen, @font)
  proof words.insertion_keeps_time_order(
    @landed,
    (old @writer).words(),
    words_of(at, write, @font),
    at,
  )
}

// How many writes haven't finished landing.
pub fn Display.pending_writes(self) -> Size { @writer.pending() }

// Runs one frame, and collects its lines for the caller.
pub fn Display.next_frame(edit self) -> Frame {
  claim terminates
  claim result.number == old @frame_number
  claim result.width == @screen.columns * @font.cell.width and result.height == @lines.size
  claim every y, line in @lines {
    @is_right(y, line, @latched_memory().scroll, result.late_rows)
  }

  number = @frame_number
  var dots = List<u8>()
  dots.reserve(@width().ceil_div(8) * @height())
  late_rows = @scan((_, line) => dots.extend(line))
  Frame { number, width: @width(), height: @height(), dots, late_rows }
}

// Runs one frame, and passes each line to `beam` as it's made, with its distance from the top. A
// line is packed like those of a Frame. Returns the rows that were late.
pub fn Display.scan(edit self, beam: fn(Size, [u8])) -> List<LateRow> {
  claim @frame_number == old @frame_number + 1

  // The scroll, the cursor and the span are those that memory had at one moment of this frame.
  claim @has_latched_since(old self)

  // Each line is a window on its shaped row, or else is blank because it's reported or has no row.
  claim @lines.size == @screen.rows * @font.cell.height
  claim every y, line in @lines { @is_right(y, line, @latched_memory().scroll, result) }

  // The report only has rows of this frame's picture, each at most once and from the top down.
  claim are_top_down(result) and every late in result {
    @names_row(late, old @frame_number, @latched_memory().scroll)
  }

  // Rows are only read through run_pipeline, so from the memory as it is in that cycle.
  claim never uses Pipeline.run except [Display.run_pipeline]

  // No write is lost or moved, and if one is due when the frame starts, the writer gets on.
  claim @serves_writes_of(old self, (old self).is_between_frames() and @has_free_cycles())

  scroll = @run_blank_lines()
  spec picture_start = @now

  var late_rows = List<LateRow>()
  for screen_row in 0..@rows_shown(scroll) {
    spec had_free_cycle = @screen.blank_lines > 0 or (screen_row > 0 and @screen.line_gap > 0)

    invariant @serves_writes_of(old self, (old self).is_between_frames() and had_free_cycle)
    invariant @now == picture_start + @lines_above(screen_row, scroll) * @screen.line_cycles()
    invariant @pipeline.reached == screen_row and @lines.size == @lines_above(screen_row, scroll)
    invariant are_top_down(late_rows) and every late in late_rows {
      late.screen_row < screen_row and @names_row(late, @frame_number, scroll)
    }

    // The lines so far are right, whatever is read and reported for the rows below them.
    invariant every y, line in @lines { @is_final(y, line, scroll, late_rows) }

    arrival = @pipeline.arrive()
    if arrival is :late(progress) { late_rows.push(@report(screen_row, progress)) }

    @scan_row(screen_row, arrival is :ready, scroll, beam)
    prove every y, line in @lines { @is_final(y, line, scroll, late_rows) } by {
      row_of_line(y, scroll.down, @font.cell.height, screen_row)
    }
  }

  @frame_number += 1
  late_rows
}

// Runs the lines before a frame's picture, and returns the scroll that's latched in them. The latch
// waits for the writer's first pause, so what's written at a frame's start shows in that frame.
fn Display.run_blank_lines(edit self) -> Scroll {
  claim @now == @line_start(@frame_number, 0) and @frame_number == old @frame_number
  claim @serves_writes_of(old self, (old self).is_between_frames() and @screen.blank_lines > 0)
  claim @has_latched_since(old self) and result == @latched_memory().scroll and @allows(result)
  claim @pipeline.reached == 0 and @lines.is_empty()

  picture_start = @line_start(@frame_number, 0)
  while @now < picture_start and @writer.next_due() is some(due) and due <= @now {
    decreases picture_start - @now
    invariant @keeps_writes_of(old self)
    invariant @now - old @now == @landed.size - old @landed.size

    @run_writer()
  }

  scroll = @latch()
  @run_free_cycles(picture_start - @now)
  scroll
}

// Reads the scroll, the cursor and the span, and starts the pipeline on the top row. That's done
// once a frame, so the picture can't tear.
fn Display.latch(edit self) -> Scroll {
  scroll = @memory.scroll
  @pipeline.start_frame(scroll.top, @memory.cursor, @memory.span, @rows_shown(scroll))
  (@latched, @lines) = (@landed, proof_only([]))
  scroll
}

// How many rows are on the screen, including any that its top or bottom edge cuts.
fn Display.rows_shown(self, scroll: Scroll) -> Int {
  (@height() + scroll.down).ceil_div(@font.cell.height)
}

// Runs the lines of one row of the screen. Each importer proves this again with its own closure, so
// the hard parts are in helpers that don't take the closure.
fn Display.scan_row(
  edit self,
  screen_row: Size,
  is_ready: Bool,
  scroll: Scroll,
  beam: fn(Size, [u8]),
) {
  spec count = old @lines_above(screen_row + 1, scroll) - old @lines_above(screen_row, scroll)

  proved require @allows(scroll) and @lines.size == @lines_above(screen_row, scroll)
  proved require @pipeline.reached == screen_row + 1
  proved require if is_ready { @pipeline.keeps(screen_row) }
  claim @pipeline.goes_on_from(old @pipeline) and @pipeline.reached == screen_row + 1
  claim (old @lines).is_prefix_of(@lines) and @lines.size == old @lines.size + count
  claim every y in old @lines.size..@lines.size {
    (old self).is_line_of(screen_row, is_ready, scroll, y, @lines[y])
  }

  claim @now == old @now + count * @screen.line_cycles()
  claim @serves_writes_of(old self, count > 0 and @screen.line_gap > 0)

  top = screen_row * @font.cell.height - scroll.down
  end = min(top + @font.cell.height, @height())
  for y in max(top, 0)..end {
    invariant @now == old @now + (y - max(top, 0)) * @screen.line_cycles()
    invariant @serves_writes_of(old self, y > max(top, 0) and @screen.line_gap > 0)
    invariant @pipeline.goes_on_from(old @pipeline) and @pipeline.reached == screen_row + 1
    invariant if is_ready and y < end { @pipeline.keeps(screen_row) }
    invariant (old @lines).is_prefix_of(@lines) and @lines.size == old @lines.size + y - max(top, 0)
    invariant every above in old @lines.size..@lines.size {
      (old self).is_line_of(screen_row, is_ready, scroll, above, @lines[above])
    }

    @make_line(screen_row, is_ready, scroll, y - top)
    @send_line(y, beam)
    @run_line_cycles(is_last: y == end - 1)
  }
}

// Has the shifter make one line of a row of the screen. It's `inline` only to save a call on every
// line, which the compiler doesn't do by itself.
inline fn Display.make_line(
  edit self,
  screen_row: Size,
  is_ready: Bool,
  scroll: Scroll,
  y_in_row: Int,
) {
  spec y = screen_row * old @font.cell.height - scroll.down + y_in_row

  proved require @allows(scroll) and 0 <= y_in_row < @font.cell.height
  proved require if is_ready { @pipeline.keeps(screen_row) }
  claim identical(self, Display { ..old self, shifter: @shifter })
  claim @is_line_of(screen_row, is_ready, scroll, y, @shifter.line())

  if is_ready {
    buffer = @pipeline.buffer(screen_row)
    @shifter.shift_line(@font.slices[y_in_row], buffer.cells, buffer.cursor, scroll.right)
    proof tiles_make_window(
      @shifter.line(),
      @shifter.line_width,
      @font,
      @lettering(@pipeline.fetches[screen_row]),
      buffer.cells,
      scroll.right,
      y_in_row,
    )
  } else {
    @shifter.blank_line()
  }
}

// Hands the shifter's line to the caller. What's claimed of a frame's lines is claimed of these.
fn Display.send_line(edit self, y: Size, beam: fn(Size, [u8])) {
  proved require y == @lines.size

  beam(y, @shifter.line())
  @lines = proof_only(@lines + [@shifter.line()])
}

fn Display.report(self, screen_row: Size, progress: Progress) -> LateRow {
  Progress { row, fetched, shaped } = progress
  LateRow { frame: @frame_number, screen_row, row, deadline: @now, fetched, shaped }
}

// Runs the cycles of a line of the picture. A row's last line frees its buffer before the gap.
fn Display.run_line_cycles(edit self, is_last: Bool) {
  claim @now == old @now + @screen.line_cycles()
  claim @serves_writes_of(old self, @screen.line_gap > 0)
  claim @pipeline.goes_on_from(old @pipeline) and @pipeline.reached == old @pipeline.reached
  claim is_last or @pipeline.has_run_from(old @pipeline)

  @run_shifter_cycles()
  if is_last { @pipeline.leave() }
  @run_free_cycles(@screen.line_gap)
}

// While the shifter has the memory, only the shaper can work.
fn Display.run_shifter_cycles(edit self) {
  claim @pipeline.has_run_from(old @pipeline)

  @run_pipeline(@screen.shifter_cycles(), has_memory: false)
  @now += @screen.shifter_cycles()
}

// The writer takes a cycle if a write is due. The fetch unit gets all of those before that at once.
fn Display.run_free_cycles(edit self, count: Size) {
  claim @now == old @now + count and @pipeline.has_run_from(old @pipeline)
  claim @serves_writes_of(old self, count > 0)

  end = @now + count
  while @now < end {
    decreases end - @now

    // So far, the beam has stayed on its row.
    invariant old @now <= @now <= end and @pipeline.has_run_from(old @pipeline)

    // If a write was due, it got the first cycle.
    invariant @serves_writes_of(old self, old @now < @now)

    start = @now
    due = @writer.next_due() else end
    if due > start { @now = min(due, end) } else { @run_writer() }
    @run_pipeline(@now - start, has_memory: due > start)
  }
}

// Runs the fetch unit and the shaper, for some cycles in which the memory doesn't change.
fn Display.run_pipeline(edit self, cycles: Size, has_memory: Bool) {
  claim identical(self, Display { ..old self, pipeline: @pipeline })
  claim @pipeline.has_run_from(old @pipeline)
  claim adds_only_from(@memory, old @pipeline.fetches, @pipeline.fetches)

  @pipeline.run(@memory, cycles, has_memory)
}

// Gives this cycle to the writer.
fn Display.run_writer(edit self) {
  proved require @has_word_due()
  claim @accepted() == (old self).accepted()
  claim @now == old @now + 1 and @landed.size == old @landed.size + 1

  @writer.land_word(edit @memory)
  @landed = proof_only(@landed + [(old @writer).words()[0]])
  @now += 1
}
