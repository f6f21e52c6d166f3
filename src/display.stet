// The console as a whole. It moves the beam, and hands out each memory cycle: to the dot shifter in
// its fixed slots, or else to the writer if a write is due, or else to the fetch unit.

import ./font { Font }
import ./frame { Frame, LateRow }
import ./pipeline { Pipeline, Progress }
import ./screen { Cycle, Screen }
import ./shifter { Shifter }
import ./writer { Memory, Write, WriteError, Writer }

pub type Display {
  pub readonly font: Font,
  pub readonly screen: Screen,

  // The first cycle, and the first frame, that haven't been run.
  pub readonly now: Cycle = 0,
  pub readonly frame_number: Size = 0,

  memory: Memory,
  writer: Writer,
  pipeline: Pipeline,
  shifter: Shifter,
}
  claim @pipeline.is_sound() and @shifter.cell_width == @font.cell.width
  claim @writer.has_begun_by(@now)

// The rows start out full of spaces and linked in order, with row 0 at the top and no cursor.
pub fn Display.new(take font: Font, screen: Screen) -> Display {
  pipeline = Pipeline.new(font, screen.row_length())
  shifter = Shifter.new(font.cell.width, screen.columns * font.cell.width)
  Display { font, screen, memory: Memory.new(screen), writer: Writer.new(), pipeline, shifter }
}

// The picture's size in dots.
pub fn Display.width(self) -> Size { @screen.columns * @font.cell.width }

pub fn Display.height(self) -> Size { @screen.rows * @font.cell.height }

// The first cycle of a frame's blank lines.
pub fn Display.frame_start(self, frame: Size) -> Cycle { frame * @screen.frame_cycles(@font.cell) }

// The cycle in which the beam starts line y of a frame's picture.
pub fn Display.line_start(self, frame: Size, y: Size) -> Cycle {
  @frame_start(frame) + (@screen.blank_lines + y) * @screen.line_cycles()
}

// Queues a write, which starts in the first cycle from `at` on that the dot shifter and earlier
// writes leave free. Writes may be queued in any order. One that's refused changes nothing.
pub fn Display.write(edit self, at: Int, write: Write) fails WriteError {
  @writer.add(at, write, @now, @screen, @font)
}

// How many writes haven't finished landing.
pub fn Display.pending_writes(self) -> Size { @writer.pending() }

// Runs one frame, and collects its lines for the caller.
pub fn Display.next_frame(edit self) -> Frame {
  number = @frame_number
  var dots = List<u8>()
  dots.reserve(@width().ceil_div(8) * @height())
  late_rows = @scan((_, line) => dots.extend(line))
  Frame { number, width: @width(), height: @height(), dots, late_rows }
}

// Runs one frame, and passes each line to `beam` as it's made, with its distance from the top. A
// line is packed like those of a Frame. Returns the rows that were late.
pub fn Display.scan(edit self, beam: fn(Size, [u8])) -> List<LateRow> {
  picture_start = @line_start(@frame_number, 0)

  // The scroll and the cursor are latched once a frame, so the picture can't tear. That waits for
  // the writer's first pause, so that what's written at a frame's start shows in that frame.
  while @now < picture_start and @writer.step(edit @memory, @now) { @now += 1 }
  scroll = @memory.scroll
  cell_height = @font.cell.height
  screen_rows = (@height() + scroll.down).ceil_div(cell_height)
  @pipeline.start_frame(scroll.top, @memory.cursor, screen_rows)
  @run_free_cycles(picture_start - @now)

  var late_rows = List<LateRow>()
  for screen_row in 0..screen_rows {
    arrival = @pipeline.arrive()
    if arrival is :late(progress) { late_rows.push(@report(screen_row, progress)) }

    top = screen_row * cell_height - scroll.down
    end = min(top + cell_height, @height())
    for y in max(top, 0)..end {
      if arrival is :ready {
        buffer = @pipeline.buffer(screen_row)
        @shifter.shift_line(@font.slices[y - top], buffer.cells, buffer.cursor, scroll.right)
      } else {
        @shifter.blank_line()
      }

      beam(y, @shifter.line())
      @run_shifter_cycles()
      if y == end - 1 { @pipeline.leave() }
      @run_free_cycles(@screen.line_gap)
    }
  }

  @frame_number += 1
  late_rows
}

fn Display.report(self, screen_row: Size, progress: Progress) -> LateRow {
  Progress { row, fetched, shaped } = progress
  LateRow { frame: @frame_number, screen_row, row, deadline: @now, fetched, shaped }
}

// While the shifter has the memory, only the shaper can work.
fn Display.run_shifter_cycles(edit self) {
  @pipeline.run(@memory, @screen.shifter_cycles(), has_memory: false)
  @now += @screen.shifter_cycles()
}

// The writer takes a cycle if a write is due. The fetch unit gets all of those before that at once.
fn Display.run_free_cycles(edit self, count: Size) {
  end = @now + count
  while @now < end {
    decreases end - @now

    start = @now
    due = @writer.next_due() else end
    if due > start {
      @now = min(due, end)
    } else {
      @now += 1
      _ = @writer.step(edit @memory, start)
    }

    @pipeline.run(@memory, @now - start, has_memory: due > start)
  }
}
