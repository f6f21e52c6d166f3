// The fetch unit, the shaper and the two row buffers. They prepare one row at a time, in whichever
// buffer the beam has finished with.
//
// The fetch unit reads a row's link first, and then its letters. If the beam reaches the row before
// it's ready, the rest is given up, but the link is still read, so that the rows below it are drawn
// in their own places.

import ./automaton { Automaton }
import ./font { Tile, space }
import ./shaper { Shaper }
import ./writer { Memory, Place }

internal data RowBuffer { cells: List<Tile>, cursor: Size? = none }

// How far a row got. row is its place in memory, or none if the link to it hadn't been read.
internal data Progress { row: Int?, fetched: Size, shaped: Size }

// What the beam finds when it comes to a row of the screen.
internal type Arrival = ready | past_last_row | late(Progress)

type Link = unread | leads_to(Int?)

internal type Pipeline {
  automaton: Automaton,
  buffers: [RowBuffer; 2],
  cursor: Place? = none,

  // The beam has come to the screen rows before `reached`. Those before `open` have a buffer.
  screen_rows: Size = 0,
  reached: Size = 0,
  open: Size = 0,

  // The row that's being prepared. `row` is none once the links have run out.
  screen_row: Size = 0,
  row: Int? = none,
  link: Link = :unread,
  fetched: Size = 0,
  shaper: Shaper,
}

internal fn Pipeline.new(take automaton: Automaton, row_length: Size) -> Pipeline {
  buffer = RowBuffer { cells: List.filled(row_length, space) }
  Pipeline { automaton, buffers: [buffer, buffer], shaper: Shaper.new(row_length, none) }
}

internal fn Pipeline.start_frame(edit self, top: Int, cursor: Place?, screen_rows: Size) {
  @cursor = cursor
  @screen_rows = screen_rows
  @reached = 0
  @open = min(2, screen_rows)
  @start_row(0, top)
}

// Runs some cycles, in all or none of which the fetch unit has the memory. It returns as soon as
// there's nothing more to do in them.
internal fn Pipeline.run(edit self, memory: Memory, cycles: Size, has_memory: Bool) {
  var left = cycles
  while left > 0 and @screen_row < @open and @row is some(row) {
    decreases left

    match @link {
      :unread => {
        if not has_memory { return }
        @read_link(memory, row)
        left -= 1
      }
      :leads_to(next) => {
        used = @fill(memory.rows[row].letters, left, has_memory) else return
        @start_row(@screen_row + 1, next)
        left -= used
      }
    }
  }
}

fn Pipeline.read_link(edit self, memory: Memory, row: Int) {
  next = memory.rows[row].next
  if @screen_row < @reached {
    @start_row(@screen_row + 1, next)
  } else {
    @link = :leads_to(next)
    edit buffer = @buffers[@screen_row % 2]
    buffer.cursor = if @cursor is some(place) and place.row == row { place.column } else { none }
    @shaper = Shaper.new(buffer.cells.size, buffer.cursor)
  }
}

// Fetches and shapes side by side. If that finishes the row, returns how many cycles it took. The
// shaper only sees the letters that were fetched in earlier cycles.
fn Pipeline.fill(edit self, letters: [Tile], cycles: Size, has_memory: Bool) -> Size? {
  claim if result is some(used) { used >= 1 }

  edit buffer = @buffers[@screen_row % 2]
  length = buffer.cells.size
  before = @fetched

  // Nothing is written during these cycles, so their letters can be copied at once.
  after = if has_memory { min(before + cycles, length) } else { before }
  buffer.cells[before..after].copy_from(letters[before..after])
  @fetched = after

  // A local copy stays in registers.
  var shaper = @shaper
  for cycle in 0..cycles {
    if shaper.is_waiting(after) { break }
    shaper.step(@automaton, edit buffer.cells, min(before + cycle, after))
    if shaper.settled == length { return cycle + 1 }
  }

  @shaper = shaper
  none
}

// The beam comes to the next row of the screen. This is that row's deadline.
internal fn Pipeline.arrive(edit self) -> Arrival {
  wanted = @reached
  @reached += 1
  if @screen_row > wanted { return :ready }
  if @row is none { return :past_last_row }

  row = if @screen_row == wanted { @row } else { none }
  progress = Progress { row, fetched: @fetched, shaped: @shaper.settled }
  if @link is :leads_to(next) { @start_row(@screen_row + 1, next) }
  :late(progress)
}

// The buffer of a row that was ready, until the beam leaves that row.
internal fn Pipeline.buffer(self, screen_row: Size) -> read RowBuffer { @buffers[screen_row % 2] }

// The beam has drawn its row's last line, which frees a buffer.
internal fn Pipeline.leave(edit self) { @open = min(@reached + 2, @screen_rows) }

fn Pipeline.start_row(edit self, screen_row: Size, row: Int?) {
  @screen_row = screen_row
  @row = row
  @link = :unread
  @fetched = 0
  @shaper = Shaper.new(@buffers[0].cells.size, none)
}
