// The console's memory, and the writer, which changes it by one word in each cycle that it gets.

import ./font { Font, Tile, space }
import ./screen { Cycle, Screen }

// A cell in memory. Rows and columns count from 0.
pub data Place { row: Int, column: Int }

// What's at the screen's top left corner: a row of memory, and how many dots are cut off its top
// and its left. down is less than a cell's height. To scroll further, make the next row the top.
pub data Scroll { top: Int = 0, down: Int = 0, right: Int = 0 }

// A text takes a cycle for each letter, and the others take one.
pub type Write =
  | text(Place, Text)
  | link(Int, Int?)  // A row, and the row that's shown below it. Below none, the screen is blank.
  | cursor(Place?)
  | scroll(Scroll)

pub type WriteError =
  | in_the_past(Int)
  | no_such_row(Int)
  | outside_row(Place)
  | no_glyph(Char)
  | scroll_out_of_range(Scroll)
  | no_free_cycles

WriteError is Shown {
  fn text(self) -> Text {
    match self {
      :in_the_past(cycle) => "cycle {cycle} has already passed"
      :no_such_row(row) => "there's no row {row} in memory"
      :outside_row(place) => "a write at column {place.column} doesn't fit in row {place.row}"
      :no_glyph(letter) => "the font has no glyph for '{letter}'"
      :scroll_out_of_range(to) => "can't scroll {to.down} dots down and {to.right} dots right"
      :no_free_cycles => "no write can land on a screen with no line gap and no blank lines"
    }
  }
}

internal data Row { next: Int?, letters: List<Tile> }
internal data Memory { rows: List<Row>, cursor: Place? = none, scroll: Scroll = Scroll {} }

// The rows start out full of spaces, and linked in order.
internal fn Memory.new(screen: Screen) -> Memory {
  count = screen.memory_rows()
  rows = List.filled_by(count, row => Row {
    next: if row + 1 < count { row + 1 } else { none },
    letters: List.filled(screen.row_length(), space),
  })

  Memory { rows }
}

// A write that has been checked, with its text turned into tiles.
type Change = letters(Place, List<Tile>) | link(Int, Int?) | cursor(Place?) | scroll(Scroll)

// order keeps writes for the same cycle in the order that they were given.
data Job { due: Cycle, order: Int, change: Change }

internal type Writer {
  jobs: Heap<Job> = Heap(),
  accepted: Int = 0,

  // How many letters of the first job have been written.
  progress: Size = 0,
}

internal fn Writer.new() -> Writer { Writer {} }

// Queues a write, or refuses it and changes nothing. A text that has been begun stays the first
// job, since it was due before now and nothing can be added for then.
internal fn Writer.add(edit self, due: Int, write: Write, now: Cycle, screen: Screen, font: Font) {
  claim if fails { identical(self, old self) }

  if due < now { fail WriteError.in_the_past(due) }
  if screen.line_gap == 0 and screen.blank_lines == 0 { fail WriteError.no_free_cycles }
  change = checked(write, screen, font)
  if change is :letters(_, []) { return }
  @jobs.push(Job { due, order: @accepted, change }, is_earlier)
  @accepted += 1
}

internal fn Writer.pending(self) -> Size { @jobs.size }

// The first cycle that the writer wants. It may have passed.
internal fn Writer.next_due(self) -> Cycle? { @jobs.peek()?.due }

// Offers the writer a cycle, and returns whether it took it.
internal fn Writer.step(edit self, edit memory: Memory, now: Cycle) -> Bool {
  claim result == ((old self).next_due() is some(due) and due <= now)
  claim result or identical(memory, old memory)

  job = @jobs.peek() else return false
  if job.due > now { return false }

  match job.change {
    :letters(place, letters) => {
      memory.rows[place.row].letters[place.column + @progress] = letters[@progress]
      @progress += 1
      if @progress < letters.size { return true }
    }
    :link(row, next) => memory.rows[row].next = next
    :cursor(place) => memory.cursor = place
    :scroll(scroll) => memory.scroll = scroll
  }

  @progress = 0
  @jobs.pop(is_earlier)
  true
}

fn is_earlier(a: Job, b: Job) -> Bool { (a.due, a.order) < (b.due, b.order) }

fn checked(write: Write, screen: Screen, font: Font) -> Change fails WriteError {
  match write {
    :text(place, text) => {
      check_cells(place, text.char_count(), screen)
      var letters = List<Tile>()
      for letter in text.chars {
        letters.push(font.tile_of(letter) else fail :no_glyph(letter))
      }

      :letters(place, letters)
    }
    :link(row, next) => {
      check_row(row, screen)
      if next is some(below) { check_row(below, screen) }
      :link(row, next)
    }
    :cursor(cursor) => {
      if cursor is some(place) { check_cells(place, 1, screen) }
      :cursor(cursor)
    }
    :scroll(scroll) => {
      check_row(scroll.top, screen)
      max_right = screen.extra_columns * font.cell.width
      if not (0 <= scroll.down < font.cell.height and 0 <= scroll.right <= max_right) {
        fail :scroll_out_of_range(scroll)
      }

      :scroll(scroll)
    }
  }
}

fn check_row(row: Int, screen: Screen) fails WriteError {
  if not (0 <= row < screen.memory_rows()) { fail :no_such_row(row) }
}

fn check_cells(first: Place, count: Size, screen: Screen) fails WriteError {
  check_row(first.row, screen)
  if not (0 <= first.column <= screen.row_length() - count) { fail :outside_row(first) }
}
