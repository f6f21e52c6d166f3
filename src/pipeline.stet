// The fetch unit, the shaper and the two row buffers. They prepare one row at a time, in whichever
// buffer the beam has finished with.
//
// The fetch unit reads a row's link first, and then its letters. If the beam reaches the row before
// it's ready, the rest is given up, but the link is still read, so that the rows below it are drawn
// in their own places.

import ./automaton { Automaton }
import ./fetches {
  Fetch, additions_add_up, adds_only_from, cursor_in, follow_links, linked_row, span_in,
  with_letters,
}
import ./font { Font, Rule }
import ./forms { Forms }
import ./memory { Memory, Place, Span }
import ./shaper { Shaper, finished_row_is_right }
import ./shapes { Lettering }
import ./strokes { is_shown_as }
import ./tiles { Tile, space }

internal data RowBuffer { cells: List<Tile>, cursor: Size? = none }

// How far a row got. row is its place in memory, or none if the link to it hadn't been read.
internal data Progress { row: Int?, fetched: Size, shaped: Size }

// What the beam finds when it comes to a row of the screen.
internal type Arrival = ready | past_last_row | late(Progress)

// The work on a row whose link has been read, and leads to `next`.
data Filling { next: Int?, fetched: Size = 0, shaper: Shaper }

internal type Pipeline {
  automaton: Automaton,
  pub readonly forms: Forms,
  buffers: [RowBuffer; 2],
  pub readonly cursor: Place? = none,
  pub readonly span: Span? = none,

  // The beam has come to the screen rows before `reached`. Those before `open` have a buffer.
  screen_rows: Size = 0,
  pub readonly reached: Size = 0,
  pub readonly open: Size = 0,

  // The row that's being prepared. `row` is none once the links have run out, and `filling` is
  // none until its link has been read.
  pub readonly screen_row: Size = 0,
  pub readonly row: Int? = none,
  filling: Filling? = none,

  // For claims: the font's joins, and this frame's top row and what has been read from there on.
  pub readonly rules: ProofOnly<List<Rule>>,
  pub readonly top: ProofOnly<Int?> = proof_only(none),
  pub readonly fetches: ProofOnly<List<Fetch>> = proof_only([]),
}
  // The shaper's claims are about lists that code could hold, which have at most 2^48 items.
  claim @automaton.has_joins(@rules) and @rules.size <= 1 << 48
  claim @buffers[0].cells.size == @buffers[1].cells.size

internal fn Pipeline.new(font: Font, row_length: Size) -> Pipeline {
  claim result.is_sound() and result.rules == font.rules and result.row_length() == row_length
  claim identical(result.forms, font.forms)

  buffer = RowBuffer { cells: List.filled(row_length, space) }
  Pipeline {
    automaton: Automaton.new(font),
    forms: font.forms,
    buffers: [buffer, buffer],
    rules: proof_only(font.rules),
  }
}

internal fn Pipeline.start_frame(
  edit self,
  top: Int,
  cursor: Place?,
  span: Span?,
  screen_rows: Size,
) {
  claim @is_sound() and @rules == old @rules and @row_length() == (old self).row_length()
  claim identical(@forms, old @forms)
  claim @top == top and @cursor == cursor and @span == span
  claim @fetches == [] and @reached == 0 and @open <= 2

  @top = proof_only(top)
  @fetches = proof_only([])
  @cursor = cursor
  @span = span
  @screen_rows = screen_rows
  @reached = 0
  @open = min(2, screen_rows)
  @start_row(0, top)
}

// Runs some cycles, in all or none of which the fetch unit has the memory. It returns as soon as
// there's nothing more to do in them.
internal fn Pipeline.run(edit self, memory: Memory, cycles: Size, has_memory: Bool) {
  proved require @is_sound()
  claim @is_sound() and @has_run_from(old self)

  // The buffer under the beam is left alone.
  claim @keeps_buffers_of(old self)

  // What it reads is what memory has, and it reads nothing in another's cycles.
  claim adds_only_from(memory, old @fetches, @fetches)
  claim has_memory or @fetches == old @fetches

  var left = cycles
  while left > 0 and @screen_row < @open and @row is some(row) {
    decreases left
    invariant @is_sound() and @has_run_from(old self)
    invariant adds_only_from(memory, old @fetches, @fetches)
    invariant has_memory or @fetches == old @fetches

    spec before = @fetches
    match @filling {
      none => {
        if not has_memory { return }
        @read_link(memory, row)
        proof additions_add_up(memory, old @fetches, before, @fetches)
        left -= 1
      }
      some(Filling { next, .. }) => {
        finished_in = @fill(memory.rows[row].letters, left, has_memory)
        prove adds_only_from(memory, before, @fetches)
        proof additions_add_up(memory, old @fetches, before, @fetches)
        used = finished_in else return
        @start_row(@screen_row + 1, next)
        left -= used
      }
    }
  }
}

fn Pipeline.read_link(edit self, memory: Memory, row: Int) {
  proved require @is_sound() and @filling is none and @row == row and @screen_row < @open
  claim @is_sound() and @has_run_from(old self)
  claim adds_only_from(memory, old @fetches, @fetches)

  next = memory.rows[row].next
  @fetches = proof_only(@fetches + [Fetch { row, next, letters: [] }])
  if @screen_row < @reached {
    @start_row(@screen_row + 1, next)
  } else {
    edit buffer = @buffers[@screen_row % 2]
    buffer.cursor = if @cursor is some(place) and place.row == row { place.column } else { none }
    span = if @span?.row == row { @span } else { none }
    @filling = Filling { next, shaper: Shaper.new(buffer.cells.size, buffer.cursor, span) }
  }
}

// Fetches and shapes side by side. If that finishes the row, returns how many cycles it took. The
// shaper only sees the letters that were fetched in earlier cycles.
fn Pipeline.fill(edit self, letters: [Tile], cycles: Size, has_memory: Bool) -> Size? {
  spec had = (old self).fetched()

  proved require @is_sound() and @filling is not none
  claim if result is some(used) { used >= 1 }
  claim if result is none { @is_filling() } else { @holds(@screen_row) }
  claim identical(self, Pipeline {
    ..old self,
    buffers: @buffers,
    filling: @filling,
    fetches: @fetches,
  })

  claim @buffers[1 - @screen_row % 2] == (old @buffers)[1 - @screen_row % 2]
    and @row_length() == (old self).row_length()
  claim had <= @fetched() <= letters.size and (has_memory or @fetched() == had)
  claim @fetches == with_letters(old @fetches, letters[had..@fetched()])

  edit filling = @filling else panic("the row's link has been read")
  edit buffer = @buffers[@screen_row % 2]
  length = buffer.cells.size
  before = filling.fetched

  // Nothing is written during these cycles, so their letters can be copied at once.
  after = if has_memory { min(before + cycles, length) } else { before }
  buffer.cells[before..after].copy_from(letters[before..after])
  filling.fetched = after
  @fetches = proof_only(with_letters(@fetches, letters[before..after]))
  spec known = @fetches[@screen_row].letters

  // A local copy stays in registers.
  var shaper = filling.shaper
  for cycle in 0..cycles {
    invariant shaper.is_shaping(@automaton, @rules, @forms, known, buffer.cells)
      and shaper.cursor == filling.shaper.cursor
      and shaper.span == filling.shaper.span

    if shaper.is_waiting(after) { break }
    shaper.step(@automaton, @forms, edit buffer.cells, min(before + cycle, after))
    if shaper.shaped == length {
      proof finished_row_is_right(shaper, @automaton, @rules, @forms, known, buffer.cells)
      return cycle + 1
    }
  }

  filling.shaper = shaper
  none
}

// The beam comes to the next row of the screen. This is that row's deadline.
internal fn Pipeline.arrive(edit self) -> Arrival {
  proved require @is_sound()
  claim @is_sound()
    and @goes_on_from(old self)
    and @reached == old @reached + 1
    and @open == old @open
  claim @fetches == old @fetches

  // A row is only drawn if it's whole, and only left out unreported if the links have ended.
  claim match result {
    :ready => @keeps(old @reached)
    :past_last_row => @row is none and @screen_row <= old @reached
    :late(progress) => old @screen_row <= old @reached
      and progress.row == linked_row(@top, @fetches[..old @screen_row], old @reached)
  }

  wanted = @reached
  @reached += 1
  if @screen_row > wanted { return :ready }
  if @row is none { return :past_last_row }

  row = if @screen_row == wanted { @row } else { none }
  filling = @filling else return :late(Progress { row, fetched: 0, shaped: 0 })
  progress = Progress { row, fetched: filling.fetched, shaped: filling.shaper.shaped }
  @start_row(@screen_row + 1, filling.next)
  :late(progress)
}

// The buffer of a row that was ready, until the beam leaves that row.
internal fn Pipeline.buffer(self, screen_row: Size) -> read RowBuffer { @buffers[screen_row % 2] }

// The beam has drawn its row's last line, which frees a buffer.
internal fn Pipeline.leave(edit self) {
  proved require @is_sound()
  claim @is_sound() and identical(self, Pipeline { ..old self, open: @open })

  @open = min(@reached + 2, @screen_rows)
}

fn Pipeline.start_row(edit self, screen_row: Size, row: Int?) {
  @screen_row = screen_row
  @row = row
  @filling = none
}

// The claims above use these definitions, which are never compiled.

internal spec fn Pipeline.row_length(self) -> Int { @buffers[0].cells.size }

spec fn Pipeline.fetched(self) -> Int { @filling?.fetched else 0 }

// Whether the rows that have been read follow the links, each that's waiting for the beam is whole
// in its buffer, and the one after those is on its way.
internal spec fn Pipeline.is_sound(self) -> Bool {
  @screen_row <= @open <= min(@reached + 2, @screen_rows)
    and follow_links(@top, @fetches)
    and @row == linked_row(@top, @fetches, @screen_row)
    and (every screen_row in @reached..@screen_row { @holds(screen_row) })
    and if @filling is none {
      @fetches.size == @screen_row
    } else {
      @reached <= @screen_row < @open and @fetches.size == @screen_row + 1 and @is_filling()
    }
}

// Whether a screen row's buffer has the cursor and all the shapes of the letters that were read.
internal spec fn Pipeline.holds(self, screen_row: Int) -> Bool {
  fetch = @fetches.get(screen_row) else return false
  buffer = @buffers[screen_row % 2]
  buffer.cursor == cursor_in(@cursor, fetch.row)
    and is_shown_as(
      Lettering {
        rules: @rules,
        letters: fetch.letters,
        cursor: buffer.cursor,
        span: span_in(@span, fetch.row),
      },
      @forms,
      buffer.cells,
    )
}

// Whether the shaper is on its way to that, for the row that's being prepared.
spec fn Pipeline.is_filling(self) -> Bool {
  Filling { next, fetched, shaper } = @filling else return false
  fetch = @fetches.get(@screen_row) else return false
  buffer = @buffers[@screen_row % 2]
  buffer.cursor == cursor_in(@cursor, fetch.row)
    and next == fetch.next
    and shaper.cursor == buffer.cursor
    and shaper.span == span_in(@span, fetch.row)
    and shaper.row_length == buffer.cells.size
    and fetch.letters.size == fetched <= buffer.cells.size
    and shaper.is_shaping(@automaton, @rules, @forms, fetch.letters, buffer.cells)
}

// Whether this is later in the same frame. Rows that were done with stay as they were read, and
// links that had ended stay so.
internal spec fn Pipeline.goes_on_from(self, before: Pipeline) -> Bool {
  @rules == before.rules
    and identical(@forms, before.forms)
    and @row_length() == before.row_length()
    and @top == before.top
    and @cursor == before.cursor
    and @span == before.span
    and before.screen_row <= @screen_row
    and (every screen_row in 0..before.screen_row {
      @fetches.get(screen_row) == before.fetches.get(screen_row)
    })
    and if before.row is none { @row is none and @screen_row == before.screen_row }
}

// Whether each finished row's buffer is as it was, unless the beam has left that row.
internal spec fn Pipeline.keeps_buffers_of(self, before: Pipeline) -> Bool {
  every screen_row in max(before.open - 2, 0)..before.screen_row {
    @buffers[screen_row % 2] == before.buffers[screen_row % 2]
  }
}

// Whether cycles have been run since `before`, while the beam stayed on its row.
internal spec fn Pipeline.has_run_from(self, before: Pipeline) -> Bool {
  @goes_on_from(before)
    and @keeps_buffers_of(before)
    and @reached == before.reached
    and @open == before.open
}

// Whether a row is whole in its buffer, which no other row may have until the beam leaves it.
internal spec fn Pipeline.keeps(self, screen_row: Int) -> Bool {
  @open - 2 <= screen_row < @screen_row and @holds(screen_row)
}
