// A record of what the fetch unit reads in a frame. Only claims use it, so it's never compiled and
// takes no memory.

import ./memory { Memory, Place, Span }
import ./tiles { Tile }

// A row of the screen whose link has been read, with the letters that have been read so far.
pub spec data Fetch { row: Int, next: Int?, letters: List<Tile> }

// The record after some more letters of its last row have been read.
pub spec fn with_letters(fetches: [Fetch], letters: [Tile]) -> List<Fetch> {
  last = fetches.last() else return []
  fetches.with_item_at(fetches.size - 1, Fetch { ..last, letters: last.letters + letters })
}

// The cursor's column, if it's in this row of memory.
pub spec fn cursor_in(cursor: Place?, row: Int) -> Int? {
  place = try cursor
  if place.row == row { place.column } else { none }
}

// The plain span, if it's in this row of memory.
pub spec fn span_in(span: Span?, row: Int) -> Span? {
  if span is some(plain) and plain.row == row { plain } else { none }
}

// The row of memory that the links put at a row of the screen. It's none once they've ended.
pub spec fn linked_row(top: Int?, fetches: [Fetch], screen_row: Int) -> Int? {
  if screen_row == 0 { top } else { fetches.get(screen_row - 1)?.next }
}

// Whether each row is the one that the link above it led to.
pub spec fn follow_links(top: Int?, fetches: [Fetch]) -> Bool {
  every screen_row, fetch in fetches { linked_row(top, fetches, screen_row) == fetch.row }
}

// Whether `after` is `before` and some more links and letters, which are those that memory has.
internal spec fn adds_only_from(memory: Memory, before: [Fetch], after: [Fetch]) -> Bool {
  before.size <= after.size
    and every screen_row, fetch in after { fetch.goes_on_from(memory, before.get(screen_row)) }
}

internal spec fn Fetch.goes_on_from(self, memory: Memory, before: Fetch?) -> Bool {
  known = before?.letters else []
  has_link = match before {
    some(earlier) => @row == earlier.row and @next == earlier.next
    none => memory.rows.get(@row) is some(stored) and stored.next == @next
  }

  has_link and known.is_prefix_of(@letters) and every column in known.size..@letters.size {
    memory.rows.get(@row) is some(stored) and stored.letters.get(column) == @letters[column]
  }
}

internal proof fn additions_add_up(
  memory: Memory,
  first: [Fetch],
  second: [Fetch],
  third: [Fetch],
) {
  claim if adds_only_from(memory, first, second) and adds_only_from(memory, second, third) {
    adds_only_from(memory, first, third)
  }
}
