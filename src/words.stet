// What a write should do to memory, as a list of words that each take one cycle. Claims use these
// definitions, which are never compiled.

import ./font { Font }
import ./memory { Memory, Place, Row, Scroll, Span }
import ./screen { Screen }
import ./tiles { Tile, space }
import ./writes { Write }

// Unlike a spec type's, these numbers are known to fit in memory.
pub data Link { row: Int, next: Int? }

pub spec type Store =
  | letter(Int, Int, Tile)  // A row, a column and what goes there.
  | link(Link)
  | cursor(Place?)
  | scroll(Scroll)
  | plain_span(Span?)

pub spec data Word { due: Int, store: Store }

// Whether a write stays within the memory and the font.
pub spec fn is_valid(write: Write, screen: Screen, font: Font) -> Bool {
  rows = screen.rows + screen.extra_rows
  columns = screen.columns + screen.extra_columns
  match write {
    :text(place, text) => 0 <= place.row < rows
      and 0 <= place.column <= columns - text.chars.remaining().size
      and every letter in text.chars.remaining() { font.has_glyph(letter) }
    :link(row, next) => 0 <= row < rows and 0 <= (next else 0) < rows
    :cursor(cursor) => if cursor is some(place) {
      0 <= place.row < rows and 0 <= place.column < columns
    } else {
      true
    }
    :scroll(scroll) => 0 <= scroll.top < rows
      and 0 <= scroll.down < font.cell.height
      and 0 <= scroll.right <= screen.extra_columns * font.cell.width
    :plain_span(none) => true
    :plain_span(some(span)) =>
      0 <= span.row < rows and 0 <= span.column < span.column + span.cells <= columns
  }
}

pub spec fn words_of(due: Int, write: Write, font: Font) -> List<Word> {
  match write {
    :text(place, text) => {
      letters = text.chars.remaining()
      range_list(0, letters.size).map(at => Word {
        due,
        store: :letter(
          place.row,
          place.column + at,
          font.tile_of(letters.get(at) else ' ') else space,
        ),
      })
    }
    :link(row, next) => [Word { due, store: :link(Link { row, next }) }]
    :cursor(place) => [Word { due, store: :cursor(place) }]
    :scroll(scroll) => [Word { due, store: :scroll(scroll) }]
    :plain_span(span) => [Word { due, store: :plain_span(span) }]
  }
}

// Whether its rows are full of spaces and linked in order, with no cursor, span or scroll.
internal spec fn is_fresh(memory: Memory, screen: Screen) -> Bool {
  memory.rows.size == screen.rows + screen.extra_rows
    and memory.cursor is none
    and memory.span is none
    and memory.scroll == Scroll { top: 0, down: 0, right: 0 }
    and every at, row in memory.rows {
      row.letters.size == screen.columns + screen.extra_columns
        and (every letter in row.letters { letter == space })
        and if at + 1 < memory.rows.size {
          row.next is some(next) and next == at + 1
        } else {
          row.next is none
        }
    }
}

// The memory after one word has landed.
internal spec fn stored(memory: Memory, store: Store) -> Memory {
  match store {
    :letter(row, column, tile) => {
      before = memory.rows.get(row) else return memory
      if not (0 <= column < before.letters.size) { return memory }
      after = Row { ..before, letters: before.letters.with_item_at(column, tile) }
      Memory { ..memory, rows: memory.rows.with_item_at(row, after) }
    }
    :link(Link { row, next }) => {
      before = memory.rows.get(row) else return memory
      Memory { ..memory, rows: memory.rows.with_item_at(row, Row { ..before, next }) }
    }
    :cursor(cursor) => Memory { ..memory, cursor }
    :scroll(scroll) => Memory { ..memory, scroll }
    :plain_span(span) => Memory { ..memory, span }
  }
}

// The memory after some words have landed, one after another.
internal spec fn all_stored(memory: Memory, words: [Word]) -> Memory {
  last = words.last() else return memory
  stored(all_stored(memory, words[..words.size - 1]), last.store)
}

pub spec fn are_in_time_order(words: [Word]) -> Bool {
  every j, later in words {
    every i in 0..j { words[i].due <= later.due }
  }
}

pub proof fn insertion_keeps_time_order(landed: [Word], waiting: [Word], added: [Word], due: Int) {
  spec early = waiting.filter(word => word.due <= due)
  spec late = waiting.filter(word => word.due > due)

  require are_in_time_order(landed + waiting)
  require every word in landed { word.due <= due }
  require every word in added { word.due == due }

  claim are_in_time_order(landed + (early + added + late))
}
