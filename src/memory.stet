// The console's memory: linked rows of letters, the cursor, the scroll and the plain span.

import ./screen { Screen }
import ./tiles { Tile, space }

// A cell in memory. Rows and columns count from 0.
pub data Place { row: Int, column: Int }

// What's at the screen's top left corner: a row of memory, and how many dots are cut off its top
// and its left. down is less than a cell's height. To scroll further, make the next row the top.
pub data Scroll { top: Int = 0, down: Int = 0, right: Int = 0 }

// Some neighboring cells in a row of memory, from `column` on.
pub data Span { row: Int, column: Int, cells: Int }

internal data Row { next: Int?, letters: List<Tile> }

internal data Memory {
  rows: List<Row>,
  cursor: Place? = none,
  scroll: Scroll = Scroll {},
  span: Span? = none,
}

// The rows start out full of spaces, and linked in order.
internal fn Memory.new(screen: Screen) -> Memory {
  count = screen.memory_rows()
  rows = List.filled_by(count, row => Row {
    next: if row + 1 < count { row + 1 } else { none },
    letters: List.filled(screen.row_length(), space),
  })

  Memory { rows }
}
