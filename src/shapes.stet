// What a row of letters should look like, in terms of a font's joins. Claims use these definitions,
// which are never compiled.

import ./font { Rule }
import ./memory { Span }
import ./tiles { Tile }

// The first tile of the join that has exactly these letters.
pub spec fn find_join(rules: [Rule], letters: [Tile]) -> Tile? {
  claim (result is none) == every rule in rules { rule.letters != letters }
  claim if result is some(tile) {
    any rule in rules { rule.letters == letters and rule.first_tile == tile }
  }

  last = rules.last() else return none
  if last.letters == letters { return last.first_tile }
  find_join(rules[..rules.size - 1], letters)
}

// Whether the cells from..to have neither the cursor nor any of the plain span.
pub spec fn is_clear(cursor: Int?, span: Span?, from: Int, to: Int) -> Bool {
  not (cursor is some(column) and from <= column < to)
    and not (span is some(plain) and max(from, plain.column) < min(to, plain.column + plain.cells))
}

// A row's letters, with the joins, the cursor and the span that decide their shapes.
pub spec data Lettering { rules: List<Rule>, letters: List<Tile>, cursor: Int?, span: Span? }

// The first tile of the join that may be drawn in exactly the cells from..to.
pub spec fn Lettering.join_in(self, from: Int, to: Int) -> Tile? {
  if not (0 <= from < to <= @letters.size) { return none }
  if not is_clear(@cursor, @span, from, to) { return none }
  find_join(@rules, @letters[from..to])
}

// Where the longest join that starts at `from` ends, up to `limit`. With none, it's the next cell.
pub spec fn Lettering.longest_end(self, from: Int, limit: Int) -> Int {
  decreases limit - from
  claim from < result <= max(limit, from + 1)
  claim result == from + 1 or @join_in(from, result) is not none
  claim every further in result + 1..=limit { @join_in(from, further) is none }

  if limit <= from + 1 { return from + 1 }
  if @join_in(from, limit) is not none { limit } else { @longest_end(from, limit - 1) }
}

pub spec fn Lettering.shape_end(self, from: Int) -> Int { @longest_end(from, @letters.size) }

// Where the shape that covers a column starts. From the left, each starts where the last one ends.
pub spec fn Lettering.shape_start(self, column: Int) -> Int {
  decreases column
  claim if column >= 0 { 0 <= result <= column < @shape_end(result) }

  if column <= 0 { return 0 }
  earlier = @shape_start(column - 1)
  if column < @shape_end(earlier) { earlier } else { column }
}

// The first tile of the join or letter that starts at `from`, which stands for that shape.
pub spec fn Lettering.shape_at(self, from: Int) -> Tile {
  @join_in(from, @shape_end(from)) else @letters.get(from) else 0
}

// The tile that a cell has in its shape's plain form.
pub spec fn Lettering.tile_at(self, column: Int) -> Int {
  from = @shape_start(column)
  match @join_in(from, @shape_end(from)) {
    some(first_tile) => first_tile + column - from
    none => @letters.get(column) else 0
  }
}

// The definitions above could be wrong too. These say what a designer would never want of them.

// No shape starts inside another, and no cell is left between two.
pub proof fn shapes_abut(row: Lettering, from: Int) {
  require 0 <= from, row.shape_start(from) == from
  claim every column in from..row.shape_end(from) { row.shape_start(column) == from }
  claim row.shape_start(row.shape_end(from)) == row.shape_end(from)
}

// Where a shape starts, no join that matches there is longer, unless it would cover the cursor or a
// cell of the span.
pub proof fn longest_join_wins(row: Lettering, from: Int, rule: Rule) {
  spec to = from + rule.letters.size

  require 0 <= from < to <= row.letters.size,
    row.letters[from..to] == rule.letters,
    row.rules.has(rule)
  require is_clear(row.cursor, row.span, from, to)

  claim row.shape_end(from) >= to and row.join_in(from, row.shape_end(from)) is not none
}

// A cell has its own letter, or its part of a join that's drawn whole, on its letters, in this row.
pub proof fn joins_are_whole(row: Lettering, column: Int) {
  spec from = row.shape_start(column)
  spec to = row.shape_end(from)

  require 0 <= column < row.letters.size

  claim 0 <= from <= column < to <= row.letters.size
  claim (to == from + 1 and row.tile_at(column) == row.letters[column]) or any rule in row.rules {
    rule.letters == row.letters[from..to]
      and every cell in from..to { row.tile_at(cell) == rule.first_tile + cell - from }
  }

  shapes_abut(row, from)
}

// The cursor's cell shows its own letter.
pub proof fn cursor_is_never_hidden(row: Lettering, column: Size) {
  require row.cursor == column, column < row.letters.size
  claim row.tile_at(column) == row.letters[column]
}
