// Which strokes connect a row's shapes, and so which form each is drawn in. Claims use these
// definitions, which are never compiled.
//
// The shapes themselves come from shapes.stet, which knows nothing of forms.

import ./forms { FormKey, Forms, Stroke }
import ./shapes { Lettering, is_clear, shapes_abut }
import ./tiles { Tile }

// Whether the left shape, entered by `given`, can leave by a stroke, and the right one can end on
// it.
pub spec fn fits(forms: Forms, left: Tile, given: Stroke?, right: Tile, stroke: Stroke) -> Bool {
  forms.tiles.has(FormKey { shape: left, left: given, right: stroke })
    and forms.tiles.has(FormKey { shape: right, left: stroke, right: none })
}

// The first listed stroke that fits.
pub spec fn first_fit(forms: Forms, left: Tile, given: Stroke?, right: Tile) -> Stroke? {
  opaque

  claim if result is some(first) { fits(forms, left, given, right, first) }
  claim every stroke: Stroke {
    if fits(forms, left, given, right, stroke) { result is some(first) and first <= stroke }
  }

  first_fit_below(forms, left, given, right, 1 << 32)
}

spec fn first_fit_below(
  forms: Forms,
  left: Tile,
  given: Stroke?,
  right: Tile,
  limit: Int,
) -> Stroke? {
  decreases limit
  claim if result is some(first) { first < limit and fits(forms, left, given, right, first) }
  claim every stroke: Stroke {
    if stroke < limit and fits(forms, left, given, right, stroke) {
      result is some(first) and first <= stroke
    }
  }

  if limit <= 0 { return none }
  if first_fit_below(forms, left, given, right, limit - 1) is some(first) { return first }
  if limit <= 1 << 32 and fits(forms, left, given, right, u32(limit - 1)) {
    u32(limit - 1)
  } else {
    none
  }
}

// The stroke on the left of the shape that starts at `from`.
pub spec fn stroke_into(row: Lettering, forms: Forms, from: Int) -> Stroke? {
  decreases from

  if from <= 0
      or from >= row.letters.size
      or not is_clear(row.cursor, row.span, from - 1, from + 1) {
    return none
  }

  before = row.shape_start(from - 1)
  first_fit(forms, row.shape_at(before), stroke_into(row, forms, before), row.shape_at(from))
}

// The form of the shape that starts at `from`.
pub spec fn form_at(row: Lettering, forms: Forms, from: Int) -> FormKey {
  FormKey {
    shape: row.shape_at(from),
    left: stroke_into(row, forms, from),
    right: stroke_into(row, forms, row.shape_end(from)),
  }
}

pub spec fn is_plain(form: FormKey) -> Bool { form.left is none and form.right is none }

pub spec fn first_tile_of(forms: Forms, form: FormKey) -> Tile {
  if is_plain(form) { form.shape } else { forms.tiles.get(form) else 0 }
}

// The tile that a cell shows.
pub spec fn shown_tile(row: Lettering, forms: Forms, column: Int) -> Int {
  from = row.shape_start(column)
  first_tile_of(forms, form_at(row, forms, from)) + column - from
}

// Whether these are the tiles of the whole row.
pub spec fn is_shown_as(row: Lettering, forms: Forms, tiles: [Tile]) -> Bool {
  tiles.size == row.letters.size
    and every column, tile in tiles { tile == shown_tile(row, forms, column) }
}

// The definitions above could be wrong too. These say what a designer would never want of them.

// Whether the cells of the shape at `from` show all of this form of it, and the font has that form.
spec fn shows_form(row: Lettering, forms: Forms, from: Int, form: FormKey) -> Bool {
  first_tile =
    (if is_plain(form) { some(form.shape) } else { forms.tiles.get(form) }) else return false
  form.shape == row.tile_at(from) and every column in from..row.shape_end(from) {
    shown_tile(row, forms, column) == first_tile + column - from
  }
}

// Each shape stays the letter or join that it is without forms, whole and in the same cells.
pub proof fn forms_move_nothing(row: Lettering, forms: Forms, from: Int) {
  require 0 <= from < row.letters.size, row.shape_start(from) == from
  claim shows_form(row, forms, from, form_at(row, forms, from))

  shapes_abut(row, from)
}

// A shape's form has a stroke on its right exactly when the next one's has it on its left. None
// passes either end of the row.
pub proof fn no_stroke_dangles(row: Lettering, forms: Forms, from: Int) {
  spec form = form_at(row, forms, from)
  spec next = row.shape_end(from)

  require 0 <= from < row.letters.size, row.shape_start(from) == from

  claim shows_form(row, forms, from, form) and (from > 0 or form.left is none)
  claim if next < row.letters.size {
    shows_form(row, forms, next, form_at(row, forms, next))
      and form.right == form_at(row, forms, next).left
  } else {
    form.right is none
  }

  shapes_abut(row, from)
  forms_move_nothing(row, forms, from)
}

// The cursor's cell shows its own letter, with no strokes.
pub proof fn cursor_is_plain(row: Lettering, forms: Forms, column: Size) {
  require row.cursor == column, column < row.letters.size
  claim shown_tile(row, forms, column) == row.letters[column]
  claim row.shape_start(column) == column and is_plain(form_at(row, forms, column))
}

// So does each cell of the span, and no shape reaches into it from either side.
pub proof fn span_is_plain(row: Lettering, forms: Forms, column: Size) {
  require row.span is some(span) and span.column <= column < span.column + span.cells
  require column < row.letters.size

  claim shown_tile(row, forms, column) == row.letters[column]
  claim row.shape_start(column) == column and row.shape_end(column) == column + 1
  claim is_plain(form_at(row, forms, column))
}

// A font with no forms shows its plain letters and joins.
pub proof fn no_forms_change_nothing(row: Lettering, forms: Forms, column: Size) {
  require forms.tiles.is_empty(), column < row.letters.size
  claim shown_tile(row, forms, column) == row.tile_at(column)
}
