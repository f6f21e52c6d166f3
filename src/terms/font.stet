// What a font's tables hold. Claims use these definitions, which are never compiled.

part of font

// Whether a bitmap fills exactly `count` cells, and the tiles from `first` on have its dots.
spec fn Font.draws(self, first: Int, count: Int, bitmap: [Text]) -> Bool {
  bitmap.size == @slices.size and every y, line in bitmap {
    line.size == count * @cell.width and has_line(@slices[y], first, @cell.width, line.bytes)
  }
}

internal spec fn Font.are_tiles_of(self, tiles: [Tile], letters: [Char]) -> Bool {
  tiles.size == letters.size and every at, letter in letters { @tiles.get(letter) == tiles[at] }
}

spec fn Font.is_dark(self, tile: Tile) -> Bool {
  every line in @slices {
    line.get(tile) is some(slice)
      and every x in 0..@cell.width { not is_inked(slice, @cell.width, x) }
  }
}

spec fn Font.has_drawn_glyph(self, glyph: Glyph) -> Bool {
  @tiles.get(glyph.letter) is some(tile) and @draws(tile, 1, glyph.bitmap)
}

// Whether it has these glyphs, and no other letter but the space.
spec fn Font.has_just_glyphs(self, glyphs: [Glyph]) -> Bool {
  (every glyph in glyphs { @has_drawn_glyph(glyph) }) and every letter: Char {
    @has_glyph(letter) == (letter == ' ' or has_letter(glyphs, letter))
  }
}

// Whether a join fills the cells of two or more of this font's letters.
spec fn Font.can_draw_join(self, join: Join) -> Bool {
  letters = join.letters.chars.remaining()
  letters.size >= 2
    and is_bitmap(join.bitmap, @cell, letters.size)
    and every letter in letters { @has_glyph(letter) }
}

spec fn Font.can_add_joins(self, joins: [Join]) -> Bool {
  every at, join in joins {
    @can_draw_join(join) and every other in 0..at { joins[other].letters != join.letters }
  }
}

spec fn Font.is_join(self, rule: Rule, join: Join) -> Bool {
  @are_tiles_of(rule.letters, join.letters.chars.remaining())
    and @draws(rule.first_tile, rule.letters.size, join.bitmap)
    and @join_tiles.get(join.letters) == rule.first_tile
}

spec fn Font.has_just_joins(self, joins: [Join]) -> Bool {
  @rules.size == joins.size
    and (every at, join in joins { @rules.get(at) is some(rule) and @is_join(rule, join) })
    and every letters: Text {
      @join_tiles.has(letters) == any join in joins { join.letters == letters }
    }
}

spec fn Font.has_strokes(self, strokes: [Text]) -> Bool {
  @strokes.size == strokes.size
    and (every place, name in strokes { @strokes.get(name) is some(stroke) and stroke == place })
    and every name, _ in @strokes { strokes.has(name) }
}

spec fn Font.lists(self, side: Text?) -> Bool {
  if side is some(name) { @strokes.has(name) }
}

spec fn Font.stroke_named(self, side: Text?) -> Stroke? { @strokes.get(try side) }

spec fn Font.shape_named(self, letters: Str) -> Tile? {
  if letters.chars.remaining() is [letter] { @tiles.get(letter) } else { @join_tiles.get(letters) }
}

// Where a form belongs in the table, if the font has its shape and its strokes.
spec fn Font.key_named(self, form: Form) -> FormKey? {
  if not (@lists(form.left) and @lists(form.right)) { return none }
  FormKey {
    shape: try @shape_named(form.letters),
    left: @stroke_named(form.left),
    right: @stroke_named(form.right),
  }
}

spec fn Font.has_drawn_form(self, form: Form) -> Bool {
  @key_named(form) is some(key)
    and @forms.tiles.get(key) is some(tile)
    and @draws(tile, form.letters.chars.remaining().size, form.bitmap)
}

spec fn Font.has_just_forms(self, forms: [Form]) -> Bool {
  @forms.tiles.size == forms.size
    and (every form in forms { @has_drawn_form(form) })
    and every key, _ in @forms.tiles {
      any form in forms { @key_named(form) == key }
    }
}

// Whether every letter and tile of an earlier font is still the same in this one.
spec fn Font.keeps_all_of(self, before: Font) -> Bool {
  @cell == before.cell
    and @slices.size == before.slices.size
    and (every y, line in before.slices { line.is_prefix_of(@slices[y]) })
    and every letter, tile in before.tiles { @tiles.get(letter) == tile }
}

spec fn Font.only_adds_joins_to(self, before: Font) -> Bool {
  @keeps_all_of(before)
    and identical(self, Font { ..before, rules: @rules, join_tiles: @join_tiles, slices: @slices })
}

spec fn Font.only_adds_forms_to(self, before: Font) -> Bool {
  @keeps_all_of(before) and identical(self, Font { ..before, forms: @forms, slices: @slices })
}
