// A typeface that has been checked, in the tables that the console reads.

part font/glyphs, font/joins, font/strokes, font/forms, terms/font, proofs/font

import ./acceptance {
  are_good_forms, are_good_glyphs, are_good_joins, are_good_strokes, has_ending, has_letter,
  have_endings, is_bitmap, is_form_of, is_good_form, is_listed, is_shape,
}
import ./dots { are_whole_tiles, has_line, is_inked }
import ./font_error { FontError }
import ./forms { FormKey, Forms, Stroke }
import ./tiles { Tile, cut_bitmap, space }
import ./typeface { Cell, Form, Glyph, Join }

// A join in terms of tiles. Its cells are the tiles from first_tile on, one for each letter.
pub data Rule { letters: List<Tile>, first_tile: Tile }

pub type Font {
  pub readonly cell: Cell,
  tiles: Map<Char, Tile>,
  internal readonly rules: List<Rule>,
  internal readonly forms: Forms = Forms.new(),

  // What a form's names stand for: each join's first tile, and each stroke's place in the list.
  join_tiles: Map<Text, Tile> = Map(),
  strokes: Map<Text, Stroke> = Map(),

  // slices[line][tile] is one line of one tile, with its rightmost dot in the lowest bit. A scan
  // line reads the same line of many tiles, so those are kept together.
  internal readonly slices: List<List<u32>>,
}
  // Every tile has all of its lines, and no dot outside its cell.
  claim are_whole_tiles(@slices, @cell)

  // No two letters have the same tile, so a join can't take one for the other.
  claim every letter, tile in @tiles {
    tile < @slices[0].size and every other: Char { other == letter or @tiles.get(other) != tile }
  }

  // Nor does a join have the tile of a letter or of another join, so none gets another's forms.
  claim every letters, tile in @join_tiles {
    tile < @slices[0].size
      and (every letter: Char { @tiles.get(letter) != tile })
      and every other: Text { other == letters or @join_tiles.get(other) != tile }
  }

  // No two strokes have the same place in the list.
  claim every name, stroke in @strokes {
    stroke < @strokes.size and every other: Text { other == name or @strokes.get(other) != stroke }
  }

// The space is blank, unless it's one of the glyphs. The strokes are in order of preference, and
// the order of the joins and of the forms doesn't matter.
pub fn Font.new(
  cell: Cell,
  glyphs: [Glyph],
  joins: [Join],
  strokes: [Text] = [],
  forms: [Form] = [],
) -> Font fails FontError {
  claim succeeds
    == (are_good_glyphs(cell, glyphs)
      and are_good_joins(cell, glyphs, joins)
      and are_good_strokes(strokes)
      and are_good_forms(cell, forms)
      and have_endings(forms)
      and every form in forms {
        is_shape(glyphs, joins, form.letters)
          and is_listed(strokes, form.left)
          and is_listed(strokes, form.right)
      })

  // The font has just these glyphs and joins, and the space, dot for dot.
  claim if succeeds {
    result.cell == cell and result.has_just_glyphs(glyphs) and result.has_just_joins(joins)
  }

  // It has just these forms, dot for dot, and each stroke has its place in the list.
  claim if succeeds { result.has_just_forms(forms) and result.has_strokes(strokes) }

  // Fresh memory shows as spaces, which are dark unless the font draws them.
  claim if succeeds {
    result.tiles.get(' ') == space and (has_letter(glyphs, ' ') or result.is_dark(space))
  }

  var font = Font { cell, tiles: Map(), rules: [], slices: List.filled(cell.height, List<u32>()) }
  font.add_glyphs(glyphs)
  font.add_joins(joins)
  font.add_strokes(strokes)
  prove every form in forms {
    (font.shape_named(form.letters) is not none) == is_shape(glyphs, joins, form.letters)
  }

  prove every form in forms {
    font.lists(form.left) == is_listed(strokes, form.left)
      and font.lists(form.right) == is_listed(strokes, form.right)
  }

  font.add_forms(forms)
  font
}

pub fn Font.has_glyph(self, letter: Char) -> Bool { @tiles.has(letter) }

internal fn Font.tile_of(self, letter: Char) -> Tile? { @tiles.get(letter) }

// Adds a tile for each of a bitmap's letters, and returns the first.
fn Font.add_tiles(edit self, letters: Str, bitmap: [Text]) -> Tile fails FontError {
  claim @keeps_all_of(old self) and identical(self, Font { ..old self, slices: @slices })
  claim succeeds == is_bitmap(bitmap, @cell, letters.char_count())
  claim if succeeds {
    result == (old @slices)[0].size
      and @slices[0].size == result + letters.char_count()
      and @draws(result, letters.char_count(), bitmap)
  }

  cut_bitmap(letters, bitmap, @cell, edit @slices)
}
