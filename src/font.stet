// A typeface that has been checked, in the tables that the console reads.

part proofs/font

import ./acceptance {
  are_good_forms, are_good_glyphs, are_good_joins, are_good_strokes, has_ending, has_letter,
  have_endings, is_bitmap, is_form_of, is_good_form, is_listed, is_shape,
}
import ./dots { are_whole_tiles, has_line, is_inked }
import ./font_error { FontError }
import ./forms { FormKey, Forms, Stroke }
import ./tiles { Tile, cut_bitmap, space }
import ./typeface { Cell, Form, Glyph, Join }

// A join in terms of tiles. Its cells are the tiles from first_tile on, one for each letter.
pub data Rule { letters: List<Tile>, first_tile: Tile }

pub type Font {
  pub readonly cell: Cell,
  tiles: Map<Char, Tile>,
  internal readonly rules: List<Rule>,
  internal readonly forms: Forms = Forms.new(),

  // What a form's names stand for: each join's first tile, and each stroke's place in the list.
  join_tiles: Map<Text, Tile> = Map(),
  strokes: Map<Text, Stroke> = Map(),

  // slices[line][tile] is one line of one tile, with its rightmost dot in the lowest bit. A scan
  // line reads the same line of many tiles, so those are kept together.
  internal readonly slices: List<List<u32>>,
}
  // Every tile has all of its lines, and no dot outside its cell.
  claim are_whole_tiles(@slices, @cell)

  // No two letters have the same tile, so a join can't take one for the other.
  claim every letter, tile in @tiles {
    tile < @slices[0].size and every other: Char { other == letter or @tiles.get(other) != tile }
  }

  // Nor does a join have the tile of a letter or of another join, so none gets another's forms.
  claim every letters, tile in @join_tiles {
    tile < @slices[0].size
      and (every letter: Char { @tiles.get(letter) != tile })
      and every other: Text { other == letters or @join_tiles.get(other) != tile }
  }

  // No two strokes have the same place in the list.
  claim every name, stroke in @strokes {
    stroke < @strokes.size and every other: Text { other == name or @strokes.get(other) != stroke }
  }

// The space is blank, unless it's one of the glyphs. The strokes are in order of preference, and
// the order of the joins and of the forms doesn't matter.
pub fn Font.new(
  cell: Cell,
  glyphs: [Glyph],
  joins: [Join],
  strokes: [Text] = [],
  forms: [Form] = [],
) -> Font fails FontError {
  claim succeeds
    == (are_good_glyphs(cell, glyphs)
      and are_good_joins(cell, glyphs, joins)
      and are_good_strokes(strokes)
      and are_good_forms(cell, forms)
      and have_endings(forms)
      and every form in forms {
        is_shape(glyphs, joins, form.letters)
          and is_listed(strokes, form.left)
          and is_listed(strokes, form.right)
      })

  // The font has just these glyphs and joins, and the space, dot for dot.
  claim if succeeds {
    result.cell == cell and result.has_just_glyphs(glyphs) and result.has_just_joins(joins)
  }

  // It has just these forms, dot for dot, and each stroke has its place in the list.
  claim if succeeds { result.has_just_forms(forms) and result.has_strokes(strokes) }

  // Fresh memory shows as spaces, which are dark unless the font draws them.
  claim if succeeds {
    result.tiles.get(' ') == space and (has_letter(glyphs, ' ') or result.is_dark(space))
  }

  var font = Font { cell, tiles: Map(), rules: [], slices: List.filled(cell.height, List<u32>()) }
  font.add_glyphs(glyphs)
  font.add_joins(joins)
  font.add_strokes(strokes)
  prove every form in forms {
    (font.shape_named(form.letters) is not none) == is_shape(glyphs, joins, form.letters)
  }

  prove every form in forms {
    font.lists(form.left) == is_listed(strokes, form.left)
      and font.lists(form.right) == is_listed(strokes, form.right)
  }

  font.add_forms(forms)
  font
}

pub fn Font.has_glyph(self, letter: Char) -> Bool { @tiles.has(letter) }

internal fn Font.tile_of(self, letter: Char) -> Tile? { @tiles.get(letter) }

fn Font.add_glyphs(edit self, glyphs: [Glyph]) fails FontError {
  proved require @tiles.is_empty() and @slices[0].is_empty()
  claim identical(self, Font { ..old self, tiles: @tiles, slices: @slices })
  claim succeeds == are_good_glyphs(@cell, glyphs)
  claim if succeeds { @has_just_glyphs(glyphs) }
  claim if succeeds {
    @tiles.get(' ') == space and (has_letter(glyphs, ' ') or @is_dark(space))
  }

  blank = List.filled(@cell.height, ".".repeat(@cell.width))
  if not glyphs.any(glyph => glyph.letter == ' ') {
    @add_glyph(Glyph { letter: ' ', bitmap: blank })
  }

  // The space goes first, so that it gets its fixed tile.
  in_order = glyphs.sorted_by(each => each.letter != ' ')
  for done, glyph in in_order {
    invariant identical(self, Font { ..old self, tiles: @tiles, slices: @slices })
    invariant are_good_glyphs(@cell, in_order[..done])
    invariant every earlier in in_order[..done] { @has_drawn_glyph(earlier) }
    invariant every letter: Char {
      @has_glyph(letter)
        == (has_letter(in_order[..done], letter) or (letter == ' ' and not has_letter(glyphs, ' ')))
    }

    invariant has_letter(glyphs, ' ') or @is_dark(space)
    invariant if done == 0 and has_letter(glyphs, ' ') {
      @slices[0].size == 0
    } else {
      @tiles.get(' ') == space
    }

    @add_glyph(glyph)
  }
}

fn Font.add_glyph(edit self, glyph: Glyph) fails FontError {
  claim @keeps_all_of(old self)
    and identical(self, Font { ..old self, tiles: @tiles, slices: @slices })
  claim succeeds == (not (old self).has_glyph(glyph.letter) and is_bitmap(glyph.bitmap, @cell, 1))
  claim if succeeds {
    @has_drawn_glyph(glyph)
      and @tiles.get(glyph.letter) is some(tile)
      and tile == (old @slices)[0].size
  }

  claim every letter: Char {
    letter == glyph.letter or @has_glyph(letter) == (old self).has_glyph(letter)
  }

  if @has_glyph(glyph.letter) { fail :drawn_twice("{glyph.letter}") }
  tile = @add_tiles("{glyph.letter}", glyph.bitmap)
  @tiles[glyph.letter] = tile
}

fn Font.add_joins(edit self, joins: [Join]) fails FontError {
  proved require @rules.is_empty() and @join_tiles.is_empty()
  claim @only_adds_joins_to(old self)
  claim succeeds == (old self).can_add_joins(joins)
  claim if succeeds { @has_just_joins(joins) }

  for done, join in joins {
    invariant @only_adds_joins_to(old self)
    invariant (old self).can_add_joins(joins[..done]) and @has_just_joins(joins[..done])

    @add_join(join)
  }
}

fn Font.add_join(edit self, join: Join) fails FontError {
  claim @only_adds_joins_to(old self)
  claim every other: Text {
    other == join.letters or @join_tiles.get(other) == (old @join_tiles).get(other)
  }

  claim succeeds == (not (old @join_tiles).has(join.letters) and @can_draw_join(join))
  claim if succeeds {
    @rules.last() is some(rule) and @rules == old @rules + [rule] and @is_join(rule, join)
  }

  if @join_tiles.has(join.letters) { fail :drawn_twice(join.letters) }

  var letters = List<Tile>()
  for done, letter in join.letters.char_list() {
    invariant @are_tiles_of(letters, join.letters.char_list()[..done])

    letters.push(@tile_of(letter) else fail :join_lacks_glyph(join.letters, letter))
  }

  if letters.size < 2 { fail :join_too_short(join.letters) }
  first_tile = @add_tiles(join.letters, join.bitmap)
  @rules.push(Rule { letters, first_tile })
  @join_tiles[join.letters] = first_tile
}

fn Font.add_strokes(edit self, strokes: [Text]) fails FontError {
  proved require @strokes.is_empty()
  claim identical(self, Font { ..old self, strokes: @strokes })
  claim succeeds == are_good_strokes(strokes)
  claim if succeeds { @has_strokes(strokes) }

  for place, name in strokes {
    invariant are_good_strokes(strokes[..place]) and @has_strokes(strokes[..place])

    if name == "-" { fail :stroke_named_dash }
    if @strokes.has(name) { fail :stroke_listed_twice(name) }
    @strokes[name] = u32(place)
  }
}

fn Font.add_forms(edit self, forms: [Form]) fails FontError {
  proved require @forms.tiles.is_empty()
  claim @only_adds_forms_to(old self)
  claim succeeds
    == (are_good_forms(@cell, forms)
      and have_endings(forms)
      and every form in forms { (old self).key_named(form) is not none })
  claim if succeeds { @has_just_forms(forms) }

  for done, form in forms {
    invariant @only_adds_forms_to(old self)
    invariant are_good_forms(@cell, forms[..done]) and @has_just_forms(forms[..done])

    prove every other in forms {
      if @key_named(form) is some(key) {
        (@key_named(other) == key) == is_form_of(other, form.letters, form.left, form.right)
      }
    } by {
      keys_differ(self, form, other)
    }

    @add_form(form)
  }

  // The form that ends a word may be drawn after those that go on.
  for done, form in forms {
    invariant every earlier in forms[..done] { has_ending(forms, earlier) }

    spec ending = Form { ..form, right: none }
    prove every other in forms {
      if @key_named(ending) is some(key) {
        (@key_named(other) == key) == is_form_of(other, form.letters, form.left, none)
      }
    } by {
      keys_differ(self, ending, other)
    }

    if form.left is some(left) and not @forms.tiles.has(FormKey { ..@key_of(form), right: none }) {
      fail :form_lacks_ending(form.letters, left)
    }
  }
}

fn Font.add_form(edit self, form: Form) fails FontError {
  claim @only_adds_forms_to(old self)
  claim succeeds
    == (is_good_form(@cell, form)
      and (old self).key_named(form) is some(key)
      and not (old @forms).tiles.has(key))
  claim if succeeds {
    @has_drawn_form(form) and @forms.tiles.size == old @forms.tiles.size + 1
  }

  claim every other: FormKey {
    (old self).key_named(form) == other or @forms.tiles.get(other) == (old @forms).tiles.get(other)
  }

  if form.left is none and form.right is none { fail :form_lacks_stroke(form.letters) }
  key = @key_of(form)
  if @forms.tiles.has(key) { fail :form_drawn_twice(form.letters, form.left, form.right) }
  first_tile = @add_tiles(form.letters, form.bitmap)
  @forms.add(key, first_tile)
}

fn Font.key_of(self, form: Form) -> FormKey fails FontError {
  claim if succeeds { @key_named(form) == result } else { @key_named(form) is none }

  FormKey {
    shape: @shape_of(form.letters) else fail :form_lacks_shape(form.letters),
    left: @stroke_of(form.letters, form.left),
    right: @stroke_of(form.letters, form.right),
  }
}

// The first tile of the glyph or join that has these letters.
fn Font.shape_of(self, letters: Str) -> Tile? {
  claim result == @shape_named(letters)

  if letters.char_list() is [letter] { @tiles.get(letter) } else { @join_tiles.get(letters) }
}

// The stroke on one side of a form of these letters, if it has one there.
fn Font.stroke_of(self, letters: Str, side: Text?) -> Stroke? fails FontError {
  name = try side
  @strokes.get(name) else fail :unlisted_stroke(letters, name)
}

// Adds a tile for each of a bitmap's letters, and returns the first.
fn Font.add_tiles(edit self, letters: Str, bitmap: [Text]) -> Tile fails FontError {
  claim @keeps_all_of(old self) and identical(self, Font { ..old self, slices: @slices })
  claim succeeds == is_bitmap(bitmap, @cell, letters.char_count())
  claim if succeeds {
    result == (old @slices)[0].size
      and @slices[0].size == result + letters.char_count()
      and @draws(result, letters.char_count(), bitmap)
  }

  cut_bitmap(letters, bitmap, @cell, edit @slices)
}

// The claims above use these definitions, which are never compiled.

// Whether a bitmap fills exactly `count` cells, and the tiles from `first` on have its dots.
spec fn Font.draws(self, first: Int, count: Int, bitmap: [Text]) -> Bool {
  bitmap.size == @slices.size and every y, line in bitmap {
    line.size == count * @cell.width and has_line(@slices[y], first, @cell.width, line.bytes)
  }
}

internal spec fn Font.are_tiles_of(self, tiles: [Tile], letters: [Char]) -> Bool {
  tiles.size == letters.size and every at, letter in letters { @tiles.get(letter) == tiles[at] }
}

spec fn Font.is_dark(self, tile: Tile) -> Bool {
  every line in @slices {
    line.get(tile) is some(slice)
      and every x in 0..@cell.width { not is_inked(slice, @cell.width, x) }
  }
}

spec fn Font.has_drawn_glyph(self, glyph: Glyph) -> Bool {
  @tiles.get(glyph.letter) is some(tile) and @draws(tile, 1, glyph.bitmap)
}

// Whether it has these glyphs, and no other letter but the space.
spec fn Font.has_just_glyphs(self, glyphs: [Glyph]) -> Bool {
  (every glyph in glyphs { @has_drawn_glyph(glyph) }) and every letter: Char {
    @has_glyph(letter) == (letter == ' ' or has_letter(glyphs, letter))
  }
}

// Whether a join fills the cells of two or more of this font's letters.
spec fn Font.can_draw_join(self, join: Join) -> Bool {
  letters = join.letters.chars.remaining()
  letters.size >= 2
    and is_bitmap(join.bitmap, @cell, letters.size)
    and every letter in letters { @has_glyph(letter) }
}

spec fn Font.can_add_joins(self, joins: [Join]) -> Bool {
  every at, join in joins {
    @can_draw_join(join) and every other in 0..at { joins[other].letters != join.letters }
  }
}

spec fn Font.is_join(self, rule: Rule, join: Join) -> Bool {
  @are_tiles_of(rule.letters, join.letters.chars.remaining())
    and @draws(rule.first_tile, rule.letters.size, join.bitmap)
    and @join_tiles.get(join.letters) == rule.first_tile
}

spec fn Font.has_just_joins(self, joins: [Join]) -> Bool {
  @rules.size == joins.size
    and (every at, join in joins { @rules.get(at) is some(rule) and @is_join(rule, join) })
    and every letters: Text {
      @join_tiles.has(letters) == any join in joins { join.letters == letters }
    }
}

spec fn Font.has_strokes(self, strokes: [Text]) -> Bool {
  @strokes.size == strokes.size
    and (every place, name in strokes { @strokes.get(name) is some(stroke) and stroke == place })
    and every name, _ in @strokes { strokes.has(name) }
}

spec fn Font.lists(self, side: Text?) -> Bool {
  if side is some(name) { @strokes.has(name) }
}

spec fn Font.stroke_named(self, side: Text?) -> Stroke? { @strokes.get(try side) }

spec fn Font.shape_named(self, letters: Str) -> Tile? {
  if letters.chars.remaining() is [letter] { @tiles.get(letter) } else { @join_tiles.get(letters) }
}

// Where a form belongs in the table, if the font has its shape and its strokes.
spec fn Font.key_named(self, form: Form) -> FormKey? {
  if not (@lists(form.left) and @lists(form.right)) { return none }
  FormKey {
    shape: try @shape_named(form.letters),
    left: @stroke_named(form.left),
    right: @stroke_named(form.right),
  }
}

spec fn Font.has_drawn_form(self, form: Form) -> Bool {
  @key_named(form) is some(key)
    and @forms.tiles.get(key) is some(tile)
    and @draws(tile, form.letters.chars.remaining().size, form.bitmap)
}

spec fn Font.has_just_forms(self, forms: [Form]) -> Bool {
  @forms.tiles.size == forms.size
    and (every form in forms { @has_drawn_form(form) })
    and every key, _ in @forms.tiles {
      any form in forms { @key_named(form) == key }
    }
}

// Whether every letter and tile of an earlier font is still the same in this one.
spec fn Font.keeps_all_of(self, before: Font) -> Bool {
  @cell == before.cell
    and @slices.size == before.slices.size
    and (every y, line in before.slices { line.is_prefix_of(@slices[y]) })
    and every letter, tile in before.tiles { @tiles.get(letter) == tile }
}

spec fn Font.only_adds_joins_to(self, before: Font) -> Bool {
  @keeps_all_of(before)
    and identical(self, Font { ..before, rules: @rules, join_tiles: @join_tiles, slices: @slices })
}

spec fn Font.only_adds_forms_to(self, before: Font) -> Bool {
  @keeps_all_of(before) and identical(self, Font { ..before, forms: @forms, slices: @slices })
}
