// A typeface: a bitmap for each letter, and a wider one for each join.
//
// Every bitmap is cut into tiles of one cell each, so the rest of the console never needs to know
// whether a cell shows a letter or a part of a join.

import ./dots { fit_cells }

// A line of one tile has to fit the dot shifter's 32-bit input.
pub type CellWidth = Int where 1 <= it <= 32
pub type CellHeight = Int where 1 <= it <= 0xffff

// The size of a character cell, in dots.
pub data Cell { width: CellWidth, height: CellHeight }

// A bitmap has a text for each line of dots, with # for a lit dot and . for a dark one.
pub data Glyph { letter: Char, bitmap: List<Text> }

// A rule that draws two or more neighbors as one shape, which is as wide as all of their cells.
pub data Join { letters: Text, bitmap: List<Text> }

// The number of a cell-sized bitmap. A letter is stored as the tile of its glyph.
pub type Tile = u32

// The tile of a space, which is what fresh memory holds.
pub const space: Tile = 0

// A join in terms of tiles. Its cells are the tiles from first_tile on, one for each letter.
pub data Rule { letters: List<Tile>, first_tile: Tile }

// Each case has the letters of the glyph or join that's at fault.
pub type FontError =
  | drawn_twice(Text)
  | wrong_size(Text)
  | unknown_dot(Text)
  | join_too_short(Text)
  | join_lacks_glyph(Text, Char)

FontError is Shown {
  fn text(self) -> Text {
    match self {
      :drawn_twice(letters) => "'{letters}' is drawn twice"
      :wrong_size(letters) => "the bitmap of '{letters}' doesn't fill exactly one cell per letter"
      :unknown_dot(letters) => "the bitmap of '{letters}' has something other than # and ."
      :join_too_short(letters) => "the join '{letters}' needs at least two letters"
      :join_lacks_glyph(letters, letter) => "the join '{letters}' needs a glyph for '{letter}'"
    }
  }
}

pub type Font {
  pub readonly cell: Cell,
  tiles: Map<Char, Tile>,
  internal readonly rules: List<Rule>,

  // slices[line][tile] is one line of one tile, with its rightmost dot in the lowest bit. A scan
  // line reads the same line of many tiles, so those are kept together.
  internal readonly slices: List<List<u32>>,
}
  claim every line in @slices { fit_cells(line, @cell.width) }

// The space is blank, unless it's one of the glyphs. The order of the joins doesn't matter.
pub fn Font.new(cell: Cell, glyphs: [Glyph], joins: [Join]) -> Font fails FontError {
  var font = Font { cell, tiles: Map(), rules: [], slices: List.filled(cell.height, List<u32>()) }

  blank = List.filled(cell.height, ".".repeat(cell.width))
  if not glyphs.any(glyph => glyph.letter == ' ') {
    font.add_glyph(Glyph { letter: ' ', bitmap: blank })
  }

  // The space goes first, so that it gets its fixed tile.
  for glyph in glyphs.sorted_by(each => each.letter != ' ') { font.add_glyph(glyph) }

  var seen = Set<Text>()
  for join in joins {
    if seen.has(join.letters) { fail :drawn_twice(join.letters) }
    _ = seen.add(join.letters)
    font.add_join(join)
  }

  font
}

pub fn Font.has_glyph(self, letter: Char) -> Bool { @tiles.has(letter) }

internal fn Font.tile_of(self, letter: Char) -> Tile? { @tiles.get(letter) }

internal fn Font.glyph_count(self) -> Size { @tiles.size }

fn Font.add_glyph(edit self, glyph: Glyph) fails FontError {
  if @has_glyph(glyph.letter) { fail :drawn_twice("{glyph.letter}") }
  tile = @add_tiles("{glyph.letter}", glyph.bitmap)
  @tiles[glyph.letter] = tile
}

fn Font.add_join(edit self, join: Join) fails FontError {
  var letters = List<Tile>()
  for letter in join.letters.chars {
    letters.push(@tile_of(letter) else fail :join_lacks_glyph(join.letters, letter))
  }

  if letters.size < 2 { fail :join_too_short(join.letters) }
  first_tile = @add_tiles(join.letters, join.bitmap)
  @rules.push(Rule { letters, first_tile })
}

// Cuts a bitmap into a tile for each letter, and returns the first.
fn Font.add_tiles(edit self, letters: Str, bitmap: [Text]) -> Tile fails FontError {
  if bitmap.any(line => line.bytes.any(dot => dot != '#' and dot != '.')) {
    fail :unknown_dot(letters)
  }

  width = letters.char_count() * @cell.width
  if bitmap.size != @cell.height or bitmap.any(line => line.size != width) {
    fail :wrong_size(letters)
  }

  first = u32(@slices[0].size)
  for y, line in bitmap {
    for dots in line.bytes.chunks(@cell.width) { @slices[y].push(pack(dots)) }
  }

  first
}

fn pack(dots: [u8]) -> u32 {
  proved require dots.size <= 32
  claim u64(result) >> dots.size == 0

  var slice = u32(0)
  for at, dot in dots {
    invariant u64(slice) >> at == 0

    slice = (slice << 1) | u32(Int(dot == '#'))
  }

  slice
}
