// A font's forms: the other bitmaps of its glyphs and joins, which strokes enter or leave.

import ./font { Tile }

// A stroke's place in the font's list, so the lower of two is preferred.
pub type Stroke = u32

// A glyph or a join, with the strokes on its sides. `shape` is the first tile of its plain form.
pub data FormKey { shape: Tile, left: Stroke? = none, right: Stroke? = none }

pub type Forms {
  // The first tile of each form. Those that aren't drawn take no room.
  pub readonly tiles: Map<FormKey, Tile> = Map(),
}

pub fn Forms.new() -> Forms { Forms {} }

pub fn Forms.add(edit self, key: FormKey, first_tile: Tile) { @tiles[key] = first_tile }
