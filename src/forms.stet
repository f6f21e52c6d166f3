// A font's forms: the other bitmaps of its glyphs and joins, which strokes enter or leave. The
// shaper has its own copy of this table, so reading it takes no memory cycle.

import ./strokes { first_fit, fits }
import ./tiles { Tile }

// A stroke's place in the font's list, so the lower of two is preferred.
pub type Stroke = u32

// A glyph or a join, with the strokes on its sides. `shape` is the first tile of its plain form.
pub data FormKey { shape: Tile, left: Stroke? = none, right: Stroke? = none }

// A stroke between two shapes, and the first tiles of the forms that it leaves and enters.
pub data Connection { stroke: Stroke, left_tile: Tile, right_tile: Tile }

// A form with a stroke on its left and none on its right.
data Ending { stroke: Stroke, first_tile: Tile }

pub type Forms {
  // The first tile of each form. Those that aren't drawn take no room.
  pub readonly tiles: Map<FormKey, Tile> = Map(),

  // Each shape's endings. Only their strokes can enter it, however many the font lists.
  endings: Map<Tile, List<Ending>> = Map(),
}
  // The endings are just those among the forms.
  claim every key, first_tile in @tiles {
    if key.left is some(stroke) and key.right is none {
      @endings.get(key.shape) is some(endings) and endings.has(Ending { stroke, first_tile })
    }
  }

  claim every shape, endings in @endings {
    every ending in endings {
      @tiles.get(FormKey { shape, left: ending.stroke }) == ending.first_tile
    }
  }

  claim @endings.size <= @tiles.size
    and @endings.values().sum(endings => endings.size) <= @tiles.size

pub fn Forms.new() -> Forms {
  claim result.tiles.is_empty()

  Forms {}
}

pub fn Forms.add(edit self, key: FormKey, first_tile: Tile) {
  proved require not @tiles.has(key)
  claim @tiles.get(key) == first_tile and @tiles.size == old @tiles.size + 1
  claim every other: FormKey { other == key or @tiles.get(other) == (old @tiles).get(other) }

  @tiles[key] = first_tile
  if key.left is some(stroke) and key.right is none {
    @endings.get_or_insert(key.shape, []).push(Ending { stroke, first_tile })
  }
}

// The first listed stroke that fits between two shapes, of which the left one was entered by
// `given`.
pub fn Forms.connect(self, left: Tile, given: Stroke?, right: Tile) -> Connection? {
  claim result?.stroke == first_fit(self, left, given, right)
  claim if result is some(connection) { @has_both(connection, left, given, right) }

  endings = try @endings.get(right)
  var best: Connection? = none
  for done, ending in endings {
    invariant every earlier in endings[..done] {
      if fits(self, left, given, right, earlier.stroke) {
        best is some(found) and found.stroke <= earlier.stroke
      }
    }

    if best is some(found) and found.stroke < ending.stroke { continue }
    if @tiles.get(FormKey { shape: left, left: given, right: ending.stroke }) is some(left_tile) {
      best = Connection { stroke: ending.stroke, left_tile, right_tile: ending.first_tile }
    }
  }

  prove if best is some(found) { fits(self, left, given, right, found.stroke) }
  best
}

// Whether a connection has the tiles of the two forms that share its stroke.
spec fn Forms.has_both(
  self,
  connection: Connection,
  left: Tile,
  given: Stroke?,
  right: Tile,
) -> Bool {
  @tiles.get(FormKey { shape: left, left: given, right: connection.stroke }) == connection.left_tile
    and @tiles.get(FormKey { shape: right, left: connection.stroke }) == connection.right_tile
}
