// The second stage of building a font, which turns each join into a rule about tiles.

part of font

fn Font.add_joins(edit self, joins: [Join]) fails FontError {
  proved require @rules.is_empty() and @join_tiles.is_empty()
  claim @only_adds_joins_to(old self)
  claim succeeds == (old self).can_add_joins(joins)
  claim if succeeds { @has_just_joins(joins) }

  for done, join in joins {
    invariant (old self).can_add_joins(joins[..done]) and @has_just_joins(joins[..done])

    @add_join(join)
  }
}

fn Font.add_join(edit self, join: Join) fails FontError {
  claim @only_adds_joins_to(old self)
  claim every other: Text {
    other == join.letters or @join_tiles.get(other) == (old @join_tiles).get(other)
  }

  claim succeeds == (not (old @join_tiles).has(join.letters) and @can_draw_join(join))
  claim if succeeds {
    @rules.last() is some(rule) and @rules == old @rules + [rule] and @is_join(rule, join)
  }

  if @join_tiles.has(join.letters) { fail :drawn_twice(join.letters) }

  var letters = List<Tile>()
  for done, letter in join.letters.char_list() {
    invariant @are_tiles_of(letters, join.letters.char_list()[..done])

    letters.push(@tile_of(letter) else fail :join_lacks_glyph(join.letters, letter))
  }

  if letters.size < 2 { fail :join_too_short(join.letters) }
  first_tile = @add_tiles(join.letters, join.bitmap)
  @rules.push(Rule { letters, first_tile })
  @join_tiles[join.letters] = first_tile
}
