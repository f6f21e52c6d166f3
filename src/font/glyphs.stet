// The first stage of building a font, which gives each letter its tile.

part of font

fn Font.add_glyphs(edit self, glyphs: [Glyph]) fails FontError {
  proved require @tiles.is_empty() and @slices[0].is_empty()
  claim identical(self, Font { ..old self, tiles: @tiles, slices: @slices })
  claim succeeds == are_good_glyphs(@cell, glyphs)
  claim if succeeds { @has_just_glyphs(glyphs) }
  claim if succeeds {
    @tiles.get(' ') == space and (has_letter(glyphs, ' ') or @is_dark(space))
  }

  blank = List.filled(@cell.height, ".".repeat(@cell.width))
  if not glyphs.any(glyph => glyph.letter == ' ') {
    @add_glyph(Glyph { letter: ' ', bitmap: blank })
  }

  // The space goes first, so that it gets its fixed tile.
  in_order = glyphs.sorted_by(each => each.letter != ' ')
  for done, glyph in in_order {
    invariant identical(self, Font { ..old self, tiles: @tiles, slices: @slices })
    invariant are_good_glyphs(@cell, in_order[..done])
    invariant every earlier in in_order[..done] { @has_drawn_glyph(earlier) }
    invariant every letter: Char {
      @has_glyph(letter)
        == (has_letter(in_order[..done], letter) or (letter == ' ' and not has_letter(glyphs, ' ')))
    }

    invariant has_letter(glyphs, ' ') or @is_dark(space)
    invariant if done == 0 and has_letter(glyphs, ' ') {
      @slices[0].size == 0
    } else {
      @tiles.get(' ') == space
    }

    @add_glyph(glyph)
  }
}

fn Font.add_glyph(edit self, glyph: Glyph) fails FontError {
  claim @keeps_all_of(old self)
    and identical(self, Font { ..old self, tiles: @tiles, slices: @slices })
  claim succeeds == (not (old self).has_glyph(glyph.letter) and is_bitmap(glyph.bitmap, @cell, 1))
  claim if succeeds {
    @has_drawn_glyph(glyph)
      and @tiles.get(glyph.letter) is some(tile)
      and tile == (old @slices)[0].size
  }

  claim every letter: Char {
    letter == glyph.letter or @has_glyph(letter) == (old self).has_glyph(letter)
  }

  if @has_glyph(glyph.letter) { fail :drawn_twice("{glyph.letter}") }
  tile = @add_tiles("{glyph.letter}", glyph.bitmap)
  @tiles[glyph.letter] = tile
}
