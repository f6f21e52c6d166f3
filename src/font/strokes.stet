// The third stage of building a font, which numbers its strokes in order of preference.

part of font

fn Font.add_strokes(edit self, strokes: [Text]) fails FontError {
  proved require @strokes.is_empty()
  claim identical(self, Font { ..old self, strokes: @strokes })
  claim succeeds == are_good_strokes(strokes)
  claim if succeeds { @has_strokes(strokes) }

  for place, name in strokes {
    invariant are_good_strokes(strokes[..place]) and @has_strokes(strokes[..place])

    if name == "-" { fail :stroke_named_dash }
    if @strokes.has(name) { fail :stroke_listed_twice(name) }
    @strokes[name] = u32(place)
  }
}
