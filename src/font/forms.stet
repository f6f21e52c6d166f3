// The last stage of building a font, which files each form under its shape and its strokes.

part of font

fn Font.add_forms(edit self, forms: [Form]) fails FontError {
  proved require @forms.tiles.is_empty()
  claim @only_adds_forms_to(old self)
  claim succeeds
    == (are_good_forms(@cell, forms)
      and have_endings(forms)
      and every form in forms { (old self).key_named(form) is not none })
  claim if succeeds { @has_just_forms(forms) }

  for done, form in forms {
    invariant @only_adds_forms_to(old self)
    invariant are_good_forms(@cell, forms[..done]) and @has_just_forms(forms[..done])

    prove every other in forms {
      if @key_named(form) is some(key) {
        (@key_named(other) == key) == is_form_of(other, form.letters, form.left, form.right)
      }
    } by {
      keys_differ(self, form, other)
    }

    @add_form(form)
  }

  // The form that ends a word may be drawn after those that go on.
  for done, form in forms {
    invariant every earlier in forms[..done] { has_ending(forms, earlier) }

    spec ending = Form { ..form, right: none }
    prove every other in forms {
      if @key_named(ending) is some(key) {
        (@key_named(other) == key) == is_form_of(other, form.letters, form.left, none)
      }
    } by {
      keys_differ(self, ending, other)
    }

    if form.left is some(left) and not @forms.tiles.has(FormKey { ..@key_of(form), right: none }) {
      fail :form_lacks_ending(form.letters, left)
    }
  }
}

fn Font.add_form(edit self, form: Form) fails FontError {
  claim @only_adds_forms_to(old self)
  claim succeeds
    == (is_good_form(@cell, form)
      and (old self).key_named(form) is some(key)
      and not (old @forms).tiles.has(key))
  claim if succeeds {
    @has_drawn_form(form) and @forms.tiles.size == old @forms.tiles.size + 1
  }

  claim every other: FormKey {
    (old self).key_named(form) == other or @forms.tiles.get(other) == (old @forms).tiles.get(other)
  }

  if form.left is none and form.right is none { fail :form_lacks_stroke(form.letters) }
  key = @key_of(form)
  if @forms.tiles.has(key) { fail :form_drawn_twice(form.letters, form.left, form.right) }
  first_tile = @add_tiles(form.letters, form.bitmap)
  @forms.add(key, first_tile)
}

fn Font.key_of(self, form: Form) -> FormKey fails FontError {
  claim if succeeds { @key_named(form) == result } else { @key_named(form) is none }

  FormKey {
    shape: @shape_of(form.letters) else fail :form_lacks_shape(form.letters),
    left: @stroke_of(form.letters, form.left),
    right: @stroke_of(form.letters, form.right),
  }
}

// The first tile of the glyph or join that has these letters.
fn Font.shape_of(self, letters: Str) -> Tile? {
  claim result == @shape_named(letters)

  if letters.char_list() is [letter] { @tiles.get(letter) } else { @join_tiles.get(letters) }
}

// The stroke on one side of a form of these letters, if it has one there.
fn Font.stroke_of(self, letters: Str, side: Text?) -> Stroke? fails FontError {
  name = try side
  @strokes.get(name) else fail :unlisted_stroke(letters, name)
}
