// Why no form is taken for another.

part of font

// Two forms only have the same key if they have the same letters and strokes.
proof fn keys_differ(font: Font, form: Form, other: Form) {
  claim if font.key_named(form) is some(key) {
    (font.key_named(other) == key) == is_form_of(other, form.letters, form.left, form.right)
  }

  utf8_back(form.letters, other.letters)
}
