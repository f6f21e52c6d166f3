// Which typefaces Font.new should accept. Claims use these definitions, which are never compiled.

import ./typeface { Cell, Form, Glyph, Join }

// Whether it has only dots, which fill exactly `count` cells.
pub spec fn is_bitmap(bitmap: [Text], cell: Cell, count: Int) -> Bool {
  bitmap.size == cell.height and every line in bitmap {
    line.size == count * cell.width and every dot in line.bytes { dot == '#' or dot == '.' }
  }
}

pub spec fn has_letter(glyphs: [Glyph], letter: Char) -> Bool {
  any glyph in glyphs { glyph.letter == letter }
}

// Whether each fills one cell, and no letter is drawn twice.
pub spec fn are_good_glyphs(cell: Cell, glyphs: [Glyph]) -> Bool {
  every at, glyph in glyphs {
    is_bitmap(glyph.bitmap, cell, 1)
      and every other in 0..at { glyphs[other].letter != glyph.letter }
  }
}

// Whether each fills the cells of two or more letters that have glyphs, and none is drawn twice.
pub spec fn are_good_joins(cell: Cell, glyphs: [Glyph], joins: [Join]) -> Bool {
  every at, join in joins {
    join.letters.chars.remaining().size >= 2
      and is_bitmap(join.bitmap, cell, join.letters.chars.remaining().size)
      and (every letter in join.letters.chars.remaining() {
        letter == ' ' or has_letter(glyphs, letter)
      })
      and every other in 0..at { joins[other].letters != join.letters }
  }
}

// Whether none is listed twice, or named -.
pub spec fn are_good_strokes(strokes: [Text]) -> Bool {
  every at, name in strokes {
    name != "-" and every other in 0..at { strokes[other] != name }
  }
}

pub spec fn is_listed(strokes: [Text], side: Text?) -> Bool {
  if side is some(name) { strokes.has(name) }
}

// Whether these are the letters of the space, a glyph or a join.
pub spec fn is_shape(glyphs: [Glyph], joins: [Join], letters: Text) -> Bool {
  (letters.chars.remaining() is [letter] and (letter == ' ' or has_letter(glyphs, letter)))
    or any join in joins { join.letters == letters }
}

pub spec fn is_form_of(form: Form, letters: Text, left: Text?, right: Text?) -> Bool {
  form.letters == letters and form.left == left and form.right == right
}

// Whether it has a stroke, and fills the cells of its letters.
pub spec fn is_good_form(cell: Cell, form: Form) -> Bool {
  (form.left is not none or form.right is not none)
    and is_bitmap(form.bitmap, cell, form.letters.chars.remaining().size)
}

// Whether each is good by itself, and none is drawn twice.
pub spec fn are_good_forms(cell: Cell, forms: [Form]) -> Bool {
  every at, form in forms {
    is_good_form(cell, form) and every other in 0..at {
      not is_form_of(forms[other], form.letters, form.left, form.right)
    }
  }
}

// Whether a word can end on this form's shape, after the stroke that enters it.
pub spec fn has_ending(forms: [Form], form: Form) -> Bool {
  form.left is none or any other in forms { is_form_of(other, form.letters, form.left, none) }
}

pub spec fn have_endings(forms: [Form]) -> Bool {
  every form in forms { has_ending(forms, form) }
}
