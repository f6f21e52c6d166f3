// What a row of letters should look like, in terms of a font's joins. Claims use these definitions,
// which are never compiled.

import ./font { Rule, Tile }

// The first tile of the join that has exactly these letters.
pub spec fn find_join(rules: [Rule], letters: [Tile]) -> Tile? {
  claim (result is none) == every rule in rules { rule.letters != letters }
  claim if result is some(tile) {
    any rule in rules { rule.letters == letters and rule.first_tile == tile }
  }

  last = rules.last() else return none
  if last.letters == letters { return last.first_tile }
  find_join(rules[..rules.size - 1], letters)
}
