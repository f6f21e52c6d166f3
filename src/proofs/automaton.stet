// Why the table has exactly the font's joins. Its steps form a tree, so each state has one
// spelling. A new step changes no join, and marking a state only adds the join that spells it.

part of automaton

// Whether each step leads to a state of the table that no other step leads to.
spec fn Automaton.is_tree(self) -> Bool {
  @joins.size >= 1
    and (every state: State, letter: Tile {
      if @step_from(state, letter) is some(next) {
        start < next < @joins.size and state < @joins.size
      }
    })
    and every state: State, letter: Tile, other_state: State, other_letter: Tile {
      if @step_from(state, letter) is some(next) and @step_from(other_state, other_letter) == next {
        state == other_state and letter == other_letter
      }
    }
}

// Whether this is `before` with one more state, and a step to that from `from`.
spec fn Automaton.has_grown(self, before: Automaton, from: State, letter: Tile) -> Bool {
  @joins == before.joins + [none]
    and from < before.joins.size
    and before.step_from(from, letter) is none
    and every state: State, other: Tile {
      if state == from and other == letter {
        @step_from(state, other) is some(added) and added == before.joins.size
      } else {
        @step_from(state, other) == before.step_from(state, other)
      }
    }
}

proof fn growth_keeps_paths(
  before: Automaton,
  after: Automaton,
  state: State,
  letter: Tile,
  letters: [Tile],
  from: Int,
  to: Int,
) {
  require before.is_tree(), after.has_grown(before, state, letter)
  decreases to - from
  claim match before.state_after(letters, from, to) {
    some(reached) => reached < before.joins.size and after.state_after(letters, from, to) == reached
    none => if after.state_after(letters, from, to) is some(reached) {
      reached == before.joins.size
    }
  }

  if from < to {
    growth_keeps_paths(before, after, state, letter, letters, from, to - 1)
  }
}

proof fn growth_keeps_joins(
  before: Automaton,
  after: Automaton,
  state: State,
  letter: Tile,
  rules: [Rule],
) {
  require before.is_tree(), after.has_grown(before, state, letter), before.has_joins(rules)
  claim after.has_joins(rules)

  prove every letters: List<Tile>, from: Size, to: Size {
    after.join_of(letters, from, to) == before.join_of(letters, from, to)
  } by {
    growth_keeps_paths(before, after, state, letter, letters, from, to)
  }
}

// Letters lead to the same state as a word if, and only if, they spell it.
proof fn states_have_one_spelling(
  automaton: Automaton,
  letters: [Tile],
  from: Int,
  to: Int,
  word: [Tile],
  size: Int,
) {
  require automaton.is_tree(), 0 <= from <= to <= letters.size, 0 <= size <= word.size
  require automaton.state_after(word, 0, size) is not none
  decreases size
  claim (automaton.state_after(letters, from, to) == automaton.state_after(word, 0, size))
    == (letters[from..to] == word[..size])

  if from < to and size > 0 {
    states_have_one_spelling(automaton, letters, from, to - 1, word, size - 1)
  }
}

proof fn marking_adds_join(
  before: Automaton,
  after: Automaton,
  state: State,
  earlier: [Rule],
  rule: Rule,
) {
  require before.is_tree(), before.has_joins(earlier), state < before.joins.size
  require before.state_after(rule.letters, 0, rule.letters.size) == state
  require identical(after.steps, before.steps)
  require after.joins == before.joins.with_item_at(state, rule.first_tile)
  claim after.is_tree() and after.has_joins(earlier + [rule])

  prove every letters: List<Tile>, from: Size, to: Size {
    if from <= to <= letters.size {
      after.join_of(letters, from, to) == find_join(earlier + [rule], letters[from..to])
    }
  } by {
    states_have_one_spelling(before, letters, from, to, rule.letters, rule.letters.size)
  }
}
