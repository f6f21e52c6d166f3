// A font's joins as a table of states. A state stands for the first letters of one or more joins.
// The table belongs to the shaper, so reading it takes no memory cycle.

part proofs/automaton

import ./font { Font, Rule }
import ./shapes { find_join }
import ./tiles { Tile }

pub type State = u32

// No letters have been read.
pub const start: State = 0

pub type Automaton {
  // Where a letter leads from a state. Most pairs lead nowhere, and those take no room.
  steps: Map<(State, Tile), State> = Map(),

  // For each state, the first tile of the join that ends there.
  joins: List<Tile?> = [none],
}

pub fn Automaton.new(font: Font) -> Automaton {
  claim result.has_joins(font.rules)

  // It has at most one step, and one more state, for each letter of a join.
  claim result.steps.size < result.joins.size <= 1 + font.rules.sum(rule => rule.letters.size)

  var automaton = Automaton {}
  for done, rule in font.rules {
    // Each state has one spelling, so marking it for a join gives no other letters that join.
    invariant automaton.is_tree() and automaton.has_joins(font.rules[..done])

    // Each letter so far has added at most one state.
    invariant automaton.joins.size <= 1 + font.rules[..done].sum(each => each.letters.size)

    automaton.add_join(rule, proof_only(font.rules[..done]))
  }

  automaton
}

fn Automaton.add_join(edit self, rule: Rule, earlier: ProofOnly<List<Rule>>) {
  proved require @is_tree() and @has_joins(earlier)
  claim @is_tree() and @has_joins(earlier + [rule])
  claim @joins.size <= old @joins.size + rule.letters.size

  var state = start
  for at, letter in rule.letters {
    invariant @is_tree() and @has_joins(earlier)
    invariant @state_after(rule.letters, 0, at) == state and state < @joins.size

    spec before = self
    if @next(state, letter) is some(next) {
      state = next
    } else {
      added = @add_step(state, letter)
      proof growth_keeps_paths(before, self, state, letter, rule.letters, 0, at)
      proof growth_keeps_joins(before, self, state, letter, earlier)
      state = added
    }
  }

  spec unmarked = self
  @joins[state] = rule.first_tile
  proof marking_adds_join(unmarked, self, state, earlier, rule)
}

// Adds a state, and a step to it.
fn Automaton.add_step(edit self, from: State, letter: Tile) -> State {
  proved require @is_tree() and from < @joins.size and @step_from(from, letter) is none
  claim result == old @joins.size and @is_tree() and @has_grown(old self, from, letter)

  added = u32(@joins.size)
  @joins.push(none)
  @steps[(from, letter)] = added
  added
}

// Returns none if no join goes on with this letter.
pub fn Automaton.next(self, state: State, letter: Tile) -> State? {
  claim result == @step_from(state, letter)

  @steps.get((state, letter))
}

// Returns the first tile of the join that has exactly the letters that led to this state.
pub fn Automaton.join_at(self, state: State) -> Tile? { @joins[state] }

// The claims here and in the shaper use these definitions, which are never compiled.

spec fn Automaton.step_from(self, state: State, letter: Tile) -> State? {
  @steps.get((state, letter))
}

// Where the letters in from..to lead, if any join begins with them.
pub spec fn Automaton.state_after(self, letters: [Tile], from: Int, to: Int) -> State? {
  decreases to - from

  if to <= from { return start }
  @step_from(try @state_after(letters, from, to - 1), try letters.get(to - 1))
}

// The first tile of the join that has exactly the letters in from..to.
pub spec fn Automaton.join_of(self, letters: [Tile], from: Int, to: Int) -> Tile? {
  try @joins.get(try @state_after(letters, from, to))
}

// Whether the table has exactly these joins, wherever in a row their letters are.
pub spec fn Automaton.has_joins(self, rules: [Rule]) -> Bool {
  opaque
  every letters: List<Tile>, from: Size, to: Size {
    if from <= to <= letters.size {
      @join_of(letters, from, to) == find_join(rules, letters[from..to])
    }
  }
}
