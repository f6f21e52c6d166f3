// A font's joins as a table of states. A state stands for the first letters of one or more joins.
// The table belongs to the shaper, so reading it takes no memory cycle.

import ./font { Font, Tile }

pub type State = u32

// No letters have been read. No step leads back here, so in the table this also means "no step".
pub const start: State = 0

pub type Automaton {
  // Each letter's column in the table. Letters that are in no join share column 0, which is empty.
  columns: List<u32>,
  width: Size,
  steps: List<State>,

  // For each state, the first tile of the join that ends there.
  joins: List<Tile?>,
}

pub fn Automaton.new(font: Font) -> Automaton {
  var columns = List.filled(font.glyph_count(), u32(0)), width = u32(1)
  for rule in font.rules {
    for letter in rule.letters {
      if columns[letter] == 0 {
        columns[letter] = width
        width += 1
      }
    }
  }

  var automaton = Automaton { columns, width, steps: [], joins: [] }
  _ = automaton.add_state()
  for rule in font.rules {
    var state = start
    for letter in rule.letters {
      entry = automaton.entry(state, letter)
      if automaton.steps[entry] == start {
        added = automaton.add_state()
        automaton.steps[entry] = added
      }

      state = automaton.steps[entry]
    }

    automaton.joins[state] = rule.first_tile
  }

  automaton
}

// Returns none if no join goes on with this letter.
pub fn Automaton.next(self, state: State, letter: Tile) -> State? {
  claim result == @step_from(state, letter)

  next = @steps[@entry(state, letter)]
  if next == start { none } else { next }
}

// Returns the first tile of the join that has exactly the letters that led to this state.
pub fn Automaton.join_at(self, state: State) -> Tile? { @joins[state] }

fn Automaton.entry(self, state: State, letter: Tile) -> Int {
  Int(state) * @width + @columns[letter]
}

fn Automaton.add_state(edit self) -> State {
  @steps.grow_by(@width, start)
  @joins.push(none)
  u32(@joins.size - 1)
}

// The shaper's claims use these definitions, which are never compiled.

spec fn Automaton.step_from(self, state: State, letter: Tile) -> State? {
  column = try @columns.get(letter)
  next = try @steps.get(Int(state) * @width + column)
  if next == start { none } else { next }
}

// Where the letters in from..to lead, if any join begins with them.
pub spec fn Automaton.state_after(self, letters: [Tile], from: Int, to: Int) -> State? {
  decreases to - from

  if to <= from { return start }
  @step_from(try @state_after(letters, from, to - 1), try letters.get(to - 1))
}

// The first tile of the join that has exactly the letters in from..to.
pub spec fn Automaton.join_of(self, letters: [Tile], from: Int, to: Int) -> Tile? {
  try @joins.get(try @state_after(letters, from, to))
}
