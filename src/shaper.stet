// The second stage of the pipeline. It follows the fetch unit along a row buffer, and replaces the
// letters of each join with that join's tiles, in place.
//
// It looks at one cell in each cycle, for as long as some join could still match. Then it settles
// the longest join that it passed, or else one plain letter, and goes back to the cell after that.

import ./automaton { Automaton, State, start }
import ./font { Tile }

data Match { first_tile: Tile, size: Size }

pub type Shaper {
  // The cells before this one have their final tiles.
  pub readonly settled: Size = 0,

  // The next cell to look at. The letters from settled up to here led to state.
  probe: Size = 0,
  state: State = start,
  longest: Match? = none,
}

pub fn Shaper.new() -> Shaper { Shaper {} }

// Whether the next cell to look at has yet to be fetched.
pub fn Shaper.is_waiting(self, fetched: Size, row_length: Size) -> Bool {
  fetched <= @probe < row_length
}

// Runs one cycle on a row whose first cells have been fetched. cursor is the cursor's column, if
// it's in this row.
pub inline fn Shaper.step(
  edit self,
  automaton: Automaton,
  edit cells: [Tile],
  fetched: Size,
  cursor: Size?,
) {
  require @settled < cells.size, fetched <= cells.size

  if @is_waiting(fetched, cells.size) { return }

  // The row's end and the cursor both act as a letter that's in no join.
  can_join = @probe < cells.size and cursor != @probe
  if can_join and automaton.next(@state, cells[@probe]) is some(state) {
    @state = state
    @probe += 1
    if automaton.join_at(state) is some(first_tile) {
      @longest = Match { first_tile, size: @probe - @settled }
    }
  } else {
    @settle(edit cells)
  }
}

inline fn Shaper.settle(edit self, edit cells: [Tile]) {
  var end = @settled + 1
  if @longest is some(join) {
    end = @settled + join.size
    for part in 0..join.size { cells[@settled + part] = u32(join.first_tile + part) }
  }

  self = Shaper { settled: end, probe: end }
}
