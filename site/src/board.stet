// The bank, as the player sees it.
import ./bank { Bank }
import ./point { at, step }
import ./scenery { Muzzle, Scenery }
import ./words

// The room round the outermost pegs.
const margin = 90

pub view Board(bank: Bank) {
  live span = (bank.side - 1) * step + 2 * margin

  <svg
    class="board"
    viewBox="{-margin} {-margin} {@span} {@span}"
    role="group"
    aria-label="The bank"
  >
    <Scenery bank={bank}/>
    for i, clue in bank.clues key i {
      <g transform={at(clue.muzzle)}><Muzzle label={words.area(clue.half_squares)}/></g>
    }
  </svg>
}
