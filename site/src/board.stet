// The bank, as the player sees it.
import ./advice { HintLines }
import ./aim { Aim }
import ./finale { Egrets }
import ./game
import ./giraffe { CoatPattern, Giraffe }
import ./pencil { MarkCount, PencilLines }
import ./point { at, step }
import ./scenery { Muzzle, Scenery }
import ./targets { Targets }
import ./words

// The room round the outermost pegs.
const margin = 90

pub view Board() {
  live span = (targets.bank.side - 1) * step + 2 * margin

  <svg
    class="board"
    viewBox="{-margin} {-margin} {@span} {@span}"
    role="group"
    aria-label="The bank"
    on.pointerup={targets.end_drag()}
    on.pointercancel={targets.end_drag()}
    on.pointerleave={targets.leave(event)}
  >
    <CoatPattern/>
    <Scenery bank={targets.bank}/>
    if not game.is_setting { <PuzzlePieces span={@span}/> }
    <Targets key={game.id.title()}/>
  </svg>
}

view PuzzlePieces(span: Int) {
  for entry in game.herd.standing.filter_map(it => it) key words.corners(entry) {
    <Giraffe stance={entry} is_faint={game.clue?.muzzle == entry.muzzle}/>
  }
  <PencilLines/>
  <HintLines/>
  <Aim/>
  <Muzzles/>
  if game.is_solved { <Egrets key={game.id.title()} span={span}/> }
}

// A giraffe that's drinking shows its number again while it's selected.
view Muzzles() {
  for i, clue in game.bank.clues key i {
    is_selected = game.selected == i
    if is_selected or game.herd.standing[i] is none {
      <g transform={at(clue.muzzle)} aria-hidden="true">
        <Muzzle label={words.area(clue.half_squares)} is_selected={is_selected}/>
        <MarkCount giraffe={i}/>
      </g>
    }
  }
}
