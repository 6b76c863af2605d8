// The bank, as the player sees it.
import ./advice { HintLines }
import ./aim { Aim }
import ./editor
import ./finale { Egrets }
import ./game
import ./giraffe { CoatPattern, Giraffe }
import ./pencil { MarkCount, PencilLines }
import ./point { at, corners, step }
import ./scene
import ./scenery { Muzzle, Scenery }
import ./stroke
import ./targets { Targets }
import ./words

// The room round the outermost pegs.
const margin = 90

pub view Board() {
  live span = (scene.bank.side - 1) * step + 2 * margin

  <svg
    class="board"
    viewBox="{-margin} {-margin} {@span} {@span}"
    role="group"
    aria-label="The bank"
    on.pointermove={stroke.move(event, margin, @span)}
    on.pointerup={targets.end_drag()}
    on.pointercancel={targets.end_drag()}
    on.pointerleave={targets.leave(event)}
    // The browser would take over a drag that begins inside a selection, to carry the text off.
    on.dragstart={event.prevent_default()}
  >
    <CoatPattern/>
    <Scenery bank={scene.bank}/>
    if scene.is_setting { <DraftPieces/> } else { <PuzzlePieces span={@span}/> }
    <Targets key={game.source}/>
  </svg>
}

view PuzzlePieces(span: Int) {
  for entry in game.herd.standing.filter_map(it => it) key words.stance_name(entry) {
    <Giraffe stance={entry} is_faint={game.clue?.muzzle == entry.muzzle}/>
  }
  <PencilLines/>
  <HintLines/>
  if game.clue is some(clue) {
    <Aim muzzle={clue.muzzle} first_hoof={game.picks.first_hoof}/>
  }
  <Muzzles/>
  if game.is_solved { <Egrets key={game.source} span={span}/> }
}

// A giraffe that's drinking shows its number again while it's selected.
view Muzzles() {
  for i, clue in game.bank.clues key i {
    is_selected = game.selected == i
    if is_selected or game.herd.standing[i] is none {
      <g transform={at(clue.muzzle)} aria-hidden="true">
        <Muzzle label={words.area(clue.half_squares)} is_selected={is_selected}/>
        <MarkCount giraffe={i}/>
      </g>
    }
  }
}

view DraftPieces() {
  for stance in editor.draft.herd key words.stance_name(stance) {
    <Giraffe stance={stance} is_faint={editor.selected == stance} least_tag_scale={1.15}/>
  }
  for stance in editor.rivals key words.stance_name(stance) {
    <polygon class="rival" points={corners(stance)} aria-hidden="true"/>
  }
  if editor.picks.muzzle is some(muzzle) {
    number = editor.draft.stance_at(muzzle).map(stance => words.area(stance.half_squares()))
    <Aim muzzle={muzzle} first_hoof={editor.picks.first_hoof}/>
    <g transform={at(muzzle)} aria-hidden="true">
      <Muzzle label={number else "?"} is_selected={true}/>
    </g>
  }
}
