// What's beside the board: how the puzzle is going, and what to do next.
import icons { Icon }
import ./advice
import ./field_guide { FieldGuide }
import ./game
import ./pencil { MarkList }
import ./words

pub view Status() {
  <section class="status-card">
    <h2>"{game.herd.drinking_count()} of {game.bank.clues.size} drinking"</h2>
    <p role="status" class.complaint={game.complaint is not none}>{game.complaint else prompt()}</p>
    if game.hint is some(hint) {
      <button class="primary" on.click={game.follow_hint()}>{advice.remedy(hint.reason)}</button>
    } else if game.selected is some(i) and game.herd.standing[i] is not none {
      <button on.click={game.lift()}>"Lift this giraffe"</button>
    }
    if game.is_solved and game.progress.next_after(game.id) is some(next) {
      <button class="primary" on.click={game.open(next)}>"Next: {next.title()}"</button>
    }
  </section>
}

fn prompt() -> Text {
  if game.hint is some(hint) { return advice.explanation(hint) }
  clue = game.clue else {
    return if game.is_solved { "Every giraffe is drinking." } else { "Pick a numbered muzzle." }
  }

  if game.first_hoof is some(first) {
    "One hoof is on {first.name()}. Pick another peg that's just as far from the muzzle."
  } else {
    "This giraffe's triangle needs an area of {words.area(clue.half_squares)}. Pick a dry peg for one hoof."
  }
}

pub view Tools() {
  <div class="tools" role="group" aria-label="Tools">
    <button aria-pressed={game.is_penciling} on.click={game.toggle_pencil()}>
      <Icon name={icons.pencil}/>"Pencil"
    </button>
    <button disabled={game.is_solved} on.click={game.ask_for_hint()}>
      <Icon name={icons.lightbulb}/>"Hint"
    </button>
    <button disabled={not game.can_undo} on.click={game.undo()}>
      <Icon name={icons.undo_2}/>"Undo"
    </button>
    <button disabled={not game.can_redo} on.click={game.redo()}>
      <Icon name={icons.redo_2}/>"Redo"
    </button>
    <button disabled={game.sheet.is_blank()} on.click={game.start_over()}>
      <Icon name={icons.rotate_ccw}/>"Clear"
    </button>
  </div>
}

pub view Notebook() {
  giraffe = game.selected else return

  <div class="notebook">
    <FieldGuide half_squares={game.bank.clues[giraffe].half_squares} side={game.bank.side}/>
    <MarkList giraffe={giraffe}/>
  </div>
}
