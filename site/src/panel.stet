// What's beside the board: how the puzzle is going, and what to do next.
import icons { Icon }
import ./advice
import ./field_guide { FieldGuide }
import ./finale { Finale }
import ./game
import ./navigation
import ./pencil { MarkList }
import ./help { Rules }
import ./words

pub view Status() {
  <section class="status-card" tabindex="-1">
    <header>
      <h2>"{game.herd.drinking_count()} of {game.bank.clues.size} drinking"</h2>
      <NextStep/>
    </header>
    <p role="status" class.complaint={game.complaint is not none}>{game.complaint else prompt()}</p>
  </section>
}

// The one thing that it makes sense to offer now, or else a drop of water for each giraffe.
view NextStep() {
  if game.hint is some(hint) {
    <button class="primary small" on.click={game.follow_hint()}>
      {advice.remedy(hint.reason)}
    </button>
  } else if game.selected is some(i) and game.herd.standing[i] is not none {
    <button class="small" on.click={game.lift()}>"Lift this giraffe"</button>
  } else {
    <div class="drops" aria-hidden="true">
      for i in 0..game.bank.clues.size {
        <svg viewBox="0 0 12 16" class.full={i < game.herd.drinking_count()}>
          <path d="M6 1Q11 7 11 10A5 5 0 0 1 1 10Q1 7 6 1Z"/>
        </svg>
      }
    </div>
  }
}

fn prompt() -> Text {
  if game.hint is some(hint) { return advice.explanation(hint) }
  clue = game.clue else {
    if game.is_solved { return "Every giraffe is drinking." }
    return if game.just_stood.is_empty() {
      "Pick a numbered muzzle."
    } else {
      words.stood(game.just_stood)
    }
  }

  if game.picks.first_hoof is some(first) {
    words.second_hoof(first)
  } else if game.is_penciling {
    "Pick two hooves to sketch a stance of area {words.area(clue.half_squares)}, or to erase one that's sketched already."
  } else if game.selected is some(i) and game.herd.standing[i] is some(stance) {
    words.drinking_on(stance)
  } else {
    "This giraffe's triangle needs an area of {words.area(clue.half_squares)}. Pick a dry peg for one hoof."
  }
}

pub view Tools() {
  <div class="tools" role="group" aria-label="Tools">
    <button aria-pressed={game.is_penciling} on.click={game.toggle_pencil()}>
      <Icon name={icons.pencil}/>"Pencil"
    </button>
    <button disabled={game.is_solved} on.click={game.ask_for_hint()}>
      <Icon name={icons.lightbulb}/>"Hint"
    </button>
    <button class="ones" disabled={not game.has_ones} on.click={game.stand_the_ones()}>
      <Icon name={icons.check_check}/>"Stand the ones"
    </button>
    <button disabled={not game.can_undo} on.click={game.undo()}>
      <Icon name={icons.undo_2}/>"Undo"
    </button>
    <button disabled={not game.can_redo} on.click={game.redo()}>
      <Icon name={icons.redo_2}/>"Redo"
    </button>
    <button disabled={game.sheet.is_blank()} on.click={game.start_over()}>
      <Icon name={icons.rotate_ccw}/>"Clear"
    </button>
  </div>
}

pub view Notebook() {
  <div class="notebook">
    if game.selected is some(giraffe) {
      <FieldGuide half_squares={game.bank.clues[giraffe].half_squares} side={game.bank.side}/>
      <MarkList giraffe={giraffe}/>
    } else if game.is_solved {
      <Finale/>
    } else {
      <Rules/>
    }
    if game.is_solved {
      <button on.click={navigation.start_draft_from_puzzle()}>"Start from this puzzle"</button>
    }
  </div>
}
