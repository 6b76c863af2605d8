// What's on show, which is either the puzzle that's being played or the draft. The board's pegs go
// through here, so that they needn't know which.
import ./address
import ./editor
import ./game
import ./geometry { Peg, Stance }
import ./picks { Picks }
import ./source { Source }

pub var is_setting = address.names_the_draft()

// The peg that's under the pointer, or that was last picked or given the focus.
pub var pointed: Peg? = none

// This is none while the draft is on show.
pub live source: Source? = if @is_setting { none } else { game.source }

// These are none for a shared puzzle too.
pub live id = if @source is some(:numbered(it)) { some(it) } else { none }
pub live level = @id?.level

pub live bank = if @is_setting { editor.bank } else { game.bank }
pub live picks = if @is_setting { editor.picks } else { game.picks }

pub fn show_puzzle(chosen: Source) {
  @is_setting = false
  @pointed = none
  game.load(chosen)
}

pub fn show_draft() {
  @is_setting = true
  @pointed = none
  game.select(none)
  editor.let_go()
}

pub fn point_at(peg: Peg?) { @pointed = peg }

// In the draft, no giraffe is ever waiting.
pub fn stance_of(giraffe: Size) -> Stance? {
  if @is_setting { editor.draft.herd[giraffe] } else { game.herd.standing[giraffe] }
}

pub fn pick(peg: Peg) {
  @pointed = peg
  if @is_setting { editor.pick(peg) } else { game.pick(peg) }
}

pub fn set_picks(picks: Picks) {
  if @is_setting { editor.set_picks(picks) } else { game.set_picks(picks) }
}
