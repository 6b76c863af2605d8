// What's on show, which is either the puzzle that's being played or the draft.
import ./address
import ./editor
import ./game
import ./geometry { Peg }
import ./source { Source }

pub var is_setting = address.names_the_draft()

// The peg that's under the pointer, or that was last picked or given the focus.
pub var pointed: Peg? = none

// This is none while the draft is on show.
pub live source: Source? = if @is_setting { none } else { game.source }

// These are none for a shared puzzle too.
pub live id = if @source is some(:numbered(it)) { some(it) } else { none }
pub live level = @id?.level

pub live bank = if @is_setting { editor.bank } else { game.bank }

pub fn show_puzzle(chosen: Source) {
  @is_setting = false
  @pointed = none
  game.load(chosen)
}

pub fn show_draft() {
  @is_setting = true
  @pointed = none
  game.select(none)
  editor.let_go()
}

pub fn point_at(peg: Peg?) { @pointed = peg }
