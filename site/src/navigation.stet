// Opening and leaving puzzles and the draft.
import router
import ./address
import ./editor
import ./game
import ./levels { Level }
import ./link
import ./saves
import ./scene
import ./source { Source }

pub fn open(chosen: Source) {
  if chosen is :shared(code) and link.puzzle_in(code) is none { return address.refuse_link() }
  if chosen == scene.source { return }

  // Showing a puzzle is slow, so the visit is noted first, before another window's next move.
  saves.note_opening(chosen, left: scene.source)
  scene.show_puzzle(chosen)
}

pub fn open_level(level: Level) {
  if level != scene.level { open(:numbered(saves.progress.resume(level))) }
}

pub fn open_draft() {
  leave()
  scene.show_draft()
}

pub fn start_draft_from_puzzle() {
  open_draft()
  editor.start_from(game.puzzle)
}

// If the puzzle is open, it stays so, and goes blank.
pub fn forget(code: Str) {
  saves.forget(code)
  if game.source == :shared(code) { game.load_sheet() }
}

fn leave() {
  if scene.source is some(left) { saves.note_leaving(left) }
}

// Following a link or closing the tab leaves the puzzle too.
task leave_with_the_page {
  opened_with = saves.damaged_text(:progress)
  loop {
    await Window.wait_for(["pagehide"])

    // Damage that came while the page was open is left as it is, for the next page to find.
    saves.read_again()
    if saves.damaged_text(:progress) is some(text) and text != opened_with { continue }
    leave()
  }
}

// The address always names what's on show, so that it can be shared or reloaded.
task keep_address {
  restart on scene.source, router.url

  router.replace(if scene.source is some(it) { address.of(it) } else { address.of_draft })
}
