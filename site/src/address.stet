// Which puzzle an address names, and what the page opens on.
import router
import widgets/toasts
import ./levels { PuzzleId }
import ./link
import ./saves
import ./source { Source }

pub const of_draft: Href = "?draft"

// A code's name has one letter, so that a link which is cut short anywhere still has it.
pub fn of(source: Source) -> Href {
  match source {
    :numbered(it) => "?level={it.level.name}&puzzle={it.number}"
    :shared(code) => "?b={code}"
  }
}

// This is true until the player has been told.
var has_unsound_link = router.query("b") is some(code) and link.puzzle_in(code) is none

pub fn refuse_link() { @has_unsound_link = true }

task warn_of_unsound_link {
  run while @has_unsound_link

  toasts.show("That link isn't a sound puzzle.", kind: :warning, duration: 0s)
  @has_unsound_link = false
}

pub fn names_the_draft() -> Bool {
  router.query("draft") is not none and router.query("b") is none
}

// The puzzle that the page opens on, or that waits behind the draft.
pub fn first_puzzle() -> Source {
  if @has_unsound_link { latest_puzzle() } else { named_puzzle() else latest_puzzle() }
}

fn named_puzzle() -> Source? {
  if router.query("b") is some(code) { return :shared(code) }
  :numbered(try PuzzleId.parse(try router.query("level"), try router.query("puzzle")))
}

fn latest_puzzle() -> Source {
  if saves.progress.latest_shared is some(code) and link.puzzle_in(code) is not none {
    :shared(code)
  } else {
    :numbered(saves.progress.latest)
  }
}
