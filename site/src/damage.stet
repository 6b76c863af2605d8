// Finds the damaged text of a save, and keeps a copy of it. Nothing here writes over work.
import ./draft { Plan }
import ./progress { Progress }
import ./shelf { Shelf }

// The three places where work is kept. The draft and the shared puzzles have keys of their own, so
// that no damage to them can reach the rest, and so that a tab which is still running an earlier
// release doesn't save over them. The slots in saves.stet spell the keys out again, since
// `stet accept` records no key that's computed.
pub table Save | key: Str {
  progress     | "giraffes"
  draft        | "giraffes.draft"
  shelf        | "giraffes.shared"
}

// Returns none if what's stored is sound, or if nothing is.
pub fn Save.damaged_text(self) -> Text? {
  text = try Storage.get(:unsent, @key)
  is_damaged = match self {
    :progress => Progress.if_sound(text) is none
    :draft => Plan.if_sound(text) is none
    :shelf => Shelf.rescue(text).is_rescued
  }

  if is_damaged { text } else { none }
}

// A slot does this only for text that it gets nothing from. Earlier copies are kept.
pub fn Save.keep_aside(self, text: Str) {
  var key = "{@key}.unread", count = 1
  while Storage.get(:unsent, key) is some(earlier) {
    if earlier == text { return }
    count += 1
    key = "{@key}.unread.{count}"
  }

  // If there's no room for the copy, the player's move matters more.
  _ = Storage.set(:unsent, key, text)
}
