// Keeps the player's work in the browser's storage, and says so if any of it is damaged.
import storage
import widgets/toasts
import ./game
import ./progress { Progress }

// The first release saved here. It's only read, to start from until there's a newer save.
live first_saved = storage.slot("giraffes", Progress {}, from_text: read_save)

// This area outlasts a crash. What one took comes back just as another tab's move would.
live saved = storage.slot(
  "giraffes",
  @first_saved.value,
  from_text: read_save,
  area: :unsent,
  on.outside_change: game.follow_other_tab(),
)

pub live progress = @saved.value

pub fn read_again() { @saved.read_again() }

fn read_save(text: Str) -> Progress? { Progress.rescue(text) }

// Every change to the save goes through here, so that none replaces damaged text unnoticed.
pub fn change_progress(make_change: pure fn(edit Progress)) {
  @saved.read_again()
  if @progress.is_rescued { warn_of_damage() }
  if damaged_text() is some(text) { keep_aside(text) }
  @saved.change(make_change)
}

// It's there until a change to the save succeeds.
pub fn damaged_text() -> Text? {
  if not @progress.is_rescued and not @saved.has_failed { return none }
  text = try Storage.get(:unsent, "giraffes")
  if Progress.if_sound(text) is none { text } else { none }
}

// A slot does this only for text that it gets nothing from. Earlier copies are kept.
fn keep_aside(text: Str) {
  var key = "giraffes.unread", count = 1
  while Storage.get(:unsent, key) is some(earlier) and earlier != text {
    count += 1
    key = "giraffes.unread.{count}"
  }

  // If there's no room for the copy, the player's move matters more.
  _ = Storage.set(:unsent, key, text)
}

task notice_damage {
  run while @progress.is_rescued

  warn_of_damage()
}

action warn_of_damage() {
  skip if running

  warning = "Some of your saved work couldn't be read."
  _ = await toasts.show_with_button(warning, "OK", kind: :warning, duration: 0s)
  change_progress(it => it.is_rescued = false)
}
