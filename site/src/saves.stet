// Keeps the player's work in the browser's storage, and says so if any of it is damaged.
import json { Json }
import storage
import widgets/toasts
import ./draft { Draft, Plan, blank_plan }
import ./editor
import ./game
import ./progress { Progress }
import ./shelf { Shelf }
import ./visits { Visit, progress_after, shelf_after }

// `is_rescued` means that this stands in for damaged text.
data SavedDraft is Json { plan: Plan = blank_plan, is_rescued: Bool = false }

// The first release saved here. It's only read, to start from until there's a newer save.
live first_saved = storage.slot("giraffes", Progress {}, from_text: read_save)

// This area outlasts a crash. What one took comes back just as another tab's move would.
live saved = storage.slot(
  "giraffes",
  @first_saved.value,
  from_text: read_save,
  area: :unsent,
  on.outside_change: game.follow_other_tab(),
)

// The draft and the shared puzzles have keys of their own, so that no damage to them can reach the
// rest, and so that a tab which is still running an earlier release doesn't save over them.
live saved_draft = storage.slot(
  "giraffes.draft",
  SavedDraft {},
  from_text: read_draft,
  to_text: write_draft,
  area: :unsent,
  on.outside_change: editor.follow_other_tab(),
)

live saved_shelf = storage.slot(
  "giraffes.shared",
  Shelf {},
  from_text: read_shelf,
  to_text: write_shelf,
  area: :unsent,
  on.outside_change: game.follow_other_tab(),
)

// This isn't in the work's area, since a write there also copies the work, as this window last saw
// it, to where it's kept for a crash.
live saved_visits = storage.slot("giraffes.visits", List<Visit>())

pub live progress = progress_after(@saved.value, @saved_visits.value)
pub live shelf = shelf_after(@saved_shelf.value, @saved_visits.value)
live is_damaged = @progress.is_rescued or @saved_draft.value.is_rescued or @shelf.is_rescued

pub fn read_again() {
  @saved.read_again()
  @saved_draft.read_again()
  @saved_shelf.read_again()
  @saved_visits.read_again()
}

pub fn stored_draft() -> Draft {
  Draft.from(@saved_draft.value.plan) catch _ { panic("only a sound plan is read or saved") }
}

pub fn store_draft(draft: Draft) {
  deal_with_damage()
  @saved_draft.set(SavedDraft { plan: draft.plan() })
  if @progress.is_rescued { @saved.change(it => it.is_rescued = false) }
}

fn read_draft(text: Str) -> SavedDraft? {
  plan = Plan.if_sound(text) else return SavedDraft { is_rescued: true }
  SavedDraft { plan }
}

// A slot saves a change only if it alters the text, so the mark has to show there.
fn write_draft(it: SavedDraft) -> Text {
  if it.is_rescued { "rescued" } else { json.encode(it.plan) }
}

fn read_shelf(text: Str) -> Shelf? { Shelf.rescue(text) }

fn write_shelf(shelf: Shelf) -> Text {
  if shelf.is_rescued { "rescued\n{shelf.text()}" } else { shelf.text() }
}

fn read_save(text: Str) -> Progress? { Progress.rescue(text) }

pub fn change_progress(make_change: pure fn(edit Progress)) {
  deal_with_damage()
  take_in_visits()
  @saved.change(make_change)
}

pub fn change_shelf(make_change: pure fn(edit Shelf)) {
  deal_with_damage()
  take_in_visits()
  @saved_shelf.change(make_change)
}

pub fn note(visit: Visit) {
  look_for_damage()
  save_held_work()
  if progress_after(@progress, [visit]) == @progress and shelf_after(@shelf, [visit]) == @shelf {
    return
  }

  @saved_visits.change(it => {
    it.retain(earlier => not visit.outdates(earlier))
    it.push(visit)
  })
}

// There may be room by now for this window's own moves, if there was none when they were made.
fn save_held_work() {
  if @saved.has_failed {
    @saved.change(_ => {})
  }

  if @saved_shelf.has_failed {
    @saved_shelf.change(_ => {})
  }
}

// The visits came before the change that's about to be saved, and mustn't be applied on top of it.
fn take_in_visits() {
  noted = @saved_visits.value
  if noted.is_empty() { return }
  @saved.change(it => it = progress_after(it, noted))
  if @shelf != @saved_shelf.value { @saved_shelf.change(it => it = shelf_after(it, noted)) }
  @saved_visits.set([])
}

// Every change to a save begins here, so that none replaces damaged text unnoticed. From then on,
// it's the progress that remembers the warning.
fn deal_with_damage() {
  look_for_damage()
  if @saved_draft.value.is_rescued or @shelf.is_rescued {
    @saved.change(it => it.is_rescued = true)
    @saved_draft.change(it => it.is_rescued = false)
    @saved_shelf.change(it => it.is_rescued = false)
  }
}

fn look_for_damage() {
  read_again()
  if @is_damaged { warn_of_damage() }
  if damaged_text() is some(text) { keep_aside("giraffes", text) }
  if @saved_draft.value.is_rescued or @saved_draft.has_failed {
    keep_aside_if("giraffes.draft", text => Plan.if_sound(text) is none)
  }

  if @shelf.is_rescued or @saved_shelf.has_failed {
    keep_aside_if("giraffes.shared", text => Shelf.rescue(text).is_rescued)
  }
}

fn keep_aside_if(name: Str, is_spoiled: fn(Str) -> Bool) {
  if Storage.get(:unsent, name) is some(text) and is_spoiled(text) { keep_aside(name, text) }
}

// It's there until a change to the save succeeds.
pub fn damaged_text() -> Text? {
  if not @progress.is_rescued and not @saved.has_failed { return none }
  text = try Storage.get(:unsent, "giraffes")
  if Progress.if_sound(text) is none { text } else { none }
}

// A slot does this only for text that it gets nothing from. Earlier copies are kept.
fn keep_aside(name: Str, text: Str) {
  var key = "{name}.unread", count = 1
  while Storage.get(:unsent, key) is some(earlier) {
    if earlier == text { return }
    count += 1
    key = "{name}.unread.{count}"
  }

  // If there's no room for the copy, the player's move matters more.
  _ = Storage.set(:unsent, key, text)
}

task notice_damage {
  run while @is_damaged

  warn_of_damage()
}

action warn_of_damage() {
  skip if running

  warning = "Some of your saved work couldn't be read."
  _ = await toasts.show_with_button(warning, "OK", kind: :warning, duration: 0s)
  change_progress(it => it.is_rescued = false)
}
