// Keeps the player's work in the browser's storage, and says so if any of it is damaged.
//
// A window that's been busy may not have seen another's latest move, and would take it back by
// writing over the work. So only a move, Forget or dismissing the warning does that, and each
// begins with `write_over_damage`. Opening or leaving a puzzle only calls `keep_damage_aside`, and
// saves no work but a move of this window's that there was no room for.
import json { Json }
import storage
import widgets/toasts
import ./damage { Save }
import ./draft { Draft, Plan, blank_plan }
import ./progress { Progress }
import ./sheet { Sheet }
import ./shelf { Shelf }
import ./source { Source }
import ./visits { Visit, progress_after, shelf_after }

// As on a shelf, `is_rescued` means that this was read from damaged text.
data SavedDraft is Json { plan: Plan = blank_plan, is_rescued: Bool = false }

// How often work has come from another tab, so that what's on show can follow it.
pub var outside_moves = 0
pub var outside_draft_changes = 0

// The first release saved here. It's only read, to start from until there's a newer save.
live first_saved = storage.slot("giraffes", Progress {}, from_text: read_progress)

// This area outlasts a crash. What one took comes back just as another tab's move would.
live saved_progress = storage.slot(
  "giraffes",
  @first_saved.value,
  from_text: read_progress,
  area: :unsent,
  on.outside_change: @outside_moves += 1,
)

live saved_draft = storage.slot(
  "giraffes.draft",
  SavedDraft {},
  from_text: read_draft,
  to_text: write_draft,
  area: :unsent,
  on.outside_change: @outside_draft_changes += 1,
)

live saved_shelf = storage.slot(
  "giraffes.shared",
  Shelf {},
  from_text: read_shelf,
  to_text: write_shelf,
  area: :unsent,
  on.outside_change: @outside_moves += 1,
)

// This isn't in the work's area, since a write there also copies the work, as this window last saw
// it, to where it's kept for a crash.
live saved_visits = storage.slot("giraffes.visits", List<Visit>())

pub live progress = progress_after(@saved_progress.value, @saved_visits.value)
pub live shelf = shelf_after(@saved_shelf.value, @saved_visits.value)
live has_rescued_draft_or_shelf = @saved_draft.value.is_rescued or @shelf.is_rescued
live owes_warning = @progress.owes_warning or @has_rescued_draft_or_shelf

fn read_progress(text: Str) -> Progress? { Progress.rescue(text) }

fn read_draft(text: Str) -> SavedDraft? {
  plan = Plan.if_sound(text) else return SavedDraft { is_rescued: true }
  SavedDraft { plan }
}

// A slot saves a change only if it alters the text. So a rescued value is given a text of its own,
// and clearing `is_rescued` is then enough to replace the damage.
fn write_draft(it: SavedDraft) -> Text {
  if it.is_rescued { "rescued" } else { json.encode(it.plan) }
}

fn read_shelf(text: Str) -> Shelf? { Shelf.rescue(text) }

fn write_shelf(shelf: Shelf) -> Text {
  if shelf.is_rescued { "rescued\n{shelf.text()}" } else { shelf.text() }
}

pub fn read_again() {
  @saved_progress.read_again()
  @saved_draft.read_again()
  @saved_shelf.read_again()
  @saved_visits.read_again()
}

pub fn stored_draft() -> Draft {
  Draft.from(@saved_draft.value.plan) catch _ { panic("only a sound plan is read or saved") }
}

// It's there until a change to that save succeeds.
pub fn damaged_text(save: Save) -> Text? {
  // To spare reading each text at every move, this goes by the slot first. One that has failed to
  // save is holding a newer value than its text.
  is_in_doubt = match save {
    :progress => @progress.owes_warning or @saved_progress.has_failed
    :draft => @saved_draft.value.is_rescued or @saved_draft.has_failed
    :shelf => @shelf.is_rescued or @saved_shelf.has_failed
  }

  if is_in_doubt { save.damaged_text() } else { none }
}

// Warns of any damage and copies its text, but writes over no work.
fn keep_damage_aside() {
  read_again()
  if @owes_warning { warn_until_dismissed() }
  for save in Save.all {
    if damaged_text(save) is some(text) { save.keep_aside(text) }
  }
}

// `left` is none if the player comes from the draft.
pub fn note_opening(opened: Source, left: Source?) {
  if left is some(:numbered(from)) and opened is :numbered(to) { return note(:numbered(from, to)) }

  // No other pair fits in one visit.
  if left is some(it) { note_leaving(it) }
  note(Visit.making_latest(opened))
}

// A puzzle that's left becomes the latest, if it's begun.
pub fn note_leaving(left: Source) {
  is_begun = match left {
    :numbered(id) => @progress.stage(id) == :begun
    :shared(code) => @shelf.find(code)?.is_solved == false
  }

  if is_begun { note(Visit.making_latest(left)) }
}

// Writes over no work, unless this window is holding a move of its own.
fn note(visit: Visit) {
  keep_damage_aside()
  save_held_moves()
  if progress_after(@progress, [visit]) == @progress and shelf_after(@shelf, [visit]) == @shelf {
    return
  }

  @saved_visits.change(it => {
    it.retain(earlier => not visit.outdates(earlier))
    it.push(visit)
  })
}

// A slot holds a change that there was no room for, and tries again with its next one. So an empty
// change saves what's held, if there's room by now.
fn save_held_moves() {
  if @saved_progress.has_failed {
    @saved_progress.change(_ => {})
  }

  if @saved_shelf.has_failed {
    @saved_shelf.change(_ => {})
  }
}

pub fn save_sheet(source: Source, sheet: Sheet) {
  if source is :shared(code) { change_shelf(it => it.record(code, sheet)) }
  change_progress(it => it.take_in(:played(source, sheet)))
}

pub fn save_draft(draft: Draft) {
  write_over_damage()
  @saved_draft.set(SavedDraft { plan: draft.plan() })
  if @progress.owes_warning { @saved_progress.change(it => it.take_in(:changed_draft)) }
}

pub fn forget(code: Str) {
  change_shelf(it => it.forget(code))
  if @progress.latest_shared == code { change_progress(it => it.latest_shared = none) }
}

fn change_progress(make_change: pure fn(edit Progress)) {
  write_over_damage()
  take_in_visits()
  @saved_progress.change(make_change)
}

fn change_shelf(make_change: pure fn(edit Shelf)) {
  write_over_damage()
  take_in_visits()
  @saved_shelf.change(make_change)
}

// Puts what was rescued in place of a damaged draft or shelf, once that's been kept aside. Nothing
// there then shows the damage, so the progress has to remember the warning. Its own damaged text
// goes with its next change.
fn write_over_damage() {
  keep_damage_aside()
  if @has_rescued_draft_or_shelf {
    @saved_progress.change(it => it.owes_warning = true)
    @saved_draft.change(it => it.is_rescued = false)
    @saved_shelf.change(it => it.is_rescued = false)
  }
}

// The visits came before the change that's about to be saved, and mustn't be applied on top of it.
fn take_in_visits() {
  noted = @saved_visits.value
  if noted.is_empty() { return }
  @saved_progress.change(it => it = progress_after(it, noted))
  if @shelf != @saved_shelf.value { @saved_shelf.change(it => it = shelf_after(it, noted)) }
  @saved_visits.set([])
}

task warn_while_owed {
  run while @owes_warning

  warn_until_dismissed()
}

// The warning stays on show even after a move, which only spares the player it on later visits.
action warn_until_dismissed() {
  skip if running

  warning = "Some of your saved work couldn't be read."
  _ = await toasts.show_with_button(warning, "OK", kind: :warning, duration: 0s)
  change_progress(it => it.take_in(:dismissed_warning))
}
