// What the browser remembers of the 120 puzzles, and which puzzle was the latest.
import format { Flat }
import json { Json }
import ./bank { Bank }
import ./levels { Level, PuzzleId, puzzles_per_level }
import ./sheet { Sheet }
import ./source { Source }
import ./work { Work }

// In the JSON, the work's two lists stand beside the id.
pub data SavedSheet is Json { id: PuzzleId, work: Flat<Work> }

pub data Progress {
  latest: PuzzleId = PuzzleId { level: :dawn, number: 1 },
  // The one that was last played or left is at the end.
  sheets: List<SavedSheet> = [],
  // A puzzle stays here even if it's cleared.
  solved: List<PuzzleId> = [],
  // Whether some save was damaged, this or another, and no `Deed` has been done since.
  owes_warning: Bool = false,
  // The code of a shared puzzle that's even later than `latest`.
  latest_shared: Text? = none,
}

Progress is Json { owes_warning as "is_rescued" }

// Every release has written all of these, so a save that lacks one is damaged.
data Outline is Json {
  latest: json.RawJson,
  sheets: List<json.RawJson>,
  solved: List<json.RawJson>,
}

pub fn Progress.if_sound(text: Str) -> Progress? {
  _ = try json.try_decode<Outline>(text)
  json.try_decode<Progress>(text)
}

// Reads a save. If it's damaged, this keeps each sheet, tick and note that can be read by itself.
pub fn Progress.rescue(text: Str) -> Progress {
  claim result.owes_warning or json.try_decode<Progress>(text) == result
  claim if Progress.if_sound(text) is some(sound) { result == sound } else { result.owes_warning }

  if Progress.if_sound(text) is some(sound) { return sound }
  var progress = Progress { owes_warning: true }

  // A repeated name or deep nesting should spoil only the part that it's in.
  options = json.Options { allow_duplicates: true, keep_deeper_raw: true }
  doc = json.parse_with(text, options) catch _ { return progress }
  for part in doc.root().as_object() else json.no_members {
    match part.name {
      "latest" => progress.latest = json.try_decode<PuzzleId>(part.value.json()) else continue
      "latest_shared" => progress.latest_shared = json.try_decode<Text>(part.value.json())
      "sheets" => progress.sheets += readable_items<SavedSheet>(part.value)
      "solved" => progress.solved += readable_items<PuzzleId>(part.value)
      else => {}
    }
  }

  progress
}

fn readable_items<T: Json + Owned>(list: json.Node) -> List<T> {
  var items = List<T>()
  for item in list.as_list() else json.no_items {
    items.push(json.try_decode<T>(item.json()) else continue)
  }

  items
}

// The player is warned of damage on each visit, until they've done one of these.
pub type Deed = played(Source, Sheet) | changed_draft | dismissed_warning

// Nothing else ends the warning. A shared puzzle's work isn't kept here, but on the shelf.
pub fn Progress.take_in(edit self, deed: Deed) {
  claim not @owes_warning
  claim every id in old @solved { @solved.has(id) }
  claim if deed is :played(:numbered(id), sheet) {
    @restore(id, sheet.herd.bank) == sheet
      and @sheets.filter(it => it.id != id) == (old @sheets).filter(it => it.id != id)
  } else {
    @sheets == old @sheets and @solved == old @solved
  }

  @owes_warning = false
  match deed {
    :played(:numbered(id), sheet) => @record(id, sheet)
    :played(:shared(code), _) => @latest_shared = code
    :changed_draft | :dismissed_warning => {}
  }
}

fn Progress.record(edit self, id: PuzzleId, sheet: Sheet) {
  claim @latest == id and @latest_shared is none
  claim every other in old @solved { @solved.has(other) }
  claim @solved.has(id) == ((old @solved).has(id) or sheet.herd.is_complete())
  claim every other in old @sheets { other.id == id or @sheets.has(other) }
  claim every other in @solved { other == id or (old @solved).has(other) }
  claim if not sheet.is_blank() and not @solved.has(id) { @resume(id.level) == id }
  claim @sheets.filter(it => it.id != id) == (old @sheets).filter(it => it.id != id)
  claim @sheets.any(it => it.id == id) == not sheet.is_blank()
  claim @restore(id, sheet.herd.bank) == sheet

  @latest = id
  @latest_shared = none
  @sheets.retain(saved => saved.id != id)
  if not sheet.is_blank() { @sheets.push(SavedSheet { id, work: Flat(Work.on(sheet)) }) }
  if sheet.herd.is_complete() and not @solved.has(id) { @solved.push(id) }
}

// Notes that the player has left one puzzle for another, whether or not they made a move on it.
pub fn Progress.move_on(edit self, left: PuzzleId, opened: PuzzleId) {
  claim @latest == opened and @latest_shared is none
  claim @solved == old @solved and @owes_warning == old @owes_warning
  claim every saved: SavedSheet { @sheets.has(saved) == (old @sheets).has(saved) }
  claim @sheets.filter(it => it.id != left) == (old @sheets).filter(it => it.id != left)
  claim if @stage(left) == :begun { @resume(left.level) == left }

  @latest = opened
  @latest_shared = none
  @sheets = @sheets.filter(saved => saved.id != left) + @sheets.filter(saved => saved.id == left)
}

pub fn Progress.restore(self, id: PuzzleId, bank: Bank) -> Sheet {
  require bank.has_separate_muzzles()
  claim result.herd.bank == bank
  claim if @sheets.first_where(it => it.id == id) is some(saved) {
    every original: Sheet {
      if original.herd.bank == bank and saved.work.value.is_record_of(original) {
        result == original
      }
    }
  } else {
    result.is_blank()
  }

  // Work that belongs on another bank never takes the place of this puzzle's own.
  claim every own in @sheets {
    every original: Sheet {
      if own.id == id
          and original.herd.bank == bank
          and own.work.value.is_record_of(original)
          and @sheets.all(
            other => other == own or other.id != id or not other.work.value.fits(bank)
          ) {
        result == original
      }
    }
  }

  // A true record always fits its bank.
  prove every own in @sheets {
    every original: Sheet {
      if original.herd.bank == bank and own.work.value.is_record_of(original) {
        own.work.value.fits(bank)
      }
    }
  }

  first = @sheets.first_where(it => it.id == id) else return Sheet(bank)

  // Damage can give another puzzle's work this one's id.
  saved = @sheets.first_where(it => it.id == id and it.work.value.fits(bank)) else first
  saved.work.value.replay(bank)
}

pub type Stage = fresh | begun | solved

pub fn Progress.stage(self, id: PuzzleId) -> Stage {
  if @solved.has(id) { :solved } else if @sheets.any(it => it.id == id) { :begun } else { :fresh }
}

pub fn Progress.solved_count(self, level: Level) -> Int { @solved.count(id => id.level == level) }

// The level's puzzle that was last left unfinished, or else its first that's unsolved.
pub fn Progress.resume(self, level: Level) -> PuzzleId {
  claim result.level == level
  claim if @sheets.last_where(it => it.id.level == level and not @solved.has(it.id))
      is some(saved) {
    result == saved.id
  } else if @solved.has(result) {
    result.number == 1 and every id: PuzzleId { id.level != level or @solved.has(id) }
  } else {
    every id: PuzzleId {
      id.level != level or id.number >= result.number or @solved.has(id)
    }
  }

  for saved in reverse @sheets {
    if saved.id.level == level and not @solved.has(saved.id) { return saved.id }
  }

  level.puzzles().first_where(id => not @solved.has(id)) else PuzzleId { level, number: 1 }
}

// The next puzzle that's unsolved, going on through the day and round again.
pub fn Progress.next_after(self, id: PuzzleId) -> PuzzleId? {
  all = Level.all.flat_map(level => level.puzzles())
  here = Int(id.level) * puzzles_per_level + id.number
  unsolved = all[here..].first_where(it => not @solved.has(it))
  if unsolved is not none { unsolved } else { all[..here].first_where(it => not @solved.has(it)) }
}
