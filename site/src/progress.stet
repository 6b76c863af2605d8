// What the browser remembers between visits.
import json { Json }
import ./bank { Bank }
import ./geometry { Stance }
import ./levels { Level, PuzzleId, puzzles_per_level }
import ./sheet { Mark, Sheet }

pub data SavedSheet is Json { id: PuzzleId, standing: List<Stance>, marks: List<Mark> }

// `sheets` has the one that was last played or left at its end. A puzzle stays in `solved` even if it's cleared.
pub data Progress is Json {
  latest: PuzzleId = PuzzleId { level: :dawn, number: 1 },
  sheets: List<SavedSheet> = [],
  solved: List<PuzzleId> = [],
}

pub fn Progress.record(edit self, id: PuzzleId, sheet: Sheet) {
  claim every other in old @solved { @solved.has(other) }
  claim @solved.has(id) == ((old @solved).has(id) or sheet.herd.is_complete())
  claim every other in old @sheets { other.id == id or @sheets.has(other) }
  claim every other in @solved { other == id or (old @solved).has(other) }
  claim if not sheet.is_blank() and not @solved.has(id) { @resume(id.level) == id }

  @latest = id
  @sheets.retain(saved => saved.id != id)
  if not sheet.is_blank() {
    standing = sheet.herd.standing.filter_map(it => it)
    @sheets.push(SavedSheet { id, standing, marks: sheet.marks })
  }

  if sheet.herd.is_complete() and not @solved.has(id) { @solved.push(id) }
}

// Notes that the player has left one puzzle for another, whether or not they made a move on it.
pub fn Progress.move_on(edit self, left: PuzzleId, opened: PuzzleId) {
  claim @latest == opened and @solved == old @solved
  claim every saved: SavedSheet { @sheets.has(saved) == (old @sheets).has(saved) }
  claim if @stage(left) == :begun { @resume(left.level) == left }

  @latest = opened
  @sheets = @sheets.filter(saved => saved.id != left) + @sheets.filter(saved => saved.id == left)
}

// Plays the saved moves again, so that any which break a rule are left out.
pub fn Progress.restore(self, id: PuzzleId, bank: Bank) -> Sheet {
  var sheet = Sheet(bank)
  saved = @sheets.first_where(it => it.id == id) else return sheet
  for stance in saved.standing {
    sheet.stand(bank.giraffe_at(stance.muzzle) else continue, stance)
  }

  for mark in saved.marks { sheet.set_crossed_out(mark.stance, mark.is_crossed_out) }
  sheet
}

pub type Stage = fresh | begun | solved

pub fn Progress.stage(self, id: PuzzleId) -> Stage {
  if @solved.has(id) { :solved } else if @sheets.any(it => it.id == id) { :begun } else { :fresh }
}

pub fn Progress.solved_count(self, level: Level) -> Int { @solved.count(id => id.level == level) }

// The level's puzzle that was last left unfinished, or else its first that's unsolved.
pub fn Progress.resume(self, level: Level) -> PuzzleId {
  claim result.level == level
  claim if @sheets.last_where(it => it.id.level == level and not @solved.has(it.id)) is some(saved) {
    result == saved.id
  } else if @solved.has(result) {
    result.number == 1 and every id: PuzzleId { id.level != level or @solved.has(id) }
  } else {
    every id: PuzzleId { id.level != level or id.number >= result.number or @solved.has(id) }
  }

  for saved in reverse @sheets {
    if saved.id.level == level and not @solved.has(saved.id) { return saved.id }
  }

  level.puzzles().first_where(id => not @solved.has(id)) else PuzzleId { level, number: 1 }
}

// The next puzzle that's unsolved, going on through the day and round again.
pub fn Progress.next_after(self, id: PuzzleId) -> PuzzleId? {
  all = Level.all.flat_map(level => level.puzzles())
  here = Int(id.level) * puzzles_per_level + id.number
  unsolved = all[here..].first_where(it => not @solved.has(it))
  if unsolved is not none { unsolved } else { all[..here].first_where(it => not @solved.has(it)) }
}
