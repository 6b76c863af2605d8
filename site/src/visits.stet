// The puzzles that have been opened and left since the last move. They're saved apart from the
// work, since a window that's been busy would put back the work as it last saw it.
import json { Json }
import ./levels { PuzzleId }
import ./progress { Progress, SavedSheet }
import ./shelf { Entry, Shelf }
import ./source { Source }

// The form in which going from one `Source` to another is stored, which only saves.stet needs. It
// names the one of the 120 that was left, since its level resumes there.
pub type Visit = numbered(left: PuzzleId, opened: PuzzleId) | shared(Text)
pub Visit is Json

// A visit to one of the 120 has to name both ends, so here the puzzle is both. As the one that's
// left, it's where its level resumes, and as the one that's opened, it's the latest.
pub fn Visit.making_latest(source: Source) -> Visit {
  match source {
    :numbered(id) => :numbered(id, id)
    :shared(code) => :shared(code)
  }
}

// Whether `earlier` makes no difference, once this has come after it.
pub fn Visit.outdates(self, earlier: Visit) -> Bool {
  match (self, earlier) {
    (:numbered(left, _), :numbered(left_earlier, _)) => left == left_earlier
    else => self == earlier
  }
}

pub fn progress_after(take progress: Progress, visits: [Visit]) -> Progress {
  claim result.solved == progress.solved and result.owes_warning == progress.owes_warning
  claim every saved: SavedSheet { result.sheets.has(saved) == progress.sheets.has(saved) }

  var after = progress
  for visit in visits {
    match visit {
      :numbered(left, opened) => after.move_on(left, opened)
      :shared(code) => after.latest_shared = copy code
    }
  }

  after
}

pub fn shelf_after(take shelf: Shelf, visits: [Visit]) -> Shelf {
  claim every entry: Entry { result.entries.has(entry) == shelf.entries.has(entry) }

  var after = shelf
  for visit in visits {
    if visit is :shared(code) { after.bring_forward(code) }
  }

  after
}
