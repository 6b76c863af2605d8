// A sheet as it's saved, for one of the 120 or for a shared puzzle.
import json { Json }
import ./bank { Bank }
import ./geometry { Stance }
import ./herd { Herd }
import ./sheet { Mark, Sheet }

// Unlike a sheet, this has no bank, and may break any rule.
pub data Work is Json { standing: List<Stance>, marks: List<Mark> }

pub const no_work = Work { standing: [], marks: [] }

pub fn Work.on(sheet: Sheet) -> Work {
  claim result.is_record_of(sheet)

  Work { standing: sheet.herd.standing.filter_map(it => it), marks: sheet.marks }
}

pub spec fn Work.is_record_of(self, sheet: Sheet) -> Bool {
  @marks == sheet.marks and lists(@standing, sheet.herd)
}

// Whether this could be work on that bank.
pub fn Work.fits(self, bank: Bank) -> Bool {
  @standing.all(stance => bank.clues.any(clue => bank.allows(clue, stance)))
    and @marks.all(mark => bank.clues.any(clue => bank.allows(clue, mark.stance)))
}

// Plays the saved moves again, so that any which break a rule are left out.
pub fn Work.replay(self, bank: Bank) -> Sheet {
  require bank.has_separate_muzzles()
  claim result.herd.bank == bank
  claim every original: Sheet {
    if original.herd.bank == bank and @is_record_of(original) { result == original }
  }

  var sheet = Sheet(bank)
  stand_all(edit sheet, @standing)
  mark_all(edit sheet, @marks)
  sheet
}

fn stand_all(edit sheet: Sheet, stances: [Stance]) {
  proved require sheet.is_blank()
  claim sheet.herd.bank == old sheet.herd.bank and sheet.marks.is_empty()
  claim every herd: Herd {
    if herd.bank == sheet.herd.bank and lists(stances, herd) { sheet.herd == herd }
  }

  for at, stance in stances {
    invariant sheet.herd.bank == old sheet.herd.bank and sheet.marks.is_empty()
    invariant every herd: Herd {
      if herd.bank == sheet.herd.bank and lists(stances, herd) {
        is_part(sheet.herd, herd, stances[..at])
      }
    }

    sheet.stand(sheet.herd.bank.giraffe_at(stance.muzzle) else continue, stance)
  }
}

spec fn lists(stances: [Stance], herd: Herd) -> Bool {
  every stance: Stance { stances.has(stance) == herd.standing.has(stance) }
}

// Whether `part` has just those of the whole herd's giraffes whose stances are done.
spec fn is_part(part: Herd, whole: Herd, done: [Stance]) -> Bool {
  every i in 0..whole.standing.size {
    if whole.standing[i] is some(stance) and done.has(stance) {
      part.standing[i] == stance
    } else {
      part.standing[i] is none
    }
  }
}

fn mark_all(edit sheet: Sheet, marks: [Mark]) {
  proved require sheet.marks.is_empty()
  spec bank = old sheet.herd.bank
  spec are_sound = marks.all_distinct(mark => mark.stance)
    and every mark in marks { bank.clues.any(clue => bank.allows(clue, mark.stance)) }
  claim sheet.herd == old sheet.herd
  claim if are_sound { sheet.marks == marks }

  for at, mark in marks {
    invariant if are_sound { sheet.marks == marks[..at] }

    sheet.set_crossed_out(mark.stance, mark.is_crossed_out)
  }
}
