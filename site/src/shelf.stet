// What the browser remembers of shared puzzles. Each is known by its link's code.
import json { Json }
import ./bank { Bank }
import ./link
import ./sheet { Sheet }
import ./work { Work, no_work }

pub data Entry is Json { code: Text, is_solved: Bool, work: Work }

// The puzzles that are begun or solved, latest first. `is_rescued` means that this was read from
// damaged text.
pub data Shelf is Json { entries: List<Entry> = [], is_rescued: Bool = false }

// Each puzzle has a line, with its code, its tick and its work. So unlike in one piece of JSON,
// even a lost bracket spoils only the part that it's in.
pub fn Shelf.text(self) -> Text {
  @entries.map(it => "{it.code} {it.is_solved} {json.encode(it.work)}\n").join("")
}

pub fn Shelf.rescue(text: Str) -> Shelf {
  claim result.entries.all_distinct(it => it.code)

  var shelf = Shelf {}
  for line in text.lines() {
    // Nothing but a puzzle's work ends with "]}", so that parts two whose line break is damaged.
    parts = line.replace("]}", "]}\n").lines()
    if parts.size != 1 { shelf.is_rescued = true }
    for part in parts { shelf.read(part) }
  }

  shelf
}

fn Shelf.read(edit self, line: Str) {
  claim if (old @entries).all_distinct(it => it.code) { @entries.all_distinct(it => it.code) }

  // What the line break became may have been left before the code.
  stray = if link.bank_in(line.cut(' ').0) is none { line.first_chars(1).size } else { 0 }
  (code, rest) = line[stray..].cut(' ')
  if link.bank_in(code) is none or @find(code) is not none {
    @is_rescued = true
    return
  }

  (tick, last) = (rest else "").cut(' ')
  work = json.try_decode<Work>(last else "")
  if stray > 0 or work is none or tick is not "true" | "false" { @is_rescued = true }
  @entries.push(Entry { code, is_solved: tick == "true", work: work else no_work })
}

pub fn Shelf.find(self, code: Str) -> Entry? { @entries.first_where(it => it.code == code) }

spec fn Shelf.others(self, code: Str) -> [Entry] { @entries.filter(it => it.code != code) }

pub fn Shelf.record(edit self, code: Str, sheet: Sheet) {
  spec has_tick = sheet.herd.is_complete() or (old self).find(code)?.is_solved == true
  claim @others(code) == (old self).others(code)
  claim if has_tick or not sheet.is_blank() {
    @entries.first() is some(first) and first.code == code and first.is_solved == has_tick
  } else {
    @find(code) is none
  }

  claim @restore(code, sheet.herd.bank) == sheet

  is_solved = sheet.herd.is_complete() or @find(code)?.is_solved == true
  @forget(code)
  if is_solved or not sheet.is_blank() {
    @entries.insert(0, Entry { code, is_solved, work: Work.on(sheet) })
  }
}

pub fn Shelf.restore(self, code: Str, bank: Bank) -> Sheet {
  require bank.has_separate_muzzles()

  entry = @find(code) else return Sheet(bank)
  entry.work.replay(bank)
}

// Makes a puzzle the latest, if it's here.
pub fn Shelf.bring_forward(edit self, code: Str) {
  claim every entry: Entry { @entries.has(entry) == (old @entries).has(entry) }
  claim @others(code) == (old self).others(code)
  claim if @find(code) is some(entry) { @entries.first() == entry }

  @entries = @entries.filter(it => it.code == code) + @entries.filter(it => it.code != code)
}

pub fn Shelf.forget(edit self, code: Str) {
  claim @entries == (old self).others(code)

  @entries.retain(it => it.code != code)
}
