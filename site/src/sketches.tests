// Short ways for tests to write pegs, stances and banks.
import ./bank { Bank, Clue }
import ./draft { Draft, DraftSide, Plan }
import ./geometry { Peg, Stance }

// Reads a name such as "C4".
pub fn peg(name: Str) -> Peg {
  row = name[1..].to_int() else panic("a peg's name ends with its row")
  Peg { x: Int(name[0]) - Int('A'), y: row - 1 }
}

// Reads a muzzle and two hooves, such as "C1 B4 D4".
pub fn stance(names: Str) -> Stance {
  pegs = names.words().list().map(peg)
  Stance.joining(pegs[0], pegs[1], pegs[2]) else panic("those pegs are in line")
}

// Reads a map in which "~" is water, "o" is a rock, "." is dry land, and a digit is a muzzle with
// that area. The giraffes are in reading order.
pub fn sketch(map: Str) -> Bank {
  rows = map.lines()
  var bank = Bank { side: rows.size, water: [] }
  for y, row in rows {
    for x, cell in row.words().list() {
      at = Peg { x, y }
      if cell == "o" { bank.rocks.push(at) } else if cell != "." { bank.water.push(at) }
      if cell.to_int() is some(area) {
        bank.clues.push(Clue { muzzle: at, half_squares: 2 * area })
      }
    }
  }

  bank
}

pub fn pegs(names: Str) -> List<Peg> { names.words().list().map(peg) }

// A draft in which each muzzle is in a pool of its own. The herd is written as "A1 C1 A3, E5 D7
// F7".
pub fn pools(side: DraftSide, giraffes: Str, rocks: Str = "") -> Draft {
  herd = giraffes.split_text(", ").list().map(stance)
  Draft.from(Plan { side, water: herd.map(it => it.muzzle), rocks: pegs(rocks), herd })
}
