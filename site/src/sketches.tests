// Short ways for tests to write pegs, stances and banks.
import ./bank { Bank, Clue }
import ./draft { Draft, DraftSide, Plan }
import ./geometry { Peg, Stance }

// Reads a name such as "C4".
pub fn peg(name: Str) -> Peg {
  row = name[1..].to_int() else panic("a peg's name ends with its row")
  Peg { x: Int(name[0]) - Int('A'), y: row - 1 }
}

// Reads a muzzle and two hooves, such as "C1 B4 D4".
pub fn stance(names: Str) -> Stance {
  pegs = names.words().list().map(peg)
  Stance.joining(pegs[0], pegs[1], pegs[2]) else panic("those pegs are in line")
}

// Reads a map in which "~" is water, "o" is a rock, "." is dry land, and a digit is a muzzle with
// that area. The giraffes are in reading order.
pub fn sketch(map: Str) -> Bank {
  rows = map.lines()
  var bank = Bank { side: rows.size, water: [] }
  for y, row in rows {
    for x, cell in row.words().list() {
      at = Peg { x, y }
      if cell == "o" { bank.rocks.push(at) } else if cell != "." { bank.water.push(at) }
      if cell.to_int() is some(area) {
        bank.clues.push(Clue { muzzle: at, half_squares: 2 * area })
      }
    }
  }

  bank
}

// The 1 has a single stance, and that overlaps one of the 2's two.
pub const cove = sketch("""
  ~ ~ ~ ~ ~ ~
  ~ ~ 2 ~ 1 .
  . . . . . .
  . . . . . .
  . . . . . .
  . . . . . .
  """)

pub fn pegs(names: Str) -> List<Peg> { names.words().list().map(peg) }

// A draft in which each muzzle is in a pool of its own. The herd is written as "A1 C1 A3, E5 D7
// F7".
pub fn pools(side: DraftSide, giraffes: Str, rocks: Str = "") -> Draft {
  herd = giraffes.split_text(", ").list().map(stance)
  Draft.from(Plan { side, water: herd.map(it => it.muzzle), rocks: pegs(rocks), herd })
}

// On a side of 5, this has one solution. It needs a guess until there's a rock on B4.
pub const trio = "C3 B5 D5, A3 B1 C2, E2 C1 D4"

// As many giraffes as a draft can have, for a side of 14.
pub const dozen = "G1 H4 J2, C2 B8 D8, L4 J1 N1, H5 F1 F9, E6 D2 F2, J6 I3 M7, A9 B12 D10, "
  + "J9 H7 L7, D11 F8 F14, M11 H12 N6, J12 H14 L14, E13 A12 A14"
