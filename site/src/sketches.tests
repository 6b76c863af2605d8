// Short ways for tests to write pegs, stances and banks.
import ./bank { Bank, Clue }
import ./geometry { Peg, Stance }

// Reads a name such as "C4".
pub fn peg(name: Str) -> Peg {
  row = name[1..].to_int() else panic("a peg's name ends with its row")
  Peg { x: Int(name[0]) - Int('A'), y: row - 1 }
}

// Reads a muzzle and two hooves, such as "C1 B4 D4".
pub fn stance(names: Str) -> Stance {
  pegs = names.words().list().map(peg)
  Stance.joining(pegs[0], pegs[1], pegs[2]) else panic("those pegs are in line")
}

// Reads a map in which "~" is water, "o" is a rock, "." is dry land, and a digit is a muzzle with
// that area. The giraffes are in reading order.
pub fn sketch(map: Str) -> Bank {
  rows = map.lines()
  var bank = Bank { side: rows.size, water: [] }
  for y, row in rows {
    for x, cell in row.words().list() {
      at = Peg { x, y }
      if cell == "o" { bank.rocks.push(at) } else if cell != "." { bank.water.push(at) }
      if cell.to_int() is some(area) {
        bank.clues.push(Clue { muzzle: at, half_squares: 2 * area })
      }
    }
  }

  bank
}

// The 1 has a single stance, and that overlaps one of the 2's two.
pub const cove = sketch("""
  ~ ~ ~ ~ ~ ~
  ~ ~ 2 ~ 1 .
  . . . . . .
  . . . . . .
  . . . . . .
  . . . . . .
  """)
