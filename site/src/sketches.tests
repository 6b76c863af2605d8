// Short ways for tests to write pegs and stances.
import ./geometry { Peg, Stance }

// Reads a name such as "C4".
pub fn peg(name: Str) -> Peg {
  row = name[1..].to_int() else panic("a peg's name ends with its row")
  Peg { x: Int(name[0]) - Int('A'), y: row - 1 }
}

// Reads a muzzle and two hooves, such as "C1 B4 D4".
pub fn stance(names: Str) -> Stance {
  pegs = names.words().list().map(peg)
  Stance.joining(pegs[0], pegs[1], pegs[2]) else panic("those pegs are in line")
}
