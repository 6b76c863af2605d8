// The puzzles, links and saves that several files of tests play with.
import ./levels { Level, PuzzleId, puzzles_per_level }
import ./sketches { sketch }

// Runs the test once for each of the 120 puzzles.
pub fn each_puzzle_id() -> PuzzleId {
  PuzzleId { level: Level.all[each(0..Level.all.size)], number: each(1..=puzzles_per_level) }
}

// The solution to the first puzzle.
pub const dawn_1 = "D4 A3 A5 G4 H1 D3 C6 B9 D9 E6 D8 F8"

// The 1 has a single stance, and that overlaps one of the 2's two.
pub const cove = sketch("""
  ~ ~ ~ ~ ~ ~
  ~ ~ 2 ~ 1 .
  . . . . . .
  . . . . . .
  . . . . . .
  . . . . . .
  """)

// On a side of 5, this has one solution. It needs a guess until there's a rock on B4.
pub const trio = "C3 B5 D5, A3 B1 C2, E2 C1 D4"

// The trio, with its rock.
pub const trio_link = "/?b=e000000000ec0d000200000000"

// One giraffe, A1 C1 A3, on a side of 6.
pub const lone_link = "/?b=fd" + "0".repeat(35)

// Five giraffes on a side of 8, three of which take some looking ahead.
pub const five_link = "/?b=h000020b000e00000000000000000000000f000e000220000000000000000000d"

// As many giraffes as a draft can have, for a side of 14.
pub const dozen = "G1 H4 J2, C2 B8 D8, L4 J1 N1, H5 F1 F9, E6 D2 F2, J6 I3 M7, A9 B12 D10, "
  + "J9 H7 L7, D11 F8 F14, M11 H12 N6, J12 H14 L14, E13 A12 A14"

// A save in the first release's format. It has a giraffe standing on Dawn 1, and marks for another.
pub const first_save: Str = embed "first_save.json"
