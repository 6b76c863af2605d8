import random
import ./levels { Level, PuzzleId }
import ./model { plain_stances }
import ./samples { each_puzzle_id }
import ./setter
import ./sketches { stance }

fn dawn_with_marks(number: Int, marks: Str) -> Sheet {
  var sheet = Sheet(setter.set(PuzzleId { level: :dawn, number }).bank)
  for names in marks.split_text(", ") { sheet.pencil(stance(names)) }
  sheet
}

test "a giraffe that's left with one open mark waits for the next press" {
  // G4 blocks one of the two marks of a giraffe before it, and one of a giraffe after it.
  var sheet = dawn_with_marks(1, "D4 C1 E1, D4 A3 A5, G4 D3 H1, C6 B3 D3, C6 B9 D9")
  expect sheet.stand_the_ones() == [stance("G4 D3 H1")]
  expect sheet.stand_the_ones() == [stance("D4 A3 A5"), stance("C6 B9 D9")]
  expect not sheet.has_ones() and sheet.stand_the_ones().is_empty()
}

test "of two ones that clash, the earlier stands, whichever was marked first, and the rest go on" {
  var sheet =
    dawn_with_marks(1, each("D4 C1 E1, G4 D3 H1, E6 D8 F8", "E6 D8 F8, G4 D3 H1, D4 C1 E1"))
  expect sheet.stand_the_ones() == [stance("D4 C1 E1"), stance("E6 D8 F8")]
  expect sheet.herd.drinking_count() == 2 and not sheet.has_ones()
}

test "a one that's passed over keeps no other from standing" {
  // E5's mark overlaps D4's, and shares a hoof with I6's.
  var sheet = dawn_with_marks(2, "D4 E1 G3, E5 F3 F7, I6 F7 H9")
  expect sheet.marks.size == 3
  expect sheet.stand_the_ones() == [stance("D4 E1 G3"), stance("I6 F7 H9")]
}

// A slow model of "Stand the ones", written from its rule in README.md.
fn plain_ones(sheet: Sheet) -> List<Stance> {
  standing = sheet.herd.standing.filter_map(it => it)
  var stood = List<Stance>()
  for peg in sheet.herd.bank.pegs() {
    if standing.any(it => it.muzzle == peg) { continue }
    open = sheet.marks.filter(
      mark => mark.stance.muzzle == peg
        and not mark.is_crossed_out
        and not standing.any(it => it.clashes(mark.stance))
    )
    if open.size == 1 and not stood.any(it => it.clashes(open[0].stance)) {
      stood.push(open[0].stance)
    }
  }

  stood
}

test "on random work in each of the 120, standing the ones does as a slow model says" {
  set_time_limit(120s)
  id = each_puzzle_id()
  bank = setter.set(id).bank
  options = bank.clues.map(clue => plain_stances(bank, clue))
  var rng = random.new(id.number)
  for _ in 0..20 {
    var sheet = Sheet(bank)
    for giraffe, stances in options {
      for _ in 0..rng.below(4) {
        sheet.set_crossed_out(stances[rng.below(stances.size)], rng.below(4) == 0)
      }

      if rng.below(4) == 0 { sheet.stand(giraffe, stances[rng.below(stances.size)]) }
    }

    loop {
      (before, expected) = (sheet, plain_ones(sheet))
      expect sheet.has_ones() == not expected.is_empty()
      expect sheet.stand_the_ones() == expected and sheet.marks == before.marks
      for i, clue in bank.clues {
        expect sheet.herd.standing[i]
          == (expected.first_where(it => it.muzzle == clue.muzzle) else before.herd.standing[i])
      }

      if expected.is_empty() { break }
    }
  }
}
