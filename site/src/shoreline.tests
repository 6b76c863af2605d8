import ./levels { Level, PuzzleId }
import ./setter

// Counts the lines to the right of a point, as SVG's even-odd rule does.
fn is_painted_blue(rings: [List<Point>], it: Point) -> Bool {
  var crossed = 0
  for ring in rings {
    for i, a in ring {
      b = ring[(i + 1) % ring.size]
      if (a.y > it.y) != (b.y > it.y) and a.toward(b, (it.y - a.y) / (b.y - a.y)).x > it.x {
        crossed += 1
      }
    }
  }

  crossed % 2 == 1
}

fn expect_true_shore(bank: Bank) {
  rings = outlines(bank)
  for peg in bank.pegs() {
    center = Point.of_peg(peg)
    expect is_painted_blue(rings, center) == bank.water.has(peg)
    expect rings.all(ring => ring.all(it => it.distance(center) > 15.0))
  }
}

test "in every puzzle, each peg is drawn clearly on its own side of the shore" {
  id = PuzzleId { level: Level.all[each(0..4)], number: each(1..=levels.puzzles_per_level) }
  expect_true_shore(setter.set(id).bank)
}

test "so it is for any water, with islands and pools that meet at a corner" (wet: [Bool; 16]) {
  dry = Bank { side: 4, water: [] }
  expect_true_shore(Bank { ..dry, water: dry.pegs().filter(peg => wet[peg.y * 4 + peg.x]) })
}
