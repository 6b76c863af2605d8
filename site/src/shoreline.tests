import math
import test_tabs { css, open_tab }
import ./geometry
import ./samples { each_puzzle_id, trio, trio_link }
import ./setter
import ./sketches

// Counts the lines to the right of a point, as SVG's even-odd rule does.
fn is_painted_blue(rings: [List<Point>], it: Point) -> Bool {
  var crossed = 0
  for ring in rings {
    for i, a in ring {
      b = ring[(i + 1) % ring.size]
      if (a.y > it.y) != (b.y > it.y) and a.toward(b, (it.y - a.y) / (b.y - a.y)).x > it.x {
        crossed += 1
      }
    }
  }

  crossed % 2 == 1
}

fn expect_true_shore(bank: Bank) {
  rings = outlines(bank)
  for peg in bank.pegs() {
    center = Point.of_peg(peg)
    expect is_painted_blue(rings, center) == bank.water.has(peg)
    expect rings.all(ring => ring.all(it => it.distance(center) > 15.0))
  }
}

test "in every puzzle, each peg is drawn clearly on its own side of the shore" {
  id = each_puzzle_id()
  expect_true_shore(setter.set(id).bank)
}

test "each peg is on its own side of any shore, even with islands and pools that meet at a corner" (
  wet: [Bool; 16],
) {
  dry = Bank { side: 4, water: [] }
  expect_true_shore(Bank { ..dry, water: dry.pegs().filter(peg => wet[peg.y * 4 + peg.x]) })
}

// A muzzle's face reaches 37 from its peg, and its halo 58 while it's selected.
fn expect_water_round(bank: Bank, muzzle: Peg) {
  (rings, center) = (outlines(bank), Point.of_peg(muzzle))
  for i in 0..24 {
    angle = F64(i) * math.tau / 24.0
    for reach in [35.0, 50.0, 62.0] {
      spot = Point { x: center.x + reach * angle.cos(), y: center.y + reach * angle.sin() }
      expect is_painted_blue(rings, spot)
    }
  }
}

test "a pool of one peg has water all round a muzzle, whatever is near it" (wet: [Bool; 25]) {
  (dry, pool) = (Bank { side: 5, water: [] }, sketches.peg("C3"))
  others = dry.pegs().filter(it => wet[it.y * 5 + it.x] and geometry.squared_distance(it, pool) > 1)
  bank = Bank { ..dry, water: others + [pool] }
  expect_true_shore(bank)
  expect_water_round(bank, pool)
}

test "a shared puzzle shows water all round a muzzle in a pool of one peg" with test_tabs {
  bank = sketches.pools(5, trio).bank
  expect open_tab(trio_link).attribute(css(".board .water"), "d") == path(bank)
  expect_water_round(bank, sketches.peg("C3"))
}
