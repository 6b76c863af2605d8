// Decides which pegs are under water.
import math { tau }
import random { Rng }
import ./bank { Bank, Side }
import ./geometry { Peg, squared_distance }

pub type Landscape = waterhole | river | twin_pools

// Two sine waves, which add up to a line that winds between -1 and 1.
data Meander { slow_phase: F64, fast_phase: F64 }

fn Meander.at(self, angle: F64) -> F64 {
  0.55 * (2.0 * angle + @slow_phase).sin() + 0.45 * (3.0 * angle + @fast_phase).sin()
}

// Makes a bank that has water, but no rocks or giraffes yet.
pub fn flood(landscape: Landscape, side: Side, edit rng: Rng) -> Bank {
  meander = Meander { slow_phase: rng.float() * tau, fast_phase: rng.float() * tau }
  tilt = rng.float() * 2.0 - 1.0
  empty = Bank { side, water: [] }
  span = F64(side)
  water = empty.pegs().filter(peg => {
    x = (F64(peg.x) + 0.5) / span - 0.5
    y = (F64(peg.y) + 0.5) / span - 0.5
    is_flooded(landscape, meander, tilt, x, y)
  })

  Bank { side, water }
}

// x and y run from -0.5 to 0.5 across the bank.
fn is_flooded(landscape: Landscape, meander: Meander, tilt: F64, x: F64, y: F64) -> Bool {
  match landscape {
    :waterhole => is_in_pool(0.25, meander, x, y)
    :river => (y - 0.15 * meander.at(2.8 * x) - 0.5 * tilt * x).abs() < 0.125
    :twin_pools => {
      across = if tilt < 0.0 { -x } else { x }
      is_in_pool(0.35, meander, across - 0.38, y - 0.38)
        or is_in_pool(0.35, meander, across + 0.38, y + 0.38)
    }
  }
}

fn is_in_pool(radius: F64, meander: Meander, x: F64, y: F64) -> Bool {
  (x * x + y * y).sqrt() < radius + 0.085 * meander.at(y.atan2(x))
}

// The pegs in the water that are next to dry land.
pub fn shallows(bank: Bank) -> List<Peg> {
  land = bank.pegs().filter(peg => bank.is_dry(peg))
  bank.water.filter(peg => land.any(dry => squared_distance(peg, dry) == 1))
}
