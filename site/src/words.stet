// How the page puts things.
import ./bank { Fault }
import ./geometry { Stance }
import ./herd { Refusal }

// An area, such as "4" or "2½".
pub fn area(half_squares: Int) -> Text {
  whole = half_squares / 2
  if half_squares % 2 == 0 { "{whole}" } else if whole == 0 { "½" } else { "{whole}½" }
}

test area {
  8 => "4"
  5 => "2½"
  1 => "½"
}

// A stance's hooves, such as "A3 and A5".
pub fn hooves(stance: Stance) -> Text {
  [stance.left, stance.right].sorted_by(peg => (peg.x, peg.y)).map(peg => peg.name()).join(" and ")
}

pub fn corners(stance: Stance) -> Text { "{stance.muzzle.name()}, {hooves(stance)}" }

pub fn fault(fault: Fault) -> Text {
  match fault {
    :wrong_muzzle => "That stance is another giraffe's."
    :wet_hoof(peg) => "{peg.name()} is in the water, and hooves stay on dry land."
    :uneven(nearer, farther) => "The muzzle has to be equally far from both hooves, and {farther.name()} is farther than {nearer.name()}."
    :wrong_area(found, needed) =>
      "That triangle has an area of {area(found)}, and this giraffe needs {area(needed)}."
    :covers_rock(peg) => "The rock on {peg.name()} is in the way."
    :covers_muzzle(peg) => "The muzzle at {peg.name()} is in the way."
  }
}

pub fn refusal(refusal: Refusal, stance: Stance) -> Text {
  match refusal {
    :faulty(it) => fault(it)
    :clashes_with(other) => {
      owner = other.muzzle.name()
      shared = [stance.left, stance.right].first_where(hoof => other.has_hoof(hoof))
      if shared is some(hoof) {
        "The giraffe at {owner} already has a hoof on {hoof.name()}."
      } else {
        "That would overlap the giraffe at {owner}."
      }
    }
  }
}
