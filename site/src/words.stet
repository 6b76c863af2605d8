// How the page puts things.
import ./bank { Fault }
import ./draft { Objection, most_giraffes, most_half_squares }
import ./geometry { Peg, Stance }
import ./herd { Refusal }
import ./verdict { Verdict }

// An area, such as "4" or "2½".
pub fn area(half_squares: Int) -> Text {
  whole = half_squares / 2
  if half_squares % 2 == 0 { "{whole}" } else if whole == 0 { "½" } else { "{whole}½" }
}

test area {
  8 => "4"
  5 => "2½"
  1 => "½"
}

// A stance's hooves, such as "A3 and A5".
pub fn hooves(stance: Stance) -> Text {
  [stance.left, stance.right].sorted_by(peg => (peg.x, peg.y)).map(peg => peg.name()).join(" and ")
}

// A stance's three pegs, such as "D4, A3 and A5".
pub fn stance_name(stance: Stance) -> Text { "{stance.muzzle.name()}, {hooves(stance)}" }

pub fn second_hoof(first: Peg) -> Text {
  "One hoof is on {first.name()}. Pick another peg that's just as far from the muzzle."
}

pub fn drinking_on(stance: Stance) -> Text {
  "This giraffe is drinking on {hooves(stance)}. Pick two pegs to move it."
}

// Names some giraffes in reading order, as in "Stood D4, A5 and I6."
pub fn stood(stances: [Stance]) -> Text {
  require not stances.is_empty()

  names = stances.map(it => it.muzzle).sorted_by(peg => peg.reading_order()).map(peg => peg.name())
  (others, last) = (names[..names.size - 1], names[names.size - 1])
  if others.is_empty() { "Stood {last}." } else { "Stood {others.join(", ")} and {last}." }
}

pub const in_line = "Those three pegs are in line, so they make no triangle."

pub fn fault(fault: Fault) -> Text {
  match fault {
    :wrong_muzzle => "That stance is another giraffe's."
    :wet_hoof(peg) => "{peg.name()} is in the water, and hooves stay on dry land."
    :uneven(nearer, farther) => "The muzzle has to be equally far from both hooves, and {farther.name()} is farther than {nearer.name()}."
    :wrong_area(found, needed) =>
      "That triangle has an area of {area(found)}, and this giraffe needs {area(needed)}."
    :covers_rock(peg) => "The rock on {peg.name()} is in the way."
    :covers_muzzle(peg) => "The muzzle at {peg.name()} is in the way."
  }
}

pub fn refusal(refusal: Refusal, stance: Stance) -> Text {
  match refusal {
    :faulty(it) => fault(it)
    :clashes_with(other) => {
      owner = other.muzzle.name()
      shared = [stance.left, stance.right].first_where(hoof => other.has_hoof(hoof))
      if shared is some(hoof) {
        "The giraffe at {owner} already has a hoof on {hoof.name()}."
      } else {
        "That would overlap the giraffe at {owner}."
      }
    }
  }
}

// This says what would be wrong, since any kind of change to a draft may be the cause.
pub fn objection(objection: Objection) -> Text {
  match objection {
    :too_many => "A herd has {most_giraffes} giraffes at most."
    :too_large(it) => "That triangle has an area of {area(it.half_squares())}, and {area(most_half_squares)} is the most."
    :off_the_bank(it) => "{giraffe(it)} would be off the bank."
    :dry_muzzle(it) => "{giraffe(it)} would have its muzzle out of the water."
    :faulty(it, :wet_hoof(peg)) => "{giraffe(it)} would have a hoof in the water, on {peg.name()}."
    :faulty(it, :covers_rock(peg)) => "{giraffe(it)} would cover a rock, on {peg.name()}."
    :faulty(it, :covers_muzzle(peg)) => "{giraffe(it)} would cover the muzzle at {peg.name()}."
    :faulty(_, other) => fault(other)
    :too_close(a, b) =>
      "The muzzles at {a.muzzle.name()} and {b.muzzle.name()} would be only one step apart."
    :clash(a, b) => {
      both = "The giraffes at {a.muzzle.name()} and {b.muzzle.name()}"
      if a.shares_hoof(b) { "{both} would share a hoof." } else { "{both} would overlap." }
    }
  }
}

fn giraffe(stance: Stance) -> Text { "The giraffe at {stance.muzzle.name()}" }

pub fn verdict(verdict: Verdict) -> Text {
  match verdict {
    :no_giraffe => "Stand a giraffe."
    :another_solution(_) => "There's another solution."
    :needs_a_guess => "There's one solution, but it needs a guess."
    :idle_rock(peg) => "The rock on {peg.name()} removes no rival stance."
    :ready => "Ready to play."
  }
}
