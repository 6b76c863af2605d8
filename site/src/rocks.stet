// Finds rocks that make a draft's herd a puzzle.
import ./bank { Bank }
import ./draft { Draft }
import ./geometry { Peg, Stance }
import ./logic { Options }
import ./puzzle { needs_no_guess }
import ./setter
import ./verdict { is_ready }

spec fn differ_only_in_rocks(a: Draft, b: Draft) -> Bool {
  a.herd == b.herd and Bank { ..a.bank, rocks: [] } == Bank { ..b.bank, rocks: [] }
}

// Another rock never makes a puzzle harder. So this starts with a rock wherever one could go, which
// does if anything does, and then takes away each that isn't missed.
pub fn place(draft: Draft) -> Draft? {
  claim if result is some(placed) {
    differ_only_in_rocks(placed, draft) and is_ready(placed) and every other: Draft {
      if differ_only_in_rocks(other, draft) and lacks_a_rock(other, placed) { not is_ready(other) }
    }
  } else {
    every other: Draft {
      if differ_only_in_rocks(other, draft) { not is_ready(other) }
    }
  }

  if draft.herd.is_empty() { return none }
  options = logic.options_on(Bank { ..draft.bank, rocks: [] })
  free = draft.bank.pegs().filter(peg => draft.has_room_for_rock(peg))
  if not will_do(free, draft, options) { return none }
  var needed = free
  for rock in free.sorted_by(peg => worth(peg, draft.herd, options)) {
    others = needed.filter(other => other != rock)
    if will_do(others, draft, options) { needed = others }
  }

  draft.with_rocks(needed)
}

// Whether `fewer` has only rocks that `all` has, but not every one.
spec fn lacks_a_rock(fewer: Draft, all: Draft) -> Bool {
  (every rock in fewer.bank.rocks { all.bank.rocks.has(rock) })
    and any rock in all.bank.rocks { not fewer.bank.rocks.has(rock) }
}

fn will_do(rocks: [Peg], draft: Draft, options: Options) -> Bool {
  verdict.leads_to(draft.herd, logic.clear_of(rocks, options))
}

// A rock is better for standing well clear of the herd, and then for stopping many rivals.
fn worth(peg: Peg, herd: [Stance], options: Options) -> (Bool, Int) {
  is_clear = not herd.any(stance => setter.brushes(stance, peg))
  (is_clear, options.sum(stances => stances.count(stance => stance.covers(peg))))
}
