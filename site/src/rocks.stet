// Finds rocks that make a draft's herd a puzzle.
import ./bank { Bank }
import ./draft { Draft }
import ./geometry { Peg, Stance }
import ./logic { Options }
import ./puzzle { are_allowed, has_no_other_solution, needs_no_guess, removes_a_rival }
import ./setter
import ./verdict { is_ready }

spec fn differ_only_in_rocks(a: Draft, b: Draft) -> Bool {
  a.herd == b.herd and Bank { ..a.bank, rocks: [] } == Bank { ..b.bank, rocks: [] }
}

// Another rock never makes a puzzle harder. So this starts with a rock wherever one could go, which
// does if anything does, and then takes away each that isn't missed.
pub fn place(draft: Draft) -> Draft? {
  claim if result is some(placed) {
    differ_only_in_rocks(placed, draft) and is_ready(placed) and every other: Draft {
      if differ_only_in_rocks(other, draft) and lacks_a_rock(other, placed) { not is_ready(other) }
    }
  } else {
    every other: Draft {
      if differ_only_in_rocks(other, draft) { not is_ready(other) }
    }
  }

  if draft.herd.is_empty() { return none }
  options = logic.options_on(Bank { ..draft.bank, rocks: [] })
  free = draft.bank.pegs().filter(peg => draft.has_room_for_rock(peg))
  prove every other: Draft {
    if differ_only_in_rocks(other, draft) { is_among(other.bank.rocks, free) }
  }

  if not will_do(free, draft, options) {
    prove every other: Draft {
      if differ_only_in_rocks(other, draft) { not is_ready(other) }
    } by {
      enough_means_no_guess(draft, other)
      more_are_enough(draft, other.bank.rocks, free)
    }

    return none
  }

  needed = thinned(free.sorted_by(peg => worth(peg, draft.herd, options)), draft, options)
  rocks = free.filter(peg => needed.has(peg))
  placed = draft.with_rocks(rocks)
  proof just_enough_is_ready(draft, needed, placed)
  prove every other: Draft {
    if differ_only_in_rocks(other, draft) and lacks_a_rock(other, placed) { not is_ready(other) }
  } by {
    // Some rock that the other lacks is missed, even while all the rest are there.
    enough_means_no_guess(draft, other)
    prove every rock in needed {
      if not other.bank.rocks.has(rock) { not are_enough(other.bank.rocks, draft) }
    } by {
      more_are_enough(draft, other.bank.rocks, needed.filter(it => it != rock))
    }
  }

  placed
}

// Takes away each rock in turn, if it isn't missed.
fn thinned(rocks: [Peg], draft: Draft, options: Options) -> List<Peg> {
  proved require are_bare(options, draft) and are_enough(rocks, draft)
  claim is_among(result, rocks) and are_enough(result, draft)
  claim every rock in result { is_missed(rock, result, draft) }

  var needed: List<Peg> = rocks
  for at, rock in rocks {
    invariant is_among(needed, rocks) and are_enough(needed, draft)
    invariant every tried in rocks[..at] {
      if needed.has(tried) { is_missed(tried, needed, draft) }
    }

    others = needed.filter(other => other != rock)
    if will_do(others, draft, options) {
      prove every tried in rocks[..at] {
        if others.has(tried) { is_missed(tried, others, draft) }
      } by {
        more_are_enough(draft, others.filter(it => it != tried), needed.filter(it => it != tried))
      }

      needed = others
    }
  }

  needed
}

spec fn is_among(some_of: [Peg], all_of: [Peg]) -> Bool {
  every peg in some_of { all_of.has(peg) }
}

// Whether these are all the stances that there would be with no rocks.
spec fn are_bare(options: Options, draft: Draft) -> Bool {
  options.size == draft.herd.size and every i in 0..options.size {
    every it: Stance {
      options[i].has(it) == draft.bank.suits(draft.bank.clues[i], it)
    }
  }
}

spec fn are_left_by(rocks: [Peg], options: Options, draft: Draft) -> Bool {
  options.size == draft.herd.size and every i in 0..options.size {
    every it in options[i] {
      draft.bank.suits(draft.bank.clues[i], it) and every rock in rocks { not it.covers(rock) }
    }
  }
}

// Whether the draft would need no guess, with these rocks in place of its own.
spec fn are_enough(rocks: [Peg], draft: Draft) -> Bool {
  every options: Options {
    if are_left_by(rocks, options, draft) and logic.is_stuck(options) {
      puzzle.has_only(draft.herd, options)
    }
  }
}

spec fn is_missed(rock: Peg, rocks: [Peg], draft: Draft) -> Bool {
  not are_enough(rocks.filter(it => it != rock), draft)
}

proof fn more_are_enough(draft: Draft, fewer: [Peg], more: [Peg]) {
  claim if is_among(fewer, more) and are_enough(fewer, draft) { are_enough(more, draft) }
}

proof fn enough_means_no_guess(draft: Draft, other: Draft) {
  claim if differ_only_in_rocks(other, draft) {
    are_enough(other.bank.rocks, draft) == needs_no_guess(other.bank, other.herd)
  }

  prove every options: Options {
    if differ_only_in_rocks(other, draft) {
      are_left_by(other.bank.rocks, options, draft) == are_allowed(other.bank, options)
    }
  }
}

// A second solution would be a place for the deduction to get stuck.
proof fn no_guess_means_one_solution(bank: Bank, herd: [Stance], other: List<Stance>) {
  require herd.size == bank.clues.size
  claim if needs_no_guess(bank, herd) and bank.is_solved_by(other) { other == herd }

  if bank.is_solved_by(other) {
    spec options = other.map(it => List.filled(1, it))
    prove are_allowed(bank, options) and logic.is_stuck(options)
    prove every i in 0..other.size { options[i].has(other[i]) }
  }
}

// An idle rock wouldn't be missed.
proof fn just_enough_is_ready(draft: Draft, needed: [Peg], placed: Draft) {
  require differ_only_in_rocks(placed, draft) and not draft.herd.is_empty()
  require is_among(needed, placed.bank.rocks) and is_among(placed.bank.rocks, needed)
  require are_enough(needed, draft) and every rock in needed { is_missed(rock, needed, draft) }
  claim is_ready(placed)

  more_are_enough(draft, needed, placed.bank.rocks)
  enough_means_no_guess(draft, placed)
  prove every other: List<Stance> {
    if placed.bank.is_solved_by(other) { other == placed.herd }
  } by {
    no_guess_means_one_solution(placed.bank, placed.herd, other)
  }

  prove every rock in placed.bank.rocks { removes_a_rival(rock, placed.bank) } by {
    idle_rock_leaves_the_same(draft, needed, placed, rock)
  }
}

proof fn idle_rock_leaves_the_same(draft: Draft, needed: [Peg], placed: Draft, rock: Peg) {
  require differ_only_in_rocks(placed, draft)
  require is_among(needed, placed.bank.rocks) and is_among(placed.bank.rocks, needed)
  claim removes_a_rival(rock, placed.bank) or every options: Options {
    if are_left_by(needed.filter(it => it != rock), options, draft) {
      are_left_by(needed, options, draft)
    }
  }
}

// Whether `fewer` has only rocks that `all` has, but not every one.
spec fn lacks_a_rock(fewer: Draft, all: Draft) -> Bool {
  (every rock in fewer.bank.rocks { all.bank.rocks.has(rock) })
    and any rock in all.bank.rocks { not fewer.bank.rocks.has(rock) }
}

fn will_do(rocks: [Peg], draft: Draft, options: Options) -> Bool {
  proved require are_bare(options, draft)
  claim result == are_enough(rocks, draft)

  left = logic.clear_of(rocks, options)
  prove every stuck: Options {
    logic.is_within(stuck, left) == are_left_by(rocks, stuck, draft)
  }

  verdict.leads_to(draft.herd, left)
}

// A rock is better for standing well clear of the herd, and then for stopping many rivals.
fn worth(peg: Peg, herd: [Stance], options: Options) -> (Bool, Int) {
  is_clear = not herd.any(stance => setter.brushes(stance, peg))
  (is_clear, options.sum(stances => stances.count(stance => stance.covers(peg))))
}
