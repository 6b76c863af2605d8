// The one deduction that these puzzles need: a stance is out if it would leave some other giraffe
// nowhere to stand. The setter and the hints both reason this way.
import ./bank { Bank, are_at_peace }
import ./geometry { Peg, Stance }

// For each giraffe, the stances that haven't been ruled out.
pub type Options = List<List<Stance>>

// No list is longer than this, so with it the deduction looks as far as the hints do.
pub const full_foresight = Size.max_items()

pub fn options_on(bank: Bank) -> Options { bank.clues.map(clue => bank.stances(clue)) }

pub fn clear_of(rocks: [Peg], options: Options) -> Options {
  options.map(stances => stances.filter(stance => not rocks.any(rock => stance.covers(rock))))
}

pub fn is_settled(options: Options) -> Bool { options.all(stances => stances.size == 1) }

// Finds a giraffe that this stance would leave nowhere to stand. `foresight` is how many of that
// giraffe's stances the solver can keep in mind at once, which is what makes a puzzle hard.
pub fn crowded_out(options: Options, giraffe: Int, stance: Stance, foresight: Int) -> Size? {
  claim if result is some(other) {
    other < options.size
      and other != giraffe
      and options[other].size <= foresight
      and options[other].all(it => stance.clashes(it))
  } else {
    every other in 0..options.size {
      other == giraffe
        or options[other].size > foresight
        or not options[other].all(it => stance.clashes(it))
    }
  }

  for other, stances in options {
    if other == giraffe or stances.size > foresight { continue }
    if stances.all(it => stance.clashes(it)) { return other }
  }

  none
}

// Whether one of a giraffe's stances clashes with all of another's.
pub spec fn crowds(options: Options, giraffe: Int, stance: Stance, other: Int) -> Bool {
  giraffe != other and options[giraffe].has(stance) and options[other].all(it => stance.clashes(it))
}

// Whether the deduction can rule nothing out without thinking of at least `count` stances at once.
pub spec fn needs_foresight(options: Options, count: Int) -> Bool {
  every giraffe in 0..options.size {
    every stance in options[giraffe] {
      every other in 0..options.size {
        if crowds(options, giraffe, stance, other) { options[other].size >= count }
      }
    }
  }
}

// Whether the deduction can rule nothing out, with any amount of foresight.
pub spec fn is_stuck(options: Options) -> Bool {
  every giraffe in 0..options.size {
    every stance in options[giraffe] {
      every other in 0..options.size { not crowds(options, giraffe, stance, other) }
    }
  }
}

pub spec fn is_within(some_of: Options, all_of: Options) -> Bool {
  some_of.size == all_of.size and every i in 0..some_of.size {
    every stance in some_of[i] { all_of[i].has(stance) }
  }
}

pub spec fn is_picked_from(answer: [Stance], options: Options) -> Bool {
  answer.size == options.size and every i in 0..answer.size { options[i].has(answer[i]) }
}

// A stance that crowds out another giraffe clashes with that one's answer, so it's in no solution.
pub proof fn crowder_is_wrong(
  options: Options,
  answer: [Stance],
  giraffe: Size,
  stance: Stance,
  other: Size,
) {
  require are_at_peace(answer) and is_picked_from(answer, options)
  require giraffe < options.size and other < options.size
  claim if crowds(options, giraffe, stance, other) {
    stance.clashes(answer[other]) and stance != answer[giraffe]
  }
}

// Whether every solution that `before` held is still in `after`.
pub spec fn keeps_solutions(before: Options, after: Options) -> Bool {
  after.size == before.size and every answer: List<Stance> {
    if are_at_peace(answer) and is_picked_from(answer, before) { is_picked_from(answer, after) }
  }
}

// Whether every point in `before` at which a solver could get stuck is still in `after`.
pub spec fn keeps_dead_ends(before: Options, after: Options) -> Bool {
  every stuck: Options {
    if is_stuck(stuck) and is_within(stuck, before) { is_within(stuck, after) }
  }
}

// A stance that crowds out a giraffe still does once there are fewer options.
proof fn dead_end_isnt_crowded(
  stuck: Options,
  options: Options,
  giraffe: Size,
  stance: Stance,
  foresight: Int,
) {
  require is_stuck(stuck) and is_within(stuck, options)
  require giraffe < stuck.size and stuck[giraffe].has(stance)
  claim crowded_out(options, giraffe, stance, foresight) is none

  if crowded_out(options, giraffe, stance, foresight) is some(other) {
    prove crowds(stuck, giraffe, stance, other)
  }
}

// Rules out stances until there's nothing more to deduce.
pub fn narrowed(start: Options, foresight: Int) -> Options {
  claim keeps_solutions(start, result)

  // Someone who takes the deductions in another order can't get stuck any sooner.
  claim keeps_dead_ends(start, result)
  claim is_within(result, start)
  claim if foresight == full_foresight { is_stuck(result) }

  var options = start
  loop {
    invariant keeps_solutions(start, options) and keeps_dead_ends(start, options)

    var has_changed = false
    for giraffe in 0..options.size {
      invariant has_changed or every i in 0..giraffe { all_survive(options, i, foresight) }

      kept = survivors(options, giraffe, foresight)
      if kept.size < options[giraffe].size { has_changed = true }
      options[giraffe] = kept
    }

    if not has_changed { return options }
  }
}

spec fn all_survive(options: Options, giraffe: Size, foresight: Int) -> Bool {
  every stance in options[giraffe] { crowded_out(options, giraffe, stance, foresight) is none }
}

// One giraffe's stances, less those that would crowd out another.
fn survivors(options: Options, giraffe: Size, foresight: Int) -> List<Stance> {
  require giraffe < options.size
  claim keeps_solutions(options, options.with_item_at(giraffe, result))
  claim keeps_dead_ends(options, options.with_item_at(giraffe, result))
  claim every stance in result { options[giraffe].has(stance) }
  claim if result.size >= options[giraffe].size {
    result == options[giraffe] and all_survive(options, giraffe, foresight)
  }

  kept = options[giraffe].filter(it => crowded_out(options, giraffe, it, foresight) is none)
  prove every stuck: Options {
    if is_stuck(stuck) and is_within(stuck, options) {
      every stance in stuck[giraffe] { kept.has(stance) }
    }
  } by {
    prove every stance in stuck[giraffe] { kept.has(stance) } by {
      dead_end_isnt_crowded(stuck, options, giraffe, stance, foresight)
    }
  }

  kept
}
