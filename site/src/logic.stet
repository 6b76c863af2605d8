// The one deduction that these puzzles need: a stance is out if it would leave some other giraffe
// nowhere to stand. The setter and the hints both reason this way.
import ./bank { Bank, are_at_peace }
import ./geometry { Stance }

// For each giraffe, the stances that haven't been ruled out.
pub type Options = List<List<Stance>>

pub fn options_on(bank: Bank) -> Options { bank.clues.map(clue => bank.stances(clue)) }

pub fn is_settled(options: Options) -> Bool { options.all(stances => stances.size == 1) }

// Finds a giraffe that this stance would leave nowhere to stand. `foresight` is how many of that
// giraffe's stances the solver can keep in mind at once, which is what makes a puzzle hard.
pub fn crowded_out(options: Options, giraffe: Int, stance: Stance, foresight: Int) -> Size? {
  claim if result is some(other) {
    other < options.size
      and other != giraffe
      and options[other].size <= foresight
      and options[other].all(it => stance.clashes(it))
  } else {
    every other in 0..options.size {
      other == giraffe
        or options[other].size > foresight
        or not options[other].all(it => stance.clashes(it))
    }
  }

  for other, stances in options {
    if other == giraffe or stances.size > foresight { continue }
    if stances.all(it => stance.clashes(it)) { return other }
  }

  none
}

// Whether one of a giraffe's stances clashes with all of another's.
pub spec fn crowds(options: Options, giraffe: Int, stance: Stance, other: Int) -> Bool {
  giraffe != other and options[giraffe].has(stance) and options[other].all(it => stance.clashes(it))
}

// Whether the deduction can rule nothing out without thinking of at least `count` stances at once.
pub spec fn needs_foresight(options: Options, count: Int) -> Bool {
  every giraffe in 0..options.size {
    every stance in options[giraffe] {
      every other in 0..options.size {
        if crowds(options, giraffe, stance, other) { options[other].size >= count }
      }
    }
  }
}

pub spec fn is_picked_from(answer: [Stance], options: Options) -> Bool {
  answer.size == options.size and every i in 0..answer.size { options[i].has(answer[i]) }
}

// A stance that crowds out another giraffe clashes with that one's answer, so it's in no solution.
pub proof fn crowder_is_wrong(
  options: Options,
  answer: [Stance],
  giraffe: Size,
  stance: Stance,
  other: Size,
) {
  require are_at_peace(answer) and is_picked_from(answer, options)
  require giraffe < options.size and other < options.size
  claim if crowds(options, giraffe, stance, other) {
    stance.clashes(answer[other]) and stance != answer[giraffe]
  }
}

// Whether every solution that `before` held is still in `after`.
pub spec fn keeps_solutions(before: Options, after: Options) -> Bool {
  after.size == before.size and every answer: List<Stance> {
    if are_at_peace(answer) and is_picked_from(answer, before) { is_picked_from(answer, after) }
  }
}

// Rules out stances until there's nothing more to deduce.
pub fn narrowed(start: Options, foresight: Int) -> Options {
  claim keeps_solutions(start, result)

  var options = start
  loop {
    var has_changed = false
    for giraffe in 0..options.size {
      kept = options[giraffe].filter(it => crowded_out(options, giraffe, it, foresight) is none)
      if kept.size < options[giraffe].size { has_changed = true }
      options[giraffe] = kept
    }

    if not has_changed { return options }
  }
}
