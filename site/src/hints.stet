// Finds the next step that a player could reason out.
import ./geometry { Stance }
import ./herd
import ./logic { Options }
import ./puzzle { Puzzle, are_allowed, has_only }
import ./sheet { Sheet }

pub type Reason =
  // The giraffe is standing in this stance, which leads nowhere.
  | misplaced
  // This stance has been crossed out, but it's the right one.
  | wrongly_crossed_out
  // The giraffe has no other stance left.
  | last_stance
  // This stance clashes with all that another giraffe has left, which are given here.
  | crowds_out(List<Stance>)

pub data Hint { giraffe: Size, stance: Stance, reason: Reason }

// A hint calls for a stance that's in the answer, or speaks against one that isn't.
spec fn is_true_of(puzzle: Puzzle, hint: Hint) -> Bool {
  is_in_favor = hint.reason is :wrongly_crossed_out | :last_stance
  hint.giraffe < puzzle.answer.size and (hint.stance == puzzle.answer[hint.giraffe]) == is_in_favor
}

// What a hint says about the player's sheet is so.
spec fn gives_true_reason(sheet: Sheet, hint: Hint) -> Bool {
  standing = sheet.herd.standing
  match hint.reason {
    :misplaced => standing[hint.giraffe] == hint.stance
    :wrongly_crossed_out => standing[hint.giraffe] is none and sheet.is_crossed_out(hint.stance)
    :last_stance => has_one_left(sheet, hint.giraffe, hint.stance)
    :crowds_out(drawn) => standing[hint.giraffe] is none
      and is_left(sheet, hint.giraffe, hint.stance)
      and not drawn.is_empty()
      and drawn.all(it => hint.stance.clashes(it))
      and any neighbor in 0..standing.size {
        neighbor != hint.giraffe
          and standing[neighbor] is none
          and lists_all_left(sheet, neighbor, drawn)
      }
  }
}

// Whether a giraffe is waiting, and has this stance left and no other.
spec fn has_one_left(sheet: Sheet, giraffe: Size, last: Stance) -> Bool {
  sheet.herd.standing[giraffe] is none
    and every stance: Stance { is_left(sheet, giraffe, stance) == (stance == last) }
}

spec fn lists_all_left(sheet: Sheet, giraffe: Size, stances: [Stance]) -> Bool {
  stances.all_distinct(stance => stance)
    and every stance: Stance { stances.has(stance) == is_left(sheet, giraffe, stance) }
}

spec fn are_left(sheet: Sheet, options: Options) -> Bool {
  options.size == sheet.herd.standing.size
    and every i in 0..options.size { lists_all_left(sheet, i, options[i]) }
}

spec fn is_on_course(puzzle: Puzzle, sheet: Sheet) -> Bool {
  every giraffe in 0..puzzle.answer.size {
    right = puzzle.answer[giraffe]
    if sheet.herd.standing[giraffe] is some(stance) {
      stance == right
    } else {
      not sheet.is_crossed_out(right)
    }
  }
}

// Mistakes come first, then giraffes that can be stood, and then stances that can be crossed out.
pub fn next_hint(puzzle: Puzzle, sheet: Sheet) -> Hint? {
  require sheet.herd.bank == puzzle.bank

  claim if result is some(hint) { is_true_of(puzzle, hint) and gives_true_reason(sheet, hint) }
  claim (result is none) == sheet.herd.is_complete()

  // No hint is given while there's an easier one.
  claim (result?.reason is some(:misplaced | :wrongly_crossed_out))
    == not is_on_course(puzzle, sheet)
  claim if result?.reason is some(:crowds_out(drawn)) {
    none_has_one_left(sheet) and logic.needs_foresight(options_left(sheet), drawn.size)
  }

  if sheet.herd.is_complete() {
    proof herd.complete_herd_is_the_answer(sheet.herd, puzzle)
  }

  if mistake(puzzle, sheet) is some(hint) { return hint }
  options = options_left(sheet)
  prove every i in 0..options.size { options[i].has(puzzle.answer[i]) } by {
    answer_is_left(puzzle, sheet, i)
  }

  if last_stance(sheet, options) is some(hint) { return hint }
  hint = easiest_crowding(options) else {
    proof stuck_only_at_the_end(puzzle, sheet, options)
    return none
  }

  proof crowding_is_true(puzzle, sheet, options, hint)
  hint
}

proof fn answer_is_left(puzzle: Puzzle, sheet: Sheet, giraffe: Size) {
  require sheet.herd.bank == puzzle.bank and is_on_course(puzzle, sheet)
  require giraffe < puzzle.answer.size
  claim is_left(sheet, giraffe, puzzle.answer[giraffe])

  // Each giraffe that's standing is in its right stance, and no two of those clash.
  prove every i in 0..puzzle.answer.size {
    if i != giraffe and sheet.herd.standing[i] is some(other) {
      not puzzle.answer[giraffe].clashes(other)
    }
  } by {
    prove sheet.herd.standing[i] == puzzle.answer[i]
    prove not puzzle.answer[giraffe].clashes(puzzle.answer[i])
  }
}

proof fn stuck_only_at_the_end(puzzle: Puzzle, sheet: Sheet, options: Options) {
  require sheet.herd.bank == puzzle.bank and are_left(sheet, options)
  require logic.is_picked_from(puzzle.answer, options)
  require logic.is_stuck(options) and none_has_one_left(sheet)
  claim sheet.herd.is_complete()

  prove are_allowed(puzzle.bank, options)
  prove has_only(puzzle.answer, options)
  prove every i in 0..options.size { sheet.herd.standing[i] is not none } by {
    prove not has_one_left(sheet, i, puzzle.answer[i])
  }
}

proof fn crowding_is_true(puzzle: Puzzle, sheet: Sheet, options: Options, hint: Hint) {
  require sheet.herd.bank == puzzle.bank and are_left(sheet, options)
  require logic.is_picked_from(puzzle.answer, options) and is_crowding(options, hint)
  claim is_true_of(puzzle, hint) and gives_true_reason(sheet, hint)

  prove every other in 0..options.size {
    if logic.crowds(options, hint.giraffe, hint.stance, other) {
      hint.stance != puzzle.answer[hint.giraffe]
        and sheet.herd.standing[hint.giraffe] is none
        and sheet.herd.standing[other] is none
    }
  } by {
    logic.crowder_is_wrong(options, puzzle.answer, hint.giraffe, hint.stance, other)
    prove is_left(sheet, hint.giraffe, hint.stance) and is_left(sheet, other, puzzle.answer[other])
  }
}

fn mistake(puzzle: Puzzle, sheet: Sheet) -> Hint? {
  require sheet.herd.bank == puzzle.bank
  claim (result is none) == is_on_course(puzzle, sheet)
  claim if result is some(hint) {
    hint.reason is :misplaced | :wrongly_crossed_out
      and is_true_of(puzzle, hint)
      and gives_true_reason(sheet, hint)
  }

  for giraffe, right in puzzle.answer {
    if sheet.herd.standing[giraffe] is some(stance) {
      if stance != right { return Hint { giraffe, stance, reason: :misplaced } }
    } else if sheet.is_crossed_out(right) {
      return Hint { giraffe, stance: right, reason: :wrongly_crossed_out }
    }
  }

  none
}

spec fn is_left(sheet: Sheet, giraffe: Size, stance: Stance) -> Bool {
  herd = sheet.herd
  if herd.standing[giraffe] is some(standing) { return stance == standing }
  herd.has_room(giraffe, stance) and not sheet.is_crossed_out(stance)
}

// The stances that aren't crossed out, or blocked by a giraffe that's standing.
fn options_left(sheet: Sheet) -> Options {
  claim are_left(sheet, result)

  List.filled_by(sheet.herd.standing.size, giraffe => stances_left(sheet, giraffe))
}

fn stances_left(sheet: Sheet, giraffe: Size) -> List<Stance> {
  require giraffe < sheet.herd.standing.size
  claim lists_all_left(sheet, giraffe, result)

  herd = sheet.herd
  if herd.standing[giraffe] is some(stance) { return [stance] }
  herd.bank.stances(herd.bank.clues[giraffe])
    .filter(it => herd.obstacle(giraffe, it) is none and not sheet.is_crossed_out(it))
}

fn last_stance(sheet: Sheet, options: Options) -> Hint? {
  proved require are_left(sheet, options)
  claim if result is some(hint) {
    hint.reason is :last_stance
      and hint.giraffe < options.size
      and has_one_left(sheet, hint.giraffe, hint.stance)
  } else {
    none_has_one_left(sheet)
  }

  for giraffe, stances in options {
    invariant every i in 0..giraffe {
      every stance: Stance { not has_one_left(sheet, i, stance) }
    }

    if sheet.herd.standing[giraffe] is none and stances is [stance] {
      return Hint { giraffe, stance, reason: :last_stance }
    }

    prove if stances.size > 1 { stances[0] != stances[1] }
  }

  none
}

spec fn none_has_one_left(sheet: Sheet) -> Bool {
  every giraffe in 0..sheet.herd.standing.size {
    every stance: Stance { not has_one_left(sheet, giraffe, stance) }
  }
}

spec fn is_crowding(options: Options, hint: Hint) -> Bool {
  hint.giraffe < options.size
    and hint.reason is :crowds_out(drawn)
    and any other in 0..options.size {
      drawn == options[other] and logic.crowds(options, hint.giraffe, hint.stance, other)
    }
}

// Finds the stance that takes the least foresight to rule out.
fn easiest_crowding(options: Options) -> Hint? {
  proved require options.all(stances => not stances.is_empty())
  claim if result is some(hint) { is_crowding(options, hint) } else { logic.is_stuck(options) }
  claim if result?.reason is some(:crowds_out(drawn)) { logic.needs_foresight(options, drawn.size) }

  most = options.map(stances => stances.size).max() else 0
  for foresight in 1..most + 1 {
    invariant logic.needs_foresight(options, foresight)

    for giraffe, stances in options {
      for stance in stances {
        other = logic.crowded_out(options, giraffe, stance, foresight) else continue
        return Hint { giraffe, stance, reason: :crowds_out(options[other]) }
      }
    }
  }

  none
}

// Does what the hint says, and leaves the rest of the player's work alone.
pub fn follow(hint: Hint, edit sheet: Sheet) {
  require hint.giraffe < sheet.herd.standing.size

  spec standing = old sheet.herd.standing
  claim sheet.herd.bank == old sheet.herd.bank
  claim every mark in old sheet.marks { mark.stance == hint.stance or sheet.marks.has(mark) }
  claim every stance: Stance {
    stance == hint.stance or sheet.is_crossed_out(stance) == (old sheet).is_crossed_out(stance)
  }

  claim if hint.reason is :misplaced | :last_stance { sheet.marks == old sheet.marks }

  // Crossing a stance out also sketches the rest of that giraffe's, but no other's.
  claim every mark in sheet.marks {
    (old sheet.marks).has(mark)
      or mark.stance == hint.stance
      or sheet.herd.bank.allows(sheet.herd.bank.clues[hint.giraffe], mark.stance)
  }

  claim if gives_true_reason(old sheet, hint) {
    match hint.reason {
      :misplaced => sheet.herd.standing == standing.with_item_at(hint.giraffe, none)
      :wrongly_crossed_out => sheet.herd.standing == standing
        and sheet.has_mark(hint.stance)
        and not sheet.is_crossed_out(hint.stance)
      :last_stance => sheet.herd.standing == standing.with_item_at(hint.giraffe, hint.stance)
      :crowds_out(_) => sheet.herd.standing == standing and sheet.is_crossed_out(hint.stance)
    }
  }

  match hint.reason {
    :misplaced => sheet.lift(hint.giraffe)
    :wrongly_crossed_out => sheet.set_crossed_out(hint.stance, false)
    :last_stance => sheet.stand(hint.giraffe, hint.stance)
    :crowds_out(_) => {
      sheet.pencil_all(hint.giraffe)
      sheet.set_crossed_out(hint.stance, true)
    }
  }
}
