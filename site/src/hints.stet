// Finds the next step that a player could reason out.
import ./bank
import ./geometry { Stance }
import ./logic { Options }
import ./puzzle { Puzzle }
import ./sheet { Sheet }

pub type Reason =
  // The giraffe is standing in this stance, which leads nowhere.
  | misplaced
  // This stance has been crossed out, but it's the right one.
  | wrongly_crossed_out
  // The giraffe has no other stance left.
  | last_stance
  // This stance clashes with all that another giraffe has left, which are given here.
  | crowds_out(List<Stance>)

pub data Hint { giraffe: Size, stance: Stance, reason: Reason }

// A hint calls for a stance that's in the answer, or speaks against one that isn't.
spec fn is_true_of(puzzle: Puzzle, hint: Hint) -> Bool {
  is_in_favor = hint.reason is :wrongly_crossed_out | :last_stance
  hint.giraffe < puzzle.answer.size and (hint.stance == puzzle.answer[hint.giraffe]) == is_in_favor
}

spec fn is_on_course(puzzle: Puzzle, sheet: Sheet) -> Bool {
  every giraffe in 0..puzzle.answer.size {
    right = puzzle.answer[giraffe]
    if sheet.herd.standing[giraffe] is some(stance) {
      stance == right
    } else {
      not sheet.is_crossed_out(right)
    }
  }
}

// Mistakes come first, then giraffes that can be stood, and then stances that can be crossed out.
pub fn next_hint(puzzle: Puzzle, sheet: Sheet) -> Hint? {
  require sheet.herd.bank == puzzle.bank

  claim if result is some(hint) { is_true_of(puzzle, hint) }

  if mistake(puzzle, sheet) is some(hint) { return hint }
  options = options_left(sheet)
  prove every i in 0..options.size { is_left(sheet, i, puzzle.answer[i]) }
  prove logic.is_picked_from(puzzle.answer, options)
  for giraffe, stances in options {
    if sheet.herd.standing[giraffe] is none and stances is [stance] {
      return Hint { giraffe, stance, reason: :last_stance }
    }
  }

  easiest_crowding(options)
}

fn mistake(puzzle: Puzzle, sheet: Sheet) -> Hint? {
  require sheet.herd.bank == puzzle.bank
  claim if result is some(hint) { is_true_of(puzzle, hint) } else { is_on_course(puzzle, sheet) }

  for giraffe, right in puzzle.answer {
    if sheet.herd.standing[giraffe] is some(stance) {
      if stance != right { return Hint { giraffe, stance, reason: :misplaced } }
    } else if sheet.is_crossed_out(right) {
      return Hint { giraffe, stance: right, reason: :wrongly_crossed_out }
    }
  }

  none
}

spec fn is_left(sheet: Sheet, giraffe: Size, stance: Stance) -> Bool {
  herd = sheet.herd
  if herd.standing[giraffe] is some(standing) { return stance == standing }
  herd.bank.allows(herd.bank.clues[giraffe], stance)
    and not sheet.is_crossed_out(stance)
    and every i in 0..herd.standing.size {
      if i != giraffe and herd.standing[i] is some(other) { not stance.clashes(other) }
    }
}

// The stances that aren't crossed out, or blocked by a giraffe that's standing.
fn options_left(sheet: Sheet) -> Options {
  claim result.size == sheet.herd.standing.size
  claim every i in 0..result.size {
    every stance: Stance {
      if is_left(sheet, i, stance) { result[i].has(stance) }
    }
  }

  List.filled_by(sheet.herd.standing.size, giraffe => stances_left(sheet, giraffe))
}

fn stances_left(sheet: Sheet, giraffe: Size) -> List<Stance> {
  require giraffe < sheet.herd.standing.size
  claim every stance: Stance { result.has(stance) == is_left(sheet, giraffe, stance) }

  herd = sheet.herd
  if herd.standing[giraffe] is some(stance) { return [stance] }
  herd.bank.stances(herd.bank.clues[giraffe])
    .filter(it => herd.obstacle(giraffe, it) is none and not sheet.is_crossed_out(it))
}

// Finds the stance that takes the least foresight to rule out.
fn easiest_crowding(options: Options) -> Hint? {
  claim if result is some(hint) {
    hint.reason is :crowds_out(_) and hint.giraffe < options.size and every answer: List<Stance> {
      if bank.are_at_peace(answer) and logic.is_picked_from(answer, options) {
        hint.stance != answer[hint.giraffe]
      }
    }
  }

  for foresight in 1..=(options.map(stances => stances.size).max() else 0) {
    for giraffe, stances in options {
      for stance in stances {
        other = logic.crowded_out(options, giraffe, stance, foresight) else continue
        return Hint { giraffe, stance, reason: :crowds_out(options[other]) }
      }
    }
  }

  none
}

pub fn follow(hint: Hint, edit sheet: Sheet) {
  match hint.reason {
    :misplaced => sheet.lift(hint.giraffe)
    :wrongly_crossed_out => sheet.set_crossed_out(hint.stance, false)
    :last_stance => sheet.stand(hint.giraffe, hint.stance)
    :crowds_out(_) => {
      sheet.pencil_all(hint.giraffe)
      sheet.set_crossed_out(hint.stance, true)
    }
  }
}
