// Judges whether a draft is a puzzle yet.
import ./bank { are_at_peace }
import ./draft { Draft }
import ./geometry { Peg, Stance }
import ./logic { Options, full_foresight, is_picked_from }
import ./puzzle { has_no_other_solution, needs_no_guess, removes_a_rival }

pub type Verdict =
  | no_giraffe
  | another_solution(List<Stance>)
  | needs_a_guess
  | idle_rock(Peg)
  | ready

pub spec fn is_ready(draft: Draft) -> Bool {
  not draft.herd.is_empty()
    and has_no_other_solution(draft.bank, draft.herd)
    and needs_no_guess(draft.bank, draft.herd)
    and every rock in draft.bank.rocks { removes_a_rival(rock, draft.bank) }
}

// Whether a verdict is true, and none that comes before it is.
spec fn is_first_true(draft: Draft, verdict: Verdict) -> Bool {
  (ground, herd) = (draft.bank, draft.herd)
  has_one_solution = not herd.is_empty() and has_no_other_solution(ground, herd)
  match verdict {
    :no_giraffe => herd.is_empty()
    :another_solution(other) => not herd.is_empty() and ground.is_solved_by(other) and other != herd
    :needs_a_guess => has_one_solution and not needs_no_guess(ground, herd)
    :idle_rock(rock) => has_one_solution
      and needs_no_guess(ground, herd)
      and ground.rocks.has(rock)
      and not removes_a_rival(rock, ground)
      and every other in ground.rocks {
        if other.y < rock.y or (other.y == rock.y and other.x < rock.x) {
          removes_a_rival(other, ground)
        }
      }
    :ready => is_ready(draft)
  }
}

pub fn judge(draft: Draft) -> Verdict {
  claim is_first_true(draft, result)
  claim (result == :ready) == is_ready(draft)

  if draft.herd.is_empty() { return :no_giraffe }
  options = logic.options_on(draft.bank)
  if other_solution(options, draft.herd) is some(other) { return :another_solution(other) }
  if not leads_to(draft.herd, options) { return :needs_a_guess }
  :idle_rock(puzzle.idle_rocks(draft.bank).min_by(rock => rock.reading_order()) else return :ready)
}

// Whether the deduction rules out all but the herd's own stances.
pub fn leads_to(herd: [Stance], options: Options) -> Bool {
  proved require herd.size == options.size
  claim result == every stuck: Options {
    if logic.is_stuck(stuck) and logic.is_within(stuck, options) { puzzle.has_only(herd, stuck) }
  }

  left = logic.narrowed(options, full_foresight)
  every i in 0..left.size { left[i].all(stance => stance == herd[i]) }
}

// Deduces all that it can, and then tries each stance of the giraffe that has the fewest. It tries
// the herd's own first, so that what it finds differs from the herd in few places.
fn other_solution(options: Options, herd: [Stance]) -> List<Stance>? {
  proved require herd.size == options.size
  claim if result is some(other) {
    is_picked_from(other, options) and are_at_peace(other) and other != herd
  } else {
    every other: List<Stance> {
      if is_picked_from(other, options) and are_at_peace(other) { other == herd }
    }
  }

  left = logic.narrowed(options, full_foresight)
  if left.any(stances => stances.is_empty()) { return none }
  giraffe = most_nearly_settled(left) else {
    only = left.map(stances => stances[0])
    return if only != herd and are_at_peace(only) { only } else { none }
  }

  for stance in left[giraffe].sorted_by(it => it != herd[giraffe]) {
    var guess = copy left
    guess[giraffe] = [stance]
    if other_solution(guess, herd) is some(other) { return other }
  }

  none
}

fn most_nearly_settled(options: Options) -> Size? {
  claim if result is some(giraffe) {
    giraffe < options.size and options[giraffe].size > 1
  } else {
    options.all(stances => stances.size <= 1)
  }

  fewest = try options.map(stances => stances.size).filter(size => size > 1).min()
  options.find_where(stances => stances.size == fewest)
}
