// The puzzle that the player is setting: a bank, and the herd that's meant to solve it.
import json { Json }
import ./bank { Bank, Clue, Fault }
import ./geometry { Peg, Spot, Stance, squared_distance }
import ./puzzle { Puzzle }

pub const smallest_side = 5
pub const largest_side = 14
pub const most_giraffes = 12
pub const most_half_squares = 24

pub type DraftSide = Int where smallest_side <= it <= largest_side
pub type Ground = water | land | rock

// What a draft is made from, and saved as. A plan may break any rule.
pub data Plan is Json { side: DraftSide, water: List<Peg>, rocks: List<Peg>, herd: List<Stance> }

pub const blank_plan = Plan { side: 9, water: [], rocks: [], herd: [] }

// Every change proposes a plan, and `Draft.from` decides. `herd` has a stance for each clue.
pub type Draft { pub readonly bank: Bank, pub readonly herd: List<Stance> }
  claim is_within_limits(@bank) and has_plain_ground(@bank)
  claim @bank.is_solved_by(@herd)

pub fn is_within_limits(bank: Bank) -> Bool {
  clues = bank.clues
  smallest_side <= bank.side <= largest_side
    and clues.size <= most_giraffes
    and clues.all(clue => clue.half_squares <= most_half_squares and bank.water.has(clue.muzzle))
    and every i in 0..clues.size {
      every j in 0..clues.size {
        i == j or squared_distance(clues[i].muzzle, clues[j].muzzle) > 1
      }
    }
}

// Whether the water and the rocks are all on the bank, and no peg is both.
pub spec fn has_plain_ground(bank: Bank) -> Bool {
  (every peg in bank.water { bank.has_peg(peg) }) and every peg in bank.rocks { bank.is_dry(peg) }
}

// Why a plan can't be a draft. Each giraffe is named by its stance.
pub type Objection =
  | too_many
  | too_large(Stance)
  | off_the_bank(Stance)
  | dry_muzzle(Stance)
  | faulty(Stance, Fault)
  | too_close(Stance, Stance)
  | clash(Stance, Stance)

spec fn is_true_of(bank: Bank, herd: [Stance], objection: Objection) -> Bool {
  match objection {
    :too_many => herd.size > most_giraffes
    :too_large(it) => herd.has(it) and it.half_squares() > most_half_squares
    :off_the_bank(it) => herd.has(it) and not is_on(bank, it)
    :dry_muzzle(it) => herd.has(it) and not bank.water.has(it.muzzle)
    :faulty(it, fault) => herd.has(it) and bank.fault_in(clue_for(it), it) == fault
    :too_close(a, b) => herd.has(a) and herd.has(b) and squared_distance(a.muzzle, b.muzzle) <= 1
    :clash(a, b) => herd.has(a) and herd.has(b) and a.clashes(b)
  }
}

fn is_on(bank: Bank, stance: Stance) -> Bool {
  bank.has_peg(stance.muzzle) and bank.has_peg(stance.left) and bank.has_peg(stance.right)
}

fn clue_for(stance: Stance) -> Clue {
  Clue { muzzle: stance.muzzle, half_squares: stance.half_squares() }
}

fn objection_to(bank: Bank, herd: [Stance]) -> Objection? {
  proved require bank.clues == herd.map(clue_for) and has_plain_ground(bank)
  proved require smallest_side <= bank.side <= largest_side
  claim (result is none) == (is_within_limits(bank) and bank.is_solved_by(herd))
  claim if result is some(objection) { is_true_of(bank, herd, objection) }

  if herd.size > most_giraffes { return :too_many }
  for i, it in herd {
    invariant every j in 0..i { could_stand_alone(bank, herd[j]) }

    if objection_to_one(bank, it) is some(objection) { return objection }
  }

  objection_to_a_pair(herd)
}

spec fn could_stand_alone(bank: Bank, it: Stance) -> Bool {
  it.half_squares() <= most_half_squares
    and bank.water.has(it.muzzle)
    and bank.allows(clue_for(it), it)
}

fn objection_to_one(bank: Bank, it: Stance) -> Objection? {
  proved require has_plain_ground(bank)
  claim (result is none) == could_stand_alone(bank, it)
  claim if result is some(objection) {
    is_true_of(bank, [it], objection) and objection != :too_many
  }

  if it.half_squares() > most_half_squares { return :too_large(it) }
  if not is_on(bank, it) { return :off_the_bank(it) }
  if not bank.water.has(it.muzzle) { return :dry_muzzle(it) }
  :faulty(it, try bank.fault_in(clue_for(it), it))
}

spec fn get_along(a: Stance, b: Stance) -> Bool {
  squared_distance(a.muzzle, b.muzzle) > 1 and not a.clashes(b)
}

fn objection_to_a_pair(herd: [Stance]) -> Objection? {
  claim (result is none) == every i in 0..herd.size {
    every j in 0..herd.size { i == j or get_along(herd[i], herd[j]) }
  }

  claim if result is some(objection) {
    every bank: Bank { is_true_of(bank, herd, objection) }
  }

  for i, one in herd {
    for j, other in herd {
      if i == j { continue }
      if squared_distance(one.muzzle, other.muzzle) <= 1 { return :too_close(one, other) }
      if one.clashes(other) { return :clash(one, other) }
    }
  }

  none
}

// Leaves out any ground that's beyond the side. The lists are put in reading order, so that a draft
// is the same however it was built.
pub fn Draft.from(plan: Plan) -> Draft fails Objection {
  claim if succeeds { is_made_from(result, plan) }

  pegs = Bank { side: plan.side, water: [] }.pegs()
  herd = plan.herd.sorted_by(it => it.muzzle.reading_order())
  bank = Bank {
    side: plan.side,
    water: pegs.filter(peg => plan.water.has(peg)),
    rocks: pegs.filter(peg => plan.rocks.has(peg) and not plan.water.has(peg)),
    clues: herd.map(clue_for),
  }

  if objection_to(bank, herd) is some(objection) { fail objection }
  Draft { bank, herd }
}

spec fn is_made_from(draft: Draft, plan: Plan) -> Bool {
  bank = draft.bank
  bank.side == plan.side
    and (every it: Stance { draft.herd.has(it) == plan.herd.has(it) })
    and every peg: Peg {
      bank.water.has(peg) == (bank.has_peg(peg) and plan.water.has(peg))
        and bank.rocks.has(peg) == (bank.is_dry(peg) and plan.rocks.has(peg))
    }
}

pub fn Draft.blank() -> Draft {
  Draft { bank: Bank { side: blank_plan.side, water: [] }, herd: [] }
}

pub fn Draft.copying(puzzle: Puzzle) -> Draft fails Objection {
  bank = puzzle.bank
  Draft.from(Plan { side: bank.side, water: bank.water, rocks: bank.rocks, herd: puzzle.answer })
}

// Returns none if the text is damaged, which includes a plan that no draft would have saved.
pub fn Plan.if_sound(text: Str) -> Plan? {
  plan = try json.try_decode<Plan>(text)
  ground = (Draft.from(plan) catch _ { return none }).bank
  if ground.water.size == plan.water.size and ground.rocks.size == plan.rocks.size {
    plan
  } else {
    none
  }
}

pub fn Draft.plan(self) -> Plan {
  Plan { side: @bank.side, water: @bank.water, rocks: @bank.rocks, herd: @herd }
}

pub fn Draft.stance_at(self, muzzle: Peg) -> Stance? {
  @herd.first_where(it => it.muzzle == muzzle)
}

pub spec fn ground_at(bank: Bank, peg: Peg) -> Ground {
  if bank.water.has(peg) { :water } else if bank.rocks.has(peg) { :rock } else { :land }
}

spec fn Draft.has_herd_of(self, other: Draft) -> Bool {
  every it: Stance { @herd.has(it) == other.herd.has(it) }
}

spec fn Draft.has_ground_of(self, other: Draft) -> Bool {
  @bank.side == other.bank.side
    and every peg: Peg { ground_at(@bank, peg) == ground_at(other.bank, peg) }
}

pub fn Draft.resized(self, side: DraftSide) -> Draft fails Objection {
  claim if succeeds {
    result.bank.side == side and result.has_herd_of(self) and every peg: Peg {
      is_kept = @bank.has_peg(peg) and result.bank.has_peg(peg)
      ground_at(result.bank, peg) == if is_kept { ground_at(@bank, peg) } else { Ground.land }
    }
  }

  Draft.from(Plan { ..@plan(), side })
}

pub fn Draft.painted(self, peg: Peg, ground: Ground) -> Draft fails Objection {
  claim if succeeds {
    result.bank.side == @bank.side and result.has_herd_of(self) and every it: Peg {
      is_painted = it == peg and @bank.has_peg(peg)
      ground_at(result.bank, it) == if is_painted { ground } else { ground_at(@bank, it) }
    }
  }

  var plan = @plan()
  plan.water.retain(it => it != peg)
  plan.rocks.retain(it => it != peg)
  if ground == :water { plan.water.push(peg) }
  if ground == :rock { plan.rocks.push(peg) }
  Draft.from(plan)
}

// Takes away any giraffe that's at this muzzle, and stands another if one is given. So a giraffe is
// stood, moved or removed in one change.
pub fn Draft.replacing(self, muzzle: Peg, stance: Stance?) -> Draft fails Objection {
  claim if succeeds {
    result.has_ground_of(self) and every it: Stance {
      result.herd.has(it) == (it == stance or (@herd.has(it) and it.muzzle != muzzle))
    }
  }

  var plan = @plan()
  plan.herd.retain(it => it.muzzle != muzzle)
  if stance is some(it) { plan.herd.push(it) }
  Draft.from(plan)
}

pub fn Draft.has_room_for_rock(self, peg: Peg) -> Bool {
  @bank.is_dry(peg) and not @herd.any(stance => stance.covers(peg))
}

pub fn Draft.with_rocks(self, rocks: [Peg]) -> Draft {
  require rocks.all(rock => @has_room_for_rock(rock))
  claim result.herd == @herd and result.bank == Bank { ..@bank, rocks }

  Draft { bank: Bank { ..@bank, rocks }, herd: @herd }
}

// Each of a draft's giraffes has even legs, its number's area and dry hooves, and has no rock or
// other muzzle inside its triangle or on its edge.
pub proof fn stands_soundly(draft: Draft, giraffe: Size) {
  require giraffe < draft.herd.size
  claim bank.keeps_the_rules(draft.bank, giraffe, draft.herd[giraffe])

  bank.allows_by_the_rules(draft.bank, giraffe, draft.herd[giraffe])
}

// No two of them have a hoof on the same peg, or any spot of ground inside both their triangles.
pub proof fn keep_apart(draft: Draft, i: Size, j: Size, spot: Spot) {
  spec a = draft.herd[i]
  spec b = draft.herd[j]

  require i < j < draft.herd.size

  claim a.left != b.left and a.left != b.right and a.right != b.left and a.right != b.right
  claim not (geometry.is_inside(spot, a) and geometry.is_inside(spot, b))

  geometry.shared_ground_is_overlap(a, b, spot)
}
