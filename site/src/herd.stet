// The giraffes that the player has stood on a bank.
import ./bank { Bank, Fault }
import ./geometry { Spot, Stance }
import ./puzzle { Puzzle }

// `standing` has an entry for each of the bank's clues.
pub type Herd { pub readonly bank: Bank, pub readonly standing: List<Stance?> }
  claim @standing.size == @bank.clues.size and @bank.has_separate_muzzles()
  claim every i in 0..@standing.size {
    if @standing[i] is some(stance) { @bank.allows(@bank.clues[i], stance) }
  }
  claim every i in 0..@standing.size {
    every j in 0..@standing.size {
      if i != j and @standing[i] is some(a) and @standing[j] is some(b) { not a.clashes(b) }
    }
  }

// Why a giraffe can't take a stance.
pub type Refusal = faulty(Fault) | clashes_with(Stance)

pub fn Herd.new(take bank: Bank) -> Herd {
  require bank.has_separate_muzzles()
  claim result.bank == bank and every entry in result.standing { entry is none }

  Herd { standing: bank.clues.map(_ => none), bank }
}

pub fn Herd.drinking_count(self) -> Int { @standing.count(stance => stance is not none) }

pub fn Herd.is_complete(self) -> Bool { @standing.all(stance => stance is not none) }

// Whether a giraffe could move to this stance, with the others standing where they are.
pub spec fn Herd.has_room(self, giraffe: Size, stance: Stance) -> Bool {
  @bank.allows(@bank.clues[giraffe], stance) and every i in 0..@standing.size {
    if i != giraffe and @standing[i] is some(other) { not stance.clashes(other) }
  }
}

// Finds another giraffe that's in the way of this stance.
pub fn Herd.obstacle(self, giraffe: Size, stance: Stance) -> Stance? {
  claim (result is none) == every i in 0..@standing.size {
    if i != giraffe and @standing[i] is some(other) { not stance.clashes(other) }
  }

  claim if result is some(other) {
    stance.clashes(other) and any i in 0..@standing.size { i != giraffe and @standing[i] == other }
  }

  for i, entry in @standing {
    if i != giraffe and entry is some(other) and stance.clashes(other) { return other }
  }

  none
}

pub fn Herd.refusal(self, giraffe: Size, stance: Stance) -> Refusal? {
  require giraffe < @standing.size
  claim (result is none) == @has_room(giraffe, stance)
  claim if result is some(:faulty(fault)) { @bank.fault_in(@bank.clues[giraffe], stance) == fault }
  claim if result is some(:clashes_with(other)) { @obstacle(giraffe, stance) == other }

  if @bank.fault_in(@bank.clues[giraffe], stance) is some(fault) { return :faulty(fault) }
  :clashes_with(try @obstacle(giraffe, stance))
}

// Stands a giraffe, or moves it if it's standing already. Returns false if that breaks a rule.
pub fn Herd.stand(edit self, giraffe: Size, stance: Stance) -> Bool {
  require giraffe < @standing.size
  claim result == (old self).has_room(giraffe, stance)
  claim if result { @standing[giraffe] == stance } else { identical(self, old self) }
  claim @bank == old @bank
  claim every i in 0..@standing.size { i == giraffe or @standing[i] == (old @standing)[i] }

  if @refusal(giraffe, stance) is not none { return false }
  @standing[giraffe] = stance
  true
}

pub fn Herd.lift(edit self, giraffe: Size) {
  require giraffe < @standing.size
  claim @bank == old @bank and @standing == (old @standing).with_item_at(giraffe, none)

  @standing[giraffe] = none
}

// A standing giraffe has even legs, the right area and dry hooves, and has no rock or other muzzle
// inside its triangle or on its edge.
pub proof fn stands_soundly(herd: Herd, giraffe: Size, stance: Stance) {
  require giraffe < herd.standing.size and herd.standing[giraffe] == stance
  claim bank.keeps_the_rules(herd.bank, giraffe, stance)

  bank.allows_by_the_rules(herd.bank, giraffe, stance)
}

// No two giraffes have a hoof on the same peg, or any spot of ground inside both their triangles.
pub proof fn keep_apart(herd: Herd, i: Size, j: Size, a: Stance, b: Stance, spot: Spot) {
  require i < j < herd.standing.size and herd.standing[i] == a and herd.standing[j] == b
  claim a.left != b.left and a.left != b.right and a.right != b.left and a.right != b.right
  claim not (geometry.is_inside(spot, a) and geometry.is_inside(spot, b))

  geometry.shared_ground_is_overlap(a, b, spot)
}

// The page needn't compare a full herd with the answer, since it can't be anything else.
pub proof fn complete_herd_is_the_answer(herd: Herd, puzzle: Puzzle) {
  require herd.bank == puzzle.bank and herd.is_complete()
  claim every i in 0..puzzle.answer.size { herd.standing[i] == puzzle.answer[i] }

  spec stances = range_list(0, herd.standing.size).map(i => herd.standing[i] else puzzle.answer[i])
  prove puzzle.bank.is_solved_by(stances)
}
