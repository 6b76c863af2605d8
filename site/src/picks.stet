// Picking a stance, in three steps: the muzzle, one hoof, and then the other. Play and the draft
// pick hooves and let go in the same way. They differ in which pegs can be a muzzle.
import ./bank { Bank }
import ./draft { Draft }
import ./geometry { Peg, Stance }
import ./herd { Herd }
import ./words

// `moving` is only for the draft. It's the muzzle of a giraffe that this one is to replace.
pub data Picks { muzzle: Peg? = none, first_hoof: Peg? = none, moving: Peg? = none }

// What comes of picking a peg. A second hoof gives a stance, and leaves the picks as they were, in
// case that's refused.
pub data Outcome { picks: Picks, complaint: Text? = none, stance: Stance? = none }

// In play, the muzzles are given, so any other peg in the water is taken for a hoof and refused.
pub fn Picks.in_play(self, peg: Peg, herd: Herd) -> Outcome {
  if @muzzle == peg { return Outcome { picks: @backed_out() } }
  if herd.bank.giraffe_at(peg) is not none { return only_muzzle(peg) }
  if @muzzle is some(muzzle) {
    if not herd.bank.is_dry(peg) { return @refusing(words.fault(:wet_hoof(peg))) }
    return @with_hoof(muzzle, peg, herd.bank)
  }

  if herd.standing.filter_map(it => it).first_where(it => it.covers(peg)) is some(stance) {
    return only_muzzle(stance.muzzle)
  }

  if herd.is_complete() { return Outcome { picks: self } }
  @refusing("Pick a numbered muzzle first.")
}

// In the draft, any peg in the water becomes the muzzle.
pub fn Picks.in_draft(self, peg: Peg, draft: Draft) -> Outcome {
  if @muzzle == peg { return Outcome { picks: @backed_out() } }
  if draft.bank.giraffe_at(peg) is not none { return only_muzzle(peg) }
  if draft.bank.water.has(peg) {
    complaint = @first_hoof.map(_ => "{words.fault(:wet_hoof(peg))} It's the muzzle now.")
    return Outcome { picks: Picks { muzzle: peg, moving: @moving }, complaint }
  }

  if @muzzle is some(muzzle) { return @with_hoof(muzzle, peg, draft.bank) }
  if @moving is none and draft.herd.first_where(it => it.covers(peg)) is some(stance) {
    return only_muzzle(stance.muzzle)
  }

  @refusing("Pick a peg in the water first, for the muzzle.")
}

fn Picks.with_hoof(self, muzzle: Peg, peg: Peg, bank: Bank) -> Outcome {
  if bank.rocks.has(peg) { return @refusing(words.fault(:covers_rock(peg))) }
  first = @first_hoof else return Outcome { picks: Picks { ..self, first_hoof: peg } }
  if first == peg { return Outcome { picks: @backed_out() } }
  stance = Stance.joining(muzzle, first, peg) else return @refusing(words.in_line)
  Outcome { picks: self, stance }
}

// Takes back the latest step.
pub fn Picks.backed_out(self) -> Picks {
  if @first_hoof is not none { return Picks { ..self, first_hoof: none } }
  if @muzzle is not none { Picks { moving: @moving } } else { Picks {} }
}

fn only_muzzle(muzzle: Peg) -> Outcome { Outcome { picks: Picks { muzzle } } }

fn Picks.refusing(self, complaint: Str) -> Outcome { Outcome { picks: self, complaint } }
