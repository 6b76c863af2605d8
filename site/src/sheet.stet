// All of the player's work on one puzzle: the herd, and the pencil marks.
import json { Json }
import ./bank { Bank }
import ./geometry { Stance }
import ./herd { Herd }

pub data Mark is Json { stance: Stance, is_crossed_out: Bool = false }

pub type Sheet { pub readonly herd: Herd, pub readonly marks: List<Mark> = [] }
  // Each mark is a stance that some giraffe could take, if the others were out of its way.
  claim every mark in @marks {
    @herd.bank.clues.any(clue => @herd.bank.allows(clue, mark.stance))
  }

// Where a pencil mark stands, as the game goes on.
pub type Prospect = open | taken | crossed_out | blocked(Stance)

pub fn Sheet.new(take bank: Bank) -> Sheet { Sheet { herd: Herd(bank) } }

pub fn Sheet.is_blank(self) -> Bool { @herd.drinking_count() == 0 and @marks.is_empty() }

pub fn Sheet.stand(edit self, giraffe: Size, stance: Stance) { _ = @herd.stand(giraffe, stance) }

pub fn Sheet.lift(edit self, giraffe: Size) { @herd.lift(giraffe) }

pub fn Sheet.has_mark(self, stance: Stance) -> Bool { @marks.any(mark => mark.stance == stance) }

pub fn Sheet.is_crossed_out(self, stance: Stance) -> Bool {
  @marks.has(Mark { stance, is_crossed_out: true })
}

pub fn Sheet.marks_of(self, giraffe: Size) -> List<Mark> {
  @marks.filter(mark => mark.stance.muzzle == @herd.bank.clues[giraffe].muzzle)
}

pub fn Sheet.prospect(self, giraffe: Size, mark: Mark) -> Prospect {
  if @herd.standing[giraffe] == mark.stance { return :taken }
  if mark.is_crossed_out { return :crossed_out }
  if @herd.obstacle(giraffe, mark.stance) is some(other) { :blocked(other) } else { :open }
}

// The marks that a giraffe could still move to.
pub fn Sheet.open_marks(self, giraffe: Size) -> List<Stance> {
  @marks_of(giraffe).filter(mark => @prospect(giraffe, mark) == :open).map(mark => mark.stance)
}

// Does nothing if the stance is marked already, or the bank doesn't allow it.
pub fn Sheet.pencil(edit self, stance: Stance) {
  claim @herd == old @herd
  claim every mark in old @marks { @marks.has(mark) }
  claim @has_mark(stance) == @herd.bank.clues.any(clue => @herd.bank.allows(clue, stance))

  bank = @herd.bank
  if not @has_mark(stance) and bank.clues.any(clue => bank.allows(clue, stance)) {
    @marks.push(Mark { stance })
  }
}

pub fn Sheet.pencil_all(edit self, giraffe: Size) {
  require giraffe < @herd.bank.clues.size
  claim @herd == old @herd
  claim every stance: Stance {
    if @herd.bank.allows(@herd.bank.clues[giraffe], stance) { @has_mark(stance) }
  }

  stances = @herd.bank.stances(@herd.bank.clues[giraffe])
  for stance in stances { @pencil(stance) }
}

pub fn Sheet.set_crossed_out(edit self, stance: Stance, is_crossed_out: Bool) {
  @pencil(stance)
  for edit mark in @marks {
    if mark.stance == stance { mark.is_crossed_out = is_crossed_out }
  }
}

pub fn Sheet.erase(edit self, stance: Stance) { @marks.retain(mark => mark.stance != stance) }

pub fn Sheet.erase_all(edit self, giraffe: Size) {
  muzzle = @herd.bank.clues[giraffe].muzzle
  @marks.retain(mark => mark.stance.muzzle != muzzle)
}
