// All of the player's work on one puzzle: the herd, and the pencil marks.
import json { Json }
import ./bank { Bank }
import ./geometry { Stance }
import ./herd { Herd }

pub data Mark is Json { stance: Stance, is_crossed_out: Bool = false }

pub type Sheet { pub readonly herd: Herd, pub readonly marks: List<Mark> = [] }
  // Each mark is a stance that some giraffe could take, if the others were out of its way.
  claim every mark in @marks {
    @herd.bank.clues.any(clue => @herd.bank.allows(clue, mark.stance))
  }
  // No stance is marked twice, so none is both open and crossed out.
  claim @marks.all_distinct(mark => mark.stance)

// Where a pencil mark stands, as the game goes on.
pub type Prospect = open | taken | crossed_out | blocked(Stance)

pub fn Sheet.new(take bank: Bank) -> Sheet {
  require bank.has_separate_muzzles()
  claim result.herd.bank == bank and result.is_blank()

  Sheet { herd: Herd(bank) }
}

pub fn Sheet.is_blank(self) -> Bool {
  claim result == (@marks.is_empty() and every entry in @herd.standing { entry is none })

  @herd.drinking_count() == 0 and @marks.is_empty()
}

// Does nothing if the giraffe has no room for that stance.
pub fn Sheet.stand(edit self, giraffe: Size, stance: Stance) {
  require giraffe < @herd.standing.size
  claim @marks == old @marks and @herd.bank == old @herd.bank
  claim if (old @herd).has_room(giraffe, stance) {
    @herd.standing == (old @herd.standing).with_item_at(giraffe, stance)
  } else {
    @herd == old @herd
  }

  _ = @herd.stand(giraffe, stance)
}

pub fn Sheet.lift(edit self, giraffe: Size) {
  require giraffe < @herd.standing.size
  claim @marks == old @marks and @herd.bank == old @herd.bank
  claim @herd.standing == (old @herd.standing).with_item_at(giraffe, none)

  @herd.lift(giraffe)
}

pub fn Sheet.has_mark(self, stance: Stance) -> Bool { @marks.any(mark => mark.stance == stance) }

pub fn Sheet.is_crossed_out(self, stance: Stance) -> Bool {
  @marks.has(Mark { stance, is_crossed_out: true })
}

// A mark is a giraffe's if the bank allows it that stance. The code goes by the muzzle alone.
spec fn Sheet.is_for(self, giraffe: Size, stance: Stance) -> Bool {
  @herd.bank.allows(@herd.bank.clues[giraffe], stance)
}

pub fn Sheet.marks_of(self, giraffe: Size) -> List<Mark> {
  require giraffe < @herd.standing.size
  claim every mark: Mark {
    result.has(mark) == (@marks.has(mark) and @is_for(giraffe, mark.stance))
  }

  claim result.all_distinct(mark => mark.stance)

  @marks.filter(mark => mark.stance.muzzle == @herd.bank.clues[giraffe].muzzle)
}

pub fn Sheet.prospect(self, giraffe: Size, mark: Mark) -> Prospect {
  require giraffe < @herd.standing.size

  spec is_taken = @herd.standing[giraffe] == mark.stance
  claim if @is_for(giraffe, mark.stance) {
    match result {
      :open => not is_taken and not mark.is_crossed_out and @herd.has_room(giraffe, mark.stance)
      :taken => is_taken
      :crossed_out => not is_taken and mark.is_crossed_out
      :blocked(other) => not is_taken
        and not mark.is_crossed_out
        and mark.stance.clashes(other)
        and any i in 0..@herd.standing.size { i != giraffe and @herd.standing[i] == other }
    }
  }

  if @herd.standing[giraffe] == mark.stance { return :taken }
  if mark.is_crossed_out { return :crossed_out }
  if @herd.obstacle(giraffe, mark.stance) is some(other) { :blocked(other) } else { :open }
}

// The marks that a giraffe could still move to.
pub fn Sheet.open_marks(self, giraffe: Size) -> List<Stance> {
  require giraffe < @herd.standing.size
  claim every stance: Stance {
    result.has(stance)
      == (@marks.has(Mark { stance, is_crossed_out: false })
        and @herd.standing[giraffe] != stance
        and @herd.has_room(giraffe, stance))
  }

  claim result.all_distinct(stance => stance)

  open = @marks_of(giraffe).filter(mark => @prospect(giraffe, mark) == :open)
  prove every mark in @marks {
    if not mark.is_crossed_out
        and @herd.standing[giraffe] != mark.stance
        and @herd.has_room(giraffe, mark.stance) {
      open.has(mark)
    }
  }

  prove open.all_distinct(mark => mark.stance)
  open.map(mark => mark.stance)
}

// Whether a giraffe is waiting, and this is the only mark that's open to it.
spec fn Sheet.has_one_open_mark(self, giraffe: Size, stance: Stance) -> Bool {
  @herd.standing[giraffe] is none and every other: Stance {
    (other == stance)
      == (@marks.has(Mark { stance: other, is_crossed_out: false })
        and @herd.has_room(giraffe, other))
  }
}

fn Sheet.only_mark(self, giraffe: Size) -> Stance? {
  require giraffe < @herd.standing.size
  claim every stance: Stance { (result == stance) == @has_one_open_mark(giraffe, stance) }

  if @herd.standing[giraffe] is not none { return none }
  open = @open_marks(giraffe)
  prove if open.size > 1 {
    open[0] != open[1] and open.has(open[0]) and open.has(open[1])
  }

  [only] = open else return none
  only
}

// An entry for each giraffe, which is its mark if it's waiting and has just one that's open.
fn Sheet.ones(self) -> List<Stance?> {
  List.filled_by(@herd.standing.size, giraffe => @only_mark(giraffe))
}

pub fn Sheet.has_ones(self) -> Bool {
  claim result == any i in 0..@herd.standing.size {
    any stance: Stance { @has_one_open_mark(i, stance) }
  }

  @ones().any(entry => entry is not none)
}

// Stands each giraffe that's down to one open mark, and returns the stances that it took. Two such
// marks may clash, and then the earlier giraffe stands and the later goes on waiting.
pub fn Sheet.stand_the_ones(edit self) -> List<Stance> {
  // No mark changes, no standing giraffe moves, and none stands anywhere but on a mark.
  claim @marks == old @marks and @herd.bank == old @herd.bank
  claim every i, entry in old @herd.standing { entry is none or @herd.standing[i] == entry }
  claim every stance in result { @marks.has(Mark { stance, is_crossed_out: false }) }

  // Only the ones stand, and each does unless an earlier one has taken its room.
  claim every i, entry in @herd.standing {
    if entry is some(stance) and (old @herd.standing)[i] is none {
      (old self).has_one_open_mark(i, stance)
    }
  }

  claim every i in 0..@herd.standing.size {
    every stance: Stance {
      if (old self).has_one_open_mark(i, stance) {
        @herd.standing[i] == stance or any j in 0..i {
          (old @herd.standing)[j] is none
            and @herd.standing[j] is some(other)
            and stance.clashes(other)
        }
      }
    }
  }

  claim every stance: Stance {
    result.has(stance) == any i in 0..@herd.standing.size {
      (old @herd.standing)[i] is none and @herd.standing[i] == stance
    }
  }

  claim result.is_empty() == not (old self).has_ones()

  var stood = List<Stance>()
  ones = @ones()
  for giraffe, entry in ones {
    invariant every i in giraffe..ones.size { @herd.standing[i] == (old @herd.standing)[i] }
    invariant every i in 0..giraffe {
      @herd.standing[i] == (old @herd.standing)[i] or @herd.standing[i] == ones[i]
    }

    invariant every i in 0..ones.size {
      ones[i] is not none or @herd.standing[i] == (old @herd.standing)[i]
    }

    invariant every i in 0..giraffe {
      if ones[i] is some(stance) and @herd.standing[i] != stance {
        any j in 0..i {
          ones[j] is some(other) and @herd.standing[j] == other and stance.clashes(other)
        }
      }
    }

    if entry is some(stance) and @herd.stand(giraffe, stance) { stood.push(stance) }
  }

  stood
}

// Does nothing if the stance is marked already, or the bank doesn't allow it.
pub fn Sheet.pencil(edit self, stance: Stance) {
  claim @herd == old @herd
  claim every mark in old @marks { @marks.has(mark) }
  claim every mark in @marks { (old @marks).has(mark) or mark == Mark { stance } }
  claim @has_mark(stance) == @herd.bank.clues.any(clue => @herd.bank.allows(clue, stance))

  bank = @herd.bank
  if not @has_mark(stance) and bank.clues.any(clue => bank.allows(clue, stance)) {
    @marks.push(Mark { stance })
  }
}

pub fn Sheet.pencil_all(edit self, giraffe: Size) {
  require giraffe < @herd.bank.clues.size
  claim @herd == old @herd
  claim every stance: Stance {
    if @herd.bank.allows(@herd.bank.clues[giraffe], stance) { @has_mark(stance) }
  }

  claim every mark in old @marks { @marks.has(mark) }
  claim every mark in @marks {
    (old @marks).has(mark) or (@is_for(giraffe, mark.stance) and not mark.is_crossed_out)
  }

  stances = @herd.bank.stances(@herd.bank.clues[giraffe])
  for stance in stances { @pencil(stance) }
}

// Marks the stance first, if it isn't marked yet.
pub fn Sheet.set_crossed_out(edit self, stance: Stance, is_crossed_out: Bool) {
  claim @herd == old @herd
  claim @marks.has(Mark { stance, is_crossed_out })
    == @herd.bank.clues.any(clue => @herd.bank.allows(clue, stance))
  claim every mark: Mark {
    if mark.stance != stance { @marks.has(mark) == (old @marks).has(mark) }
  }

  claim if @has_mark(stance) and not (old self).has_mark(stance) {
    @marks == old @marks + [Mark { stance, is_crossed_out }]
  }

  @pencil(stance)
  for edit mark in @marks {
    if mark.stance == stance { mark.is_crossed_out = is_crossed_out }
  }
}

pub fn Sheet.erase(edit self, stance: Stance) {
  claim @herd == old @herd
  claim every mark: Mark {
    @marks.has(mark) == ((old @marks).has(mark) and mark.stance != stance)
  }

  @marks.retain(mark => mark.stance != stance)
}

pub fn Sheet.erase_all(edit self, giraffe: Size) {
  require giraffe < @herd.standing.size
  claim @herd == old @herd
  claim every mark: Mark {
    @marks.has(mark) == ((old @marks).has(mark) and not @is_for(giraffe, mark.stance))
  }

  muzzle = @herd.bank.clues[giraffe].muzzle
  @marks.retain(mark => mark.stance.muzzle != muzzle)
}
