// The puzzle that's being played, and what the player is in the middle of doing.
import extra/undo { History }
import ./address
import ./geometry { Peg, Stance }
import ./hints { Hint }
import ./saves
import ./sheet { Sheet }
import ./source { Source }
import ./words

pub var source = address.first_puzzle()
pub var puzzle = @source.puzzle()
pub var sheet = saved_sheet()
var history = History<Sheet>.new(max_steps: 300)
pub var is_penciling = false

// A stance is picked in three steps: the muzzle, one hoof, and then the other.
pub var selected: Size? = none
pub var first_hoof: Peg? = none

// What was wrong with the last thing that the player tried.
pub var complaint: Text? = none

// A hint lasts only until the player's next move, so it's never out of date.
pub var hint: Hint? = none

// The stances that "Stand the ones" has just taken, until the player next picks or changes
// something.
pub var just_stood: List<Stance> = []

pub live bank = @puzzle.bank
pub live herd = @sheet.herd
pub live clue = @selected.map(giraffe => @bank.clues[giraffe])
pub live is_solved = @herd.is_complete()
pub live has_ones = @sheet.has_ones()
pub live can_undo = @history.can_undo()
pub live can_redo = @history.can_redo()

// The proofs are about one sheet or one hint. These say that the page holds the right ones.
tested claim @sheet.herd.bank == @puzzle.bank

tested claim if @hint is some(shown) {
  shown == hints.next_hint(@puzzle, @sheet) and @selected == shown.giraffe
}

tested claim every stance in @just_stood { @selected is none and @sheet.herd.standing.has(stance) }

tested claim if @first_hoof is some(peg) {
  @selected is not none and @bank.is_dry(peg) and not @bank.rocks.has(peg)
}

// Setting one of the 120 can take a second or more.
pub fn load(chosen: Source) {
  @source = chosen
  @puzzle = chosen.puzzle()
  load_sheet()
}

fn saved_sheet() -> Sheet {
  match @source {
    :numbered(it) => saves.progress.restore(it, @puzzle.bank)
    :shared(code) => saves.shelf.restore(code, @puzzle.bank)
  }
}

pub fn load_sheet() {
  select(none)
  @sheet = saved_sheet()
  @history.clear()
}

task follow_other_tabs {
  run while saves.outside_moves > 0
  restart on saves.outside_moves

  follow_the_save()
}

fn follow_the_save() {
  if saved_sheet() != @sheet { load_sheet() }
}

// A tab that was frozen may have missed another's moves, and mustn't save over them.
fn catch_up() {
  saves.read_again()
  follow_the_save()
}

// Every change to the sheet goes through here, and is one step to undo.
fn change(make_change: fn(edit Sheet)) {
  catch_up()
  @history.change(edit @sheet, make_change)
  saves.save_sheet(@source, @sheet)
}

pub fn undo() {
  catch_up()
  if not @history.undo(edit @sheet) { return }
  saves.save_sheet(@source, @sheet)
  select(@selected)
}

pub fn redo() {
  catch_up()
  if not @history.redo(edit @sheet) { return }
  saves.save_sheet(@source, @sheet)
  select(@selected)
}

pub fn start_over() {
  blank = Sheet(@bank)
  change(it => it = copy blank)
  select(none)
}

pub fn select(giraffe: Size?) {
  @selected = giraffe
  @first_hoof = none
  @complaint = none
  @hint = none
  @just_stood = []
}

// Takes back the latest step of a stance that's being picked.
pub fn back_out() {
  // After "Stand the ones" there's nothing to take back, so the status stays.
  if not @just_stood.is_empty() { return }
  select(if @first_hoof is none { none } else { @selected })
}

pub fn pick(peg: Peg) {
  @complaint = none
  @hint = none
  if @bank.giraffe_at(peg) is some(giraffe) {
    select(if @selected == giraffe and @first_hoof is none { none } else { giraffe })
  } else if @selected is some(giraffe) {
    pick_hoof(giraffe, peg)
  } else {
    select(@herd.standing.find_where(entry => entry is some(stance) and stance.covers(peg)))
    if @selected is none and not @is_solved { @complaint = "Pick a numbered muzzle first." }
  }
}

// How far the picking of a stance has got.
pub type Picks { selected: Size?, first_hoof: Peg? }

pub fn picks() -> Picks { Picks { selected: @selected, first_hoof: @first_hoof } }

pub fn put_back(earlier: Picks) {
  select(earlier.selected)
  @first_hoof = earlier.first_hoof
}

// Begins a drag, from a muzzle or from a first hoof. Returns false if the peg can be neither.
pub fn hold(peg: Peg) -> Bool {
  if @bank.giraffe_at(peg) is some(giraffe) {
    select(giraffe)
    return true
  }

  @first_hoof = none
  pick(peg)
  @first_hoof is not none
}

fn pick_hoof(giraffe: Size, peg: Peg) {
  if not @bank.is_dry(peg) {
    @complaint = words.fault(:wet_hoof(peg))
  } else if @bank.rocks.has(peg) {
    @complaint = words.fault(:covers_rock(peg))
  } else if @first_hoof == peg {
    @first_hoof = none
  } else if @first_hoof is some(first) {
    stance = Stance.joining(@bank.clues[giraffe].muzzle, first, peg) else {
      @complaint = words.in_line
      return
    }

    if @is_penciling { sketch(giraffe, stance) } else { _ = stand(giraffe, stance) }
  } else {
    @first_hoof = peg
  }
}

// Returns false if the stance is refused.
pub fn stand(giraffe: Size, stance: Stance) -> Bool {
  catch_up()
  if @herd.refusal(giraffe, stance) is some(refusal) {
    @complaint = words.refusal(refusal, stance)
    @hint = none
    return false
  }

  change(it => it.stand(giraffe, stance))
  select(none)
  true
}

pub fn stand_the_ones() {
  catch_up()
  if not @has_ones { return }
  var stood = List<Stance>()
  change(it => stood = it.stand_the_ones())
  select(none)
  @just_stood = stood
}

pub fn lift() {
  giraffe = @selected else return
  change(it => it.lift(giraffe))
  select(giraffe)
}

pub fn toggle_pencil() {
  @is_penciling = not @is_penciling
  @complaint = none
  @just_stood = []
}

// Marks a stance, or erases it if it's marked already.
fn sketch(giraffe: Size, stance: Stance) {
  if @bank.fault_in(@bank.clues[giraffe], stance) is some(fault) {
    @complaint = words.fault(fault)
    return
  }

  change(it => if it.has_mark(stance) { it.erase(stance) } else { it.pencil(stance) })
  select(giraffe)
}

pub fn pencil_all() {
  giraffe = @selected else return
  change(it => it.pencil_all(giraffe))
  select(giraffe)
}

pub fn erase_marks() {
  giraffe = @selected else return
  change(it => it.erase_all(giraffe))
  select(giraffe)
}

pub fn set_crossed_out(stance: Stance, is_crossed_out: Bool) {
  change(it => it.set_crossed_out(stance, is_crossed_out))
  select(@selected)
}

pub fn ask_for_hint() {
  found = hints.next_hint(@puzzle, @sheet) else return
  select(found.giraffe)
  @hint = found
}

pub fn follow_hint() {
  found = @hint else return
  change(it => hints.follow(found, edit it))
  select(if found.reason is :last_stance { none } else { found.giraffe })
}
