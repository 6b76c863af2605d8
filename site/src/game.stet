// The puzzle that's being played, and what the player is in the middle of doing.
import ./address
import ./geometry { Peg, Stance }
import ./hints { Hint }
import ./history { new_history }
import ./picks { Picks }
import ./saves
import ./sheet { Sheet }
import ./source { Source }
import ./words

pub var source = address.first_puzzle()
pub var puzzle = @source.puzzle()
pub var sheet = saved_sheet()
var history = new_history<Sheet>()
pub var is_penciling = false
pub var picks = Picks {}

// What was wrong with the last thing that the player tried.
pub var complaint: Text? = none

// A hint lasts only until the player's next move, so it's never out of date.
pub var hint: Hint? = none

// The stances that "Stand the ones" has just taken, until the player next picks or changes
// something.
pub var just_stood: List<Stance> = []

pub live bank = @puzzle.bank
pub live herd = @sheet.herd
pub live selected = if @picks.muzzle is some(peg) { @bank.giraffe_at(peg) } else { none }
pub live clue = @selected.map(giraffe => @bank.clues[giraffe])
pub live is_solved = @herd.is_complete()
pub live has_ones = @sheet.has_ones()
pub live can_undo = @history.can_undo()
pub live can_redo = @history.can_redo()

// The proofs are about one sheet or one hint. These say that the page holds the right ones.
tested claim @sheet.herd.bank == @puzzle.bank

tested claim if @hint is some(shown) {
  shown == hints.next_hint(@puzzle, @sheet) and @selected == shown.giraffe
}

tested claim every stance in @just_stood { @selected is none and @sheet.herd.standing.has(stance) }

tested claim if @picks.muzzle is some(peg) { @bank.giraffe_at(peg) is not none }

tested claim if @picks.first_hoof is some(peg) {
  @selected is not none and @bank.is_dry(peg) and not @bank.rocks.has(peg)
}

// Setting one of the 120 can take a second or more.
pub fn load(chosen: Source) {
  @source = chosen
  @puzzle = chosen.puzzle()
  load_sheet()
}

fn saved_sheet() -> Sheet {
  match @source {
    :numbered(it) => saves.progress.restore(it, @puzzle.bank)
    :shared(code) => saves.shelf.restore(code, @puzzle.bank)
  }
}

pub fn load_sheet() {
  select(none)
  @sheet = saved_sheet()
  @history.clear()
}

task follow_other_tabs {
  run while saves.outside_moves > 0
  restart on saves.outside_moves

  follow_the_save()
}

fn follow_the_save() {
  if saved_sheet() != @sheet { load_sheet() }
}

// A tab that was frozen may have missed another's moves, and mustn't save over them.
fn catch_up() {
  saves.read_again()
  follow_the_save()
}

// Every change to the sheet goes through here, and is one step to undo.
fn change(make_change: fn(edit Sheet)) {
  catch_up()
  @history.change(edit @sheet, make_change)
  saves.save_sheet(@source, @sheet)
}

pub fn undo() {
  catch_up()
  if not @history.undo(edit @sheet) { return }
  saves.save_sheet(@source, @sheet)
  select(@selected)
}

pub fn redo() {
  catch_up()
  if not @history.redo(edit @sheet) { return }
  saves.save_sheet(@source, @sheet)
  select(@selected)
}

pub fn start_over() {
  blank = Sheet(@bank)
  change(it => it = copy blank)
  select(none)
}

pub fn set_picks(picks: Picks) {
  @picks = picks
  @complaint = none
  @hint = none
  @just_stood = []
}

pub fn select(giraffe: Size?) {
  set_picks(Picks { muzzle: giraffe.map(i => @bank.clues[i].muzzle) })
}

pub fn back_out() {
  // After "Stand the ones" there's nothing to take back, so the status stays.
  if @just_stood.is_empty() { set_picks(@picks.backed_out()) }
}

pub fn pick(peg: Peg) {
  outcome = @picks.in_play(peg, @herd)
  set_picks(outcome.picks)
  @complaint = outcome.complaint
  if outcome.stance is some(stance) and @selected is some(giraffe) {
    if @is_penciling { sketch(giraffe, stance) } else { _ = stand(giraffe, stance) }
  }
}

// Returns false if the stance is refused.
pub fn stand(giraffe: Size, stance: Stance) -> Bool {
  catch_up()
  if @herd.refusal(giraffe, stance) is some(refusal) {
    @complaint = words.refusal(refusal, stance)
    @hint = none
    return false
  }

  change(it => it.stand(giraffe, stance))
  select(none)
  true
}

pub fn stand_the_ones() {
  catch_up()
  if not @has_ones { return }
  var stood = List<Stance>()
  change(it => stood = it.stand_the_ones())
  select(none)
  @just_stood = stood
}

pub fn lift() {
  giraffe = @selected else return
  change(it => it.lift(giraffe))
  select(giraffe)
}

pub fn toggle_pencil() {
  @is_penciling = not @is_penciling
  @complaint = none
  @just_stood = []
}

// Marks a stance, or erases it if it's marked already.
fn sketch(giraffe: Size, stance: Stance) {
  if @bank.fault_in(@bank.clues[giraffe], stance) is some(fault) {
    @complaint = words.fault(fault)
    return
  }

  change(it => if it.has_mark(stance) { it.erase(stance) } else { it.pencil(stance) })
  select(giraffe)
}

pub fn pencil_all() {
  giraffe = @selected else return
  change(it => it.pencil_all(giraffe))
  select(giraffe)
}

pub fn erase_marks() {
  giraffe = @selected else return
  change(it => it.erase_all(giraffe))
  select(giraffe)
}

pub fn set_crossed_out(stance: Stance, is_crossed_out: Bool) {
  change(it => it.set_crossed_out(stance, is_crossed_out))
  select(@selected)
}

pub fn ask_for_hint() {
  found = hints.next_hint(@puzzle, @sheet) else return
  select(found.giraffe)
  @hint = found
}

pub fn follow_hint() {
  found = @hint else return
  change(it => hints.follow(found, edit it))
  select(if found.reason is :last_stance { none } else { found.giraffe })
}
