// The draft that's being set, and what the player is in the middle of doing to it.
import ./draft { Draft, DraftSide, Ground, Objection, largest_side, smallest_side }
import ./geometry { Peg, Stance }
import ./history { new_history }
import ./picks { Picks }
import ./puzzle { Puzzle }
import ./rocks
import ./saves
import ./verdict { judge }
import ./words

pub type Tool = paint(Ground) | giraffe

// Changes that are made while a group is open are one step to undo, which the first records.
type Group = closed | empty | recorded

pub var draft = saves.stored_draft()
var history = new_history<Draft>()
var group = Group.closed
pub var tool = Tool.paint(:water)
pub var picks = Picks {}

// What's been typed for the side. It waits for Enter, since 1 may be the start of 13.
pub var typed_side = ""

// What was wrong with the last thing that the player tried.
pub var complaint: Text? = none

pub live bank = @draft.bank
pub live verdict = judge(@draft)
pub live is_grouping = @group != :closed
pub live can_undo = @history.can_undo()
pub live can_redo = @history.can_redo()

// The stances of another solution that aren't the draft's own.
pub live rivals: List<Stance> = if @verdict is :another_solution(other) {
  other.filter(stance => not @draft.herd.has(stance))
} else {
  []
}

// The standing giraffe that's been picked, if any.
pub live selected =
  @draft.herd.first_where(it => it.muzzle == @picks.moving or it.muzzle == @picks.muzzle)

tested claim if @picks.muzzle is some(peg) { @bank.water.has(peg) and @tool == :giraffe }

task follow_other_tabs {
  run while saves.outside_draft_changes > 0
  restart on saves.outside_draft_changes

  follow_the_save()
}

fn follow_the_save() {
  stored = saves.stored_draft()
  if stored == @draft { return }
  @draft = stored
  @history.clear()
  let_go()
}

// A tab that was frozen may have missed another's changes, and mustn't save over them.
fn catch_up() {
  saves.read_again()
  follow_the_save()
}

// Every change to the draft goes through here, and is one step to undo unless it's grouped.
// Returns false if it's refused.
fn change(propose: fn(Draft) -> Draft fails Objection) -> ignorable Bool {
  catch_up()
  changed = propose(@draft) catch objection {
    @complaint = words.objection(objection)
    return false
  }

  if changed == @draft { return true }
  if @group != :recorded { @history.record(@draft) }
  if @group == :empty { @group = :recorded }
  @draft = changed
  saves.save_draft(@draft)
  true
}

pub fn open_group() {
  let_go()
  @group = :empty
}

pub fn close_group() { @group = :closed }

pub fn undo() {
  catch_up()
  let_go()
  if @history.undo(edit @draft) { saves.save_draft(@draft) }
}

pub fn redo() {
  catch_up()
  let_go()
  if @history.redo(edit @draft) { saves.save_draft(@draft) }
}

pub fn let_go() {
  close_group()
  @picks = Picks {}
  @typed_side = ""
  @complaint = none
}

pub fn take_up(chosen: Tool) {
  let_go()
  @tool = chosen
}

pub fn resize(side: DraftSide) {
  let_go()
  change(it => it.resized(side))
}

pub fn type_side(text: Str) {
  @typed_side = text
  if not text.is_empty() { @complaint = none }
}

pub fn enter_side() {
  if side_in(@typed_side) is some(side) { return resize(side) }
  @typed_side = ""
  @complaint = "The side has to be from {smallest_side} to {largest_side}."
}

pub fn side_in(text: Str) -> DraftSide? { DraftSide.of(try text.to_int()) }

pub fn start_afresh() {
  let_go()
  change(_ => Draft.blank())
}

pub fn start_from(solved: Puzzle) {
  let_go()
  change(_ => Draft.copying(solved))
}

pub fn place_rocks() {
  catch_up()
  let_go()
  if rocks.place(@draft) is some(placed) {
    change(_ => placed)
  } else {
    @complaint = "No rocks can make this herd a puzzle."
  }
}

pub fn pick(peg: Peg) {
  @complaint = none
  match @tool {
    :paint(_) => paint(peg)
    :giraffe => {
      outcome = @picks.in_draft(peg, @draft)
      @picks = outcome.picks
      @complaint = outcome.complaint
      if outcome.stance is some(stance) { stand(stance) }
    }
  }
}

pub fn paint(peg: Peg) {
  if @tool is :paint(ground) { change(it => it.painted(peg, ground)) }
}

fn stand(stance: Stance) {
  replaced = @picks.moving else stance.muzzle
  if change(it => it.replacing(replaced, stance)) { let_go() }
}

pub fn has_room_for(stance: Stance) -> Bool {
  _ = @draft.replacing(@picks.moving else stance.muzzle, stance) catch _ { return false }
  true
}

pub fn set_picks(picks: Picks) { @picks = picks }

pub fn back_out() {
  @complaint = none
  @picks = @picks.backed_out()
}

pub fn move_muzzle() {
  muzzle = (@selected else return).muzzle
  let_go()
  @picks.moving = muzzle
}

pub fn remove() {
  muzzle = (@selected else return).muzzle
  let_go()
  change(it => it.replacing(muzzle, none))
}
