// Turns presses, drags and keys on the board into picks of pegs, for the puzzle or the draft.
import ./geometry { Peg }
import ./picks { Picks }
import ./point { step }
import ./scene
import ./stroke
import ./words

// The peg where the mouse button went down, and whether the pointer has left it since.
data Drag { from: Peg, has_moved: Bool = false }

var drag: Drag? = none

// What was picked before the latest press became a drag, if it did.
var before_drag: Picks? = none

// The keys can open something else while the button is down, and those picks don't belong there.
task forget_picks {
  restart on scene.source

  @before_drag = none
}

// Each peg has an unseen square round it, so that a press anywhere picks the nearest one. Tab
// stops at just one of them, and the arrow keys move between them.
pub view Targets() {
  var cursor = Peg { x: 0, y: 0 }

  // A draft can shrink from under the cursor.
  live stop = Peg { x: min(@cursor.x, scene.bank.side - 1), y: min(@cursor.y, scene.bank.side - 1) }

  for peg in scene.bank.pegs() key peg.name() {
    <rect
      class="target"
      id={id_of(peg)}
      x={peg.x * step - step / 2}
      y={peg.y * step - step / 2}
      width={step}
      height={step}
      rx="14"
      role="button"
      tabindex={if peg == @stop { 0 } else { -1 }}
      aria-label={description(peg)}
      on.pointerdown={press(event, peg)}
      on.pointerenter={enter(peg)}
      on.pointerup={release(peg)}
      on.click={click(event, peg)}
      on.focus={
        @cursor = peg
        scene.point_at(peg)
      }
      on.keydown={press_key(event, peg)}
    />
  }
}

// A drag between two pegs picks them both, unless it's painting the draft's ground. A finger only
// taps, so that it can still scroll the page.
fn press(event: PointerEvent, peg: Peg) {
  @drag = none
  @before_drag = none
  if event.button != 0 or event.touch { return }
  if stroke.can_begin { stroke.begin(event, peg) } else { @drag = Drag { from: peg } }
}

fn enter(peg: Peg) {
  if @drag is some(Drag { from, has_moved: false }) and from != peg {
    @before_drag = scene.picks
    @drag = if hold(from) { Drag { from, has_moved: true } } else { none }
  }

  stroke.enter(peg)
  scene.point_at(peg)
}

// Begins a drag, from a muzzle or from a first hoof. Returns false if the peg can be neither.
fn hold(peg: Peg) -> Bool {
  scene.set_picks(Picks { ..scene.picks, first_hoof: none })
  if scene.picks.muzzle != peg { scene.pick(peg) }
  scene.picks.muzzle == peg or scene.picks.first_hoof == peg
}

fn release(peg: Peg) {
  if @drag is some(Drag { from, has_moved: true }) and from != peg { scene.pick(peg) }
}

// A press that comes up where it went down was no drag, wherever it went between. A click that has
// no count is a screen reader's, and didn't come from that press.
fn click(event: PointerEvent, peg: Peg) {
  if @before_drag.take() is some(picks) and event.click_count > 0 { scene.set_picks(picks) }
  scene.pick(peg)
}

// The whole board listens for a drag's end, since that may come between the squares or beside them.
pub fn end_drag() { @drag = none }

// A finger leaves as soon as it's lifted, so what it last tried stays on show.
pub fn leave(event: PointerEvent) {
  end_drag()
  stroke.leave_the_board()
  if not event.touch { scene.point_at(none) }
}

fn id_of(peg: Peg) -> HtmlName { "peg-{peg.x}-{peg.y}" }

fn press_key(event: KeyEvent, peg: Peg) {
  if event.alt or event.ctrl or event.meta { return }
  match event.key {
    "ArrowLeft" => step_to(peg.x - 1, peg.y)
    "ArrowRight" => step_to(peg.x + 1, peg.y)
    "ArrowUp" => step_to(peg.x, peg.y - 1)
    "ArrowDown" => step_to(peg.x, peg.y + 1)
    "Enter" | " " => if not event.repeat { scene.pick(peg) }
    else => return
  }

  event.prevent_default()
}

fn step_to(x: Int, y: Int) {
  if 0 <= min(x, y) and max(x, y) < scene.bank.side { focus(Peg { x, y }) }
}

pub fn focus(peg: Peg) { Window.focus(id_of(peg)) }

fn description(peg: Peg) -> Text {
  if scene.bank.giraffe_at(peg) is some(i) {
    state = scene.stance_of(i).map(it => "standing on {words.hooves(it)}") else "waiting"
    return "{peg.name()}, giraffe of area {words.area(scene.bank.clues[i].half_squares)}, {state}"
  }

  if scene.bank.rocks.has(peg) { return "{peg.name()}, rock" }
  if scene.bank.is_dry(peg) { peg.name() } else { "{peg.name()}, water" }
}
