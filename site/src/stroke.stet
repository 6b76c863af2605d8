// A drag of the mouse that paints the draft's ground. It lasts while the editor groups its changes,
// so anything that lets go there, such as Undo or another tab's change, ends it.
import ./editor
import ./geometry { Peg }
import ./point { step }
import ./scene
import ./sweep { Offset, Place, pegs_passed }

// Where the pointer was last seen. The place of the press is only read once the pointer moves,
// since that needs layout, and would send every test that paints a peg to Chromium.
type Trail = pressed(Peg, PointerEvent) | at(Place) | off_the_pegs

var trail = Trail.off_the_pegs

pub live can_begin = scene.is_setting and editor.tool is :paint(_)

pub fn begin(event: PointerEvent, peg: Peg) {
  editor.open_group()
  @trail = :pressed(peg, event)
  editor.paint(peg)
}

pub fn enter(peg: Peg) {
  if editor.is_grouping { editor.paint(peg) }
}

// A quick pointer skips pegs, so this paints those between too. The board is `span` across, and has
// `margin` round its outermost pegs.
pub fn move(event: PointerEvent, margin: Int, span: Int) {
  if not editor.is_grouping { return }
  corner = step / 2 - margin
  here = place_of(event, corner, corner, span)
  if last_place() is some(from) and here is some(to) {
    for peg in pegs_passed(from, to) { enter(peg) }
  }

  @trail = if here is some(place) { :at(place) } else { :off_the_pegs }
}

pub fn leave_the_board() { @trail = :off_the_pegs }

// The button may come up anywhere, even outside the window, and a trackpad's tap does so at once.
task end_strokes {
  loop {
    await Window.wait_for(["pointerup", "pointercancel", "blur"])
    editor.close_group()
  }
}

fn last_place() -> Place? {
  match @trail {
    :pressed(peg, event) => place_of(event, peg.x * step, peg.y * step, step)
    :at(place) => place
    :off_the_pegs => none
  }
}

// Where the pointer is, given the square that heard the event. It's none among the rulers.
fn place_of(event: PointerEvent, left: Int, top: Int, span: Int) -> Place? {
  x = left + try (event.x * F64(span) / event.width).round().to_int()
  y = top + try (event.y * F64(span) / event.height).round().to_int()
  if max(x, y) >= scene.bank.side * step { return none }
  Place { x: try Offset.of(x), y: try Offset.of(y) }
}
