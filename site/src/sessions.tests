// Generated sessions on Dawn 1. The claims in game.stet are tried after each of their events too.
import test_tabs { BrowserTab, css, open_tab }
import ./player { pick }

with test_tabs

// The first two are right. The others are wrong stances of D4's, and one of them crosses G4's.
table Pose | pegs: Str {
  e6       | "E6 D8 F8"
  g4       | "G4 D3 H1"
  crossing | "D4 C1 E1"
  astray   | "D4 C7 E7"
}

table Key  | keys: Str {
  pencil   | "p"
  mark_all | "m"
  lift     | "backspace"
  back_out | "escape"
  undo     | "ctrl+z"
  redo     | "ctrl+shift+z"
}

type Move = pose(Pose) | begin(Pose) | press(Key) | hint | follow_hint | clear | wander | reload
type Turn { is_second_tab: Bool, move: Move }
type Session = List<Turn> where it.size <= 12

fn play(tab: BrowserTab, move: Move) {
  match move {
    :pose(pose) => pick(tab, pose.pegs)
    :begin(pose) => pick(tab, pose.pegs.cut_last(' ').0)
    :press(key) => tab.press(key.keys)
    :hint => tab.press("h")
    :follow_hint => {
      tab.press("h")
      if tab.count(css(".status-card .primary")) == 1 { tab.click(css(".status-card .primary")) }
    }
    :clear => if tab.is_enabled("Clear") { tab.click("Clear") }
    :wander => for place in ["last", "first"] {
      tab.click(css("button[aria-label$='choose a puzzle']"))
      tab.click(css("dialog .numbers button:{place}-child"))
    }
    :reload => tab.reload()
  }
}

// The numbers on the giraffes that are standing, and on the waiting ones' marks.
fn work_in(tab: BrowserTab) -> (List<Text>, List<Text>) {
  (tab.texts(css(".board .giraffe")), tab.texts(css(".mark-count")))
}

test "whatever two tabs do in turn, both show the same work, and so does a new one" (
  session: Session,
) {
  set_time_limit(120s)
  (one, two) = (open_tab("/"), open_tab("/"))
  for turn in session {
    play(if turn.is_second_tab { two } else { one }, turn.move)
    expect work_in(one) == work_in(two)
  }

  expect work_in(open_tab(one.address())) == work_in(one)
}
