// Generated sessions on Dawn 1, and on a draft. The claims in game.stet and editor.stet are tried
// after each of their events too.
import test_tabs { BrowserTab, css, open_tab }
import ./player { open_list, pegs_with, pick, stand_in_pools, target, verdict }

with test_tabs

// The first two are right. The others are wrong stances of D4's, and one of them crosses G4's.
table Pose | pegs: Str {
  e6       | "E6 D8 F8"
  g4       | "G4 D3 H1"
  crossing | "D4 C1 E1"
  astray   | "D4 C7 E7"
}

table Key  | keys: Str {
  pencil   | "p"
  mark_all | "m"
  ones     | "s"
  lift     | "backspace"
  back_out | "escape"
  undo     | "ctrl+z"
  redo     | "ctrl+shift+z"
}

type Move = pose(Pose) | begin(Pose) | press(Key) | hint | follow_hint | clear | wander | reload
type Turn { is_second_tab: Bool, move: Move }
type Session = List<Turn> where it.size <= 12

fn play(tab: BrowserTab, move: Move) {
  match move {
    :pose(pose) => pick(tab, pose.pegs)
    :begin(pose) => pick(tab, pose.pegs.cut_last(' ').0)
    :press(key) => tab.press(key.keys)
    :hint => tab.press("h")
    :follow_hint => {
      tab.press("h")
      if tab.count(css(".status-card .primary")) == 1 { tab.click(css(".status-card .primary")) }
    }
    :clear => if tab.is_enabled("Clear") { tab.click("Clear") }
    :wander => for place in ["last", "first"] {
      open_list(tab)
      tab.click(css("dialog .numbers button:{place}-child"))
    }
    :reload => tab.reload()
  }
}

// The numbers on the giraffes that are standing, and on the waiting ones' marks.
fn work_in(tab: BrowserTab) -> (List<Text>, List<Text>) {
  (tab.texts(css(".board .giraffe")), tab.texts(css(".mark-count")))
}

test "whatever two tabs do in turn, both show the same work, and so does a new one" (
  session: Session,
) {
  set_time_limit(120s)
  (one, two) = (open_tab("/"), open_tab("/"))
  for turn in session {
    play(if turn.is_second_tab { two } else { one }, turn.move)
    expect work_in(one) == work_in(two)
  }

  expect work_in(open_tab(one.address())) == work_in(one)
}

// On a side of 5, the first three are a herd that needs a guess, and the last gets in its way.
table Animal | pegs: Str {
  c3         | "C3 B5 D5"
  a3         | "A3 B1 C2"
  e2         | "E2 C1 D4"
  c4         | "C4 A5 E5"
}

table DraftKey | keys: Str {
  water        | "w"
  land         | "l"
  rock         | "r"
  giraffe      | "g"
  move_muzzle  | "m"
  remove       | "backspace"
  back_out     | "escape"
  undo         | "ctrl+z"
  redo         | "ctrl+shift+z"
}

type Edit = stand(Animal) | poke(Animal) | press(DraftKey) | shrink | place_rocks | afresh | reload
type Edits = List<(Bool, Edit)> where it.size <= 10

fn make(tab: BrowserTab, it: Edit) {
  match it {
    :stand(animal) => stand_in_pools(tab, animal.pegs)
    :poke(animal) => pick(tab, animal.pegs.cut(' ').0)
    :press(key) => tab.press(key.keys)
    :shrink => {
      tab.type("Side", "5")

      // A key in a select would send the whole test to Chromium, which is slow.
      tab.focus(target("A1"))
    }
    :place_rocks => tab.click("Place the rocks")
    :afresh => if tab.is_enabled("Start afresh") { tab.click("Start afresh") }
    :reload => tab.reload()
  }
}

fn draft_in(tab: BrowserTab) -> List<Text> {
  [verdict(tab), tab.value("Side")][..]
    + ["water", "rock", "giraffe"].map(label => pegs_with(tab, label))
}

test "whatever two tabs do to the draft in turn, both show the same, and so does a new one" (
  edits: Edits,
) {
  set_time_limit(120s)
  (one, two) = (open_tab("/?draft"), open_tab("/?draft"))
  for (is_second_tab, it) in edits {
    make(if is_second_tab { two } else { one }, it)
    expect draft_in(one) == draft_in(two)
  }

  expect draft_in(open_tab("/?draft")) == draft_in(one)
}
