// What the page makes of a save that's damaged.
import format { Flat }
import json { Tree }
import test_tabs { BrowserTab, TabStorageArea, css, open_blank_tab, open_tab, wait }
import ./levels { PuzzleId }
import ./player { mark, pegs_with, pick, set_trio, solve_by_hints, tally, use, verdict }
import ./progress { Progress, SavedSheet }
import ./samples { dawn_1, first_save, five_link, lone_link, trio_link }
import ./sheet { Mark }
import ./sketches { stance }
import ./work { Work }

with test_tabs

const warning = "Some of your saved work couldn't be read."

// Solves Dawn 1, stands one giraffe in Noon 1 and then one in Dawn 2, and gives what's saved.
fn play_three(tab: BrowserTab) -> Text {
  pick(tab, dawn_1)
  tab.click("Noon")
  pick(tab, "H6 J5 J7")
  tab.click("Dawn")
  pick(tab, "A5 C3 C7")
  tab.stored(:unsent, "giraffes") else panic("each move is saved")
}

fn tally_of(tab: BrowserTab, level: Str, number: Int) -> Text {
  tab.visit("/?level={level}&puzzle={number}")
  tally(tab)
}

test "a bad value in one puzzle's work costs only that work" {
  tab = open_tab("/")
  damaged = play_three(tab).replace(`"muzzle":{"x":7,"y":5}`, `"muzzle":{"x":55,"y":5}`)
  tab.store(:unsent, "giraffes", damaged, is_heard: each(false, true))
  tab.visit("/")
  expect tally(tab) == "1 of 5 drinking" and tab.is_visible(warning)

  pick(tab, "E5 D3 F3")
  tab.reload()
  expect tally(tab) == "2 of 5 drinking" and not tab.is_visible(warning)
  expect tab.stored(:unsent, "giraffes.unread") == damaged
  expect tally_of(tab, "noon", 1) == "0 of 6 drinking"
  expect tally_of(tab, "dawn", 1) == "4 of 4 drinking"
  tab.click("No. 1, choose a puzzle")
  expect tab.is_visible("Dawn 1, solved")
}

test "a bad note of the latest puzzle and a bad tick cost no work, and no other tick" {
  tab = open_tab("/")
  damaged = play_three(tab)
    .replace(`"latest":{"level":"dawn","number":2}`, `"latest":{"level":"dawn","number":31}`)
    .replace(`"solved":[`, `"solved":[{"level":"teatime","number":1},`)
  tab.store(:unsent, "giraffes", damaged, is_heard: each(false, true))
  tab.visit("/")
  expect tally(tab) == "4 of 4 drinking" and tab.is_visible(warning)
  tab.click("No. 1, choose a puzzle")
  expect tab.has_text(css("dialog"), "You've solved 1 of 30.")
  expect tally_of(tab, "dawn", 2) == "1 of 5 drinking"
  expect tally_of(tab, "noon", 1) == "1 of 6 drinking"
}

test "text that can't be made out starts play afresh, even if the first release left a save" {
  tab = open_blank_tab()
  tab.store(:local, "giraffes", each(none, some(first_save)))
  tab.visit("/")
  tab.store(:unsent, "giraffes", `{oops`, is_heard: false)
  tab.visit("/")
  expect tally(tab) == "0 of 4 drinking" and tab.is_visible(warning)
  pick(tab, "E6 D8 F8")
  tab.reload()
  expect tally(tab) == "1 of 4 drinking" and not tab.is_visible(warning)
  expect tab.stored(:unsent, "giraffes.unread") == `{oops`
}

test "the first release's save is rescued if it's damaged, and is never changed" {
  damaged = first_save.replace(`"solved": [`, `"solved": [7, `)
  tab = open_blank_tab()
  tab.store(:local, "giraffes", damaged)
  tab.visit("/")
  expect tally(tab) == "1 of 4 drinking" and tab.is_visible(warning)
  pick(tab, "C6 B9 D9")
  tab.reload()
  expect tally(tab) == "2 of 4 drinking" and not tab.is_visible(warning)
  tab.click("No. 1, choose a puzzle")
  expect tab.is_visible("Dawn 3, solved")
  expect tab.stored(:local, "giraffes") == damaged and tab.stored_keys(:local) == ["giraffes"]
}

const noon_1 = PuzzleId { level: :noon, number: 1 }
const dawn_2 = PuzzleId { level: :dawn, number: 2 }

const sound = Progress {
  latest: dawn_2,
  sheets: [
    SavedSheet { id: noon_1, work: Flat(Work { standing: [stance("H6 J5 J7")], marks: [] }) },
    SavedSheet {
      id: dawn_2,
      work: Flat(Work { standing: [], marks: [Mark { stance: stance("A5 C3 C7") }] }),
    },
  ],
  solved: [noon_1, PuzzleId { level: :dusk, number: 4 }],
}

// The path to each value that's inside this one, at any depth.
fn paths_in(tree: Tree) -> List<List<Text>> {
  var parts = List<(Text, Tree)>(), paths = List<List<Text>>()
  match tree {
    :list(items) => for i, item in items { parts.push(("{i}", item)) }
    :object(fields) => for i, name in fields.names { parts.push((name, fields.values[i])) }
    else => {}
  }

  for (step, part) in parts {
    paths.push([step])
    for rest in paths_in(part) { paths.push([step][..] + rest) }
  }

  paths
}

// The items of a list in the save, without those that damage at this path is in.
fn spared<T: Copy>(items: List<T>, name: Str, path: [Text]) -> List<T> {
  var rest = List<T>()
  for i, item in items {
    if path[0] != name or (path.size > 1 and path[1] != "{i}") { rest.push(item) }
  }

  rest
}

test "wherever the damage is, the player is told, and the next move saves all the other parts" {
  set_time_limit(120s)
  whole = json.parse(json.encode(sound)).tree()
  paths = paths_in(whole)
  path = paths[each(0..paths.size)]
  var tree = copy whole
  expect tree.put_at(path.map(step => step[..]), json.from_text("HERE"))

  // The last is a peg with a name that's repeated, which a strict reader of JSON refuses.
  damaged = tree.json().replace(`"HERE"`, each("55", `"teatime"`, `{"x":1,"x":1}`))
  tab = open_tab("/")
  tab.store(:unsent, "giraffes", damaged, is_heard: false)
  pick(tab, "E6 D8 F8")

  saved = json.decode<Progress>(tab.stored(:unsent, "giraffes") else "")
  expect saved.sheets[..saved.sheets.size - 1] == spared(sound.sheets, "sheets", path)
  expect saved.solved == spared(sound.solved, "solved", path)
  expect tab.is_visible(warning) and tab.stored(:unsent, "giraffes.unread") == damaged
}

type Discovery = on_opening | heard | unheard
type NextSave = a_move | another_puzzle | leaving

test "however the page meets the damage, and whatever it saves next, the rest is kept" {
  set_time_limit(120s)
  damaged = json.encode(sound).replace(`"dusk"`, `"teatime"`)
  tab = open_tab("/")
  pick(tab, "E6 D8 F8")
  discovery = Discovery.all[each(0..Discovery.all.size)]
  tab.store(:unsent, "giraffes", damaged, is_heard: discovery != :unheard)
  if discovery == :on_opening { tab.visit("/?level=dawn&puzzle=1") }
  expect tab.is_visible(warning) == (discovery != :unheard)

  match NextSave.all[each(0..NextSave.all.size)] {
    :a_move => pick(tab, "C6 B9 D9")
    :another_puzzle => tab.click("Noon")
    :leaving => tab.visit("/?level=dawn&puzzle=3")
  }

  expect tab.count(css(".toast")) == 1 and tab.is_visible(warning)
  expect tally_of(tab, "dawn", 2) == "0 of 5 drinking" and tab.texts(css(".mark-count")) == ["1"]
  expect tally_of(tab, "noon", 1) == "1 of 6 drinking"
  tab.click("No. 1, choose a puzzle")
  expect tab.is_visible("Noon 1, solved")
}

// Opens the page in a browser that has this save.
fn open_with(area: TabStorageArea, save: Str) -> BrowserTab {
  tab = open_tab("/")
  tab.store(area, "giraffes", save, is_heard: false)
  tab.visit("/")
  tab
}

test "the warning outlasts time, a move and another puzzle, and goes for good when it's dismissed" {
  tab = open_with(each(TabStorageArea.unsent, TabStorageArea.local), `{oops`)
  wait(10m)
  tab.click("Noon")
  tab.reload()
  if each(false, true) { pick(tab, "H6 J5 J7") }
  expect tab.is_visible(warning)
  tab.click(each("OK", "Dismiss"))
  expect not tab.is_visible(warning)
  tab.reload()
  expect not tab.is_visible(warning)
}

test "a puzzle that's left before the damaged text is replaced is still noted" {
  tab = open_with(
    :unsent,
    json.encode(sound)
      .replace(`"dusk"`, `"teatime"`)
      .replace(`"latest":{"level":"dawn"`, `"latest":{"level":"night"`),
  )
  tab.visit("/?level=dawn&puzzle=2")
  tab.visit("/")
  expect tab.address() == "/?level=dawn&puzzle=2" and tab.is_visible(warning)
}

test "damaged text isn't replaced while there's no room to keep it aside" {
  damaged = json.encode(sound).replace(`"dusk"`, `"teatime"`)
  tab = open_with(:unsent, damaged)
  tab.set_storage_full(true)
  pick(tab, "A5 C3 C7")
  tab.click("OK")
  tab.click("Noon")
  expect not tab.is_visible(warning)
  expect tab.stored(:unsent, "giraffes") == damaged

  tab.set_storage_full(false)
  tab.click("Dawn")
  tab.reload()
  expect tally(tab) == "1 of 5 drinking" and tab.stored(:unsent, "giraffes.unread") == damaged
}

test "play goes on if what's saved is damaged, or nothing more can be saved" {
  tab = open_tab("/")
  tab.store(:unsent, "giraffes", "\{oops")
  tab.reload()
  tab.set_storage_full(true)
  pick(tab, "E6 D8 F8 C6 B9 D9")
  expect tally(tab) == "2 of 4 drinking"
}

test "damaged text is kept aside once, and never in place of an earlier one" {
  tab = open_with(:unsent, `{oops`)
  pick(tab, "E6 D8 F8")
  for text in [`{oops`, `[again`] {
    tab.store(:unsent, "giraffes", text)
    pick(tab, "C6 B9 D9 E6 D8 F8")
  }

  expect tab.stored(:unsent, "giraffes.unread") == `{oops`
  expect tab.stored(:unsent, "giraffes.unread.2") == `[again`
  expect tab.stored(:unsent, "giraffes.unread.3") is none
}

test "a sound save opens with no warning, even beside a damaged one of the first release's" {
  tab = open_with(each(TabStorageArea.unsent, TabStorageArea.local), first_save)
  expect tally(tab) == "1 of 4 drinking" and not tab.is_visible(warning)
  pick(tab, "C6 B9 D9")
  tab.store(:local, "giraffes", `{oops`)
  tab.reload()
  expect tally(tab) == "2 of 4 drinking" and not tab.is_visible(warning)
  expect tab.stored(:unsent, "giraffes.unread") is none
}

test "work that's damaged into naming another puzzle doesn't displace that puzzle's own" {
  tab = open_tab("/")
  damaged =
    play_three(tab).replace(`"id":{"level":"dawn","number":1}`, `"id":{"level":"dawn","number":2}`)
  tab.store(:unsent, "giraffes", damaged)
  expect tally_of(tab, "dawn", 2) == "1 of 5 drinking"
  pick(tab, "E5 D3 F3")
  expect tally_of(tab, "dawn", 2) == "2 of 5 drinking"
}

test "a whole part of the save that's null or misnamed is damage" {
  name = each("latest", "sheets", "solved")
  spoiled = each("\"{name}x\":", "\"{name}\":null,\"stray\":")
  damaged = json.encode(sound).replace("\"{name}\":", spoiled)
  tab = open_with(:unsent, damaged)
  expect tab.is_visible(warning)
  tab.click("OK")
  saved = json.decode<Progress>(tab.stored(:unsent, "giraffes") else "")
  expect saved.sheets == spared(sound.sheets, "sheets", [name])
  expect saved.solved == spared(sound.solved, "solved", [name])
  expect tab.stored(:unsent, "giraffes.unread") == damaged
}

// Solves Dawn 1, begins a shared puzzle, and leaves a draft that has just A1 as water.
fn set_and_play(tab: BrowserTab) {
  pick(tab, dawn_1)
  set_trio(tab)
  tab.click("Play it")
  pick(tab, "C3 B5 D5")
  tab.click("Set your own")
  tab.click("Start afresh")
  use(tab, "Water", "A1")
}

fn spoil(tab: BrowserTab, key: Str, sound_part: Str, spoiled: Str, is_heard: Bool) -> Text {
  text = tab.stored(:unsent, key) else panic("it was saved")
  expect text.contains(sound_part)
  damaged = text.replace(sound_part, spoiled)
  tab.store(:unsent, key, damaged, is_heard: is_heard)
  damaged
}

fn has_dawn_1_tick(tab: BrowserTab) -> Bool {
  tab.visit("/?level=dawn&puzzle=1")
  tab.click("No. 1, choose a puzzle")
  tally(tab) == "4 of 4 drinking" and tab.is_visible("Dawn 1, solved")
}

test "damage to the draft costs only the draft, and the shared puzzle can then be forgotten" {
  set_time_limit(120s)
  tab = open_tab("/")
  set_and_play(tab)
  (sound_part, spoiled) = each(
    (`"x":0`, `"x":55`),
    (`"x":0`, `"x":oops`),
    (`"x":0`, `"x":12`),
    (`"water"`, `"wader"`),
    (`"rocks":[]`, `"rocks":null`),
    (`"herd":[]`, `"herd":[` + json.encode(stance("A1 B1 A3")) + "]"),
  )
  damaged = spoil(tab, "giraffes.draft", sound_part, spoiled, each(false, true))
  tab.reload()
  expect tab.is_visible(warning) and pegs_with(tab, "water") == ""
  expect verdict(tab) == "Stand a giraffe."
  tab.visit("/")
  expect tally(tab) == "1 of 3 drinking" and tab.is_visible(warning)

  tab.click("Shared puzzles")
  tab.click("Forget puzzle 1")
  expect tab.count(css("dialog li")) == 0
    and tab.stored(:unsent, "giraffes.draft.unread") == damaged
  tab.visit(trio_link)
  expect tally(tab) == "0 of 3 drinking" and tab.is_visible(warning) and has_dawn_1_tick(tab)
}

test "damage to one shared puzzle's work costs only that work" {
  set_time_limit(120s)
  tab = open_tab("/")
  set_and_play(tab)
  tab.visit(lone_link)
  solve_by_hints(tab)
  spoiled = each(`"muzzle":{"x":55,"y":0}`, `"muzzle":{"x`)
  damaged = spoil(tab, "giraffes.shared", `"muzzle":{"x":0,"y":0}`, spoiled, each(false, true))
  tab.reload()
  expect tally(tab) == "0 of 1 drinking" and tab.is_visible(warning)
  tab.click("Shared puzzles")
  expect tab.is_visible("Open puzzle 1: 1 giraffe, 6 by 6, solved")
  tab.click("Open puzzle 2: 3 giraffes, 5 by 5, begun")
  expect tally(tab) == "1 of 3 drinking"
    and tab.stored(:unsent, "giraffes.shared.unread") == damaged
  tab.visit("/?draft")
  expect pegs_with(tab, "water") == "A1" and tab.is_visible(warning) and has_dawn_1_tick(tab)
}

test "a damaged line break between or after two shared puzzles costs neither anything" {
  set_time_limit(120s)
  tab = open_tab(trio_link)
  pick(tab, "C3 B5 D5 A3 B1 C2 E2 C1 D4")
  tab.visit(five_link)
  mark(tab, "C2")
  tab.visit("/?draft")

  lines = (tab.stored(:unsent, "giraffes.shared") else panic("they were saved")).lines()
  (between, after) = each(("?", "\n"), ("", "\n"), ("\n", "?"))
  damaged = "{lines[0]}{between}{lines[1]}{after}"
  tab.store(:unsent, "giraffes.shared", damaged, is_heard: false)
  tab.visit(trio_link)
  expect tally(tab) == "3 of 3 drinking" and tab.is_visible(warning)

  tab.click("Shared puzzles")
  expect tab.texts(css("dialog li small")) == ["begun", "solved"]
  tab.click(css("dialog li:first-child .open"))
  expect tab.address() == five_link and tab.texts(css(".mark-count")) == ["4"]
  expect tab.stored(:unsent, "giraffes.shared.unread") == damaged
}

test "the warning for any save lasts until it's dismissed, or a move is saved in any of them" {
  set_time_limit(120s)
  tab = open_tab("/")
  key = each("giraffes", "giraffes.draft", "giraffes.shared")
  for text in [`{oops`, `[again`] {
    tab.store(:unsent, key, text, is_heard: false)
    tab.click("Noon")
    tab.click("Dawn")
  }

  (address, pegs) =
    each(("/", "E6 D8 F8"), ("/?draft", "A1"), (Text(trio_link), "C3 B5 D5"), ("/", ""))
  tab.visit(address)
  expect tab.is_visible(warning)
  if pegs.is_empty() { tab.click("OK") } else { pick(tab, pegs) }
  tab.reload()
  expect not tab.is_visible(warning)
  expect tab.stored(:unsent, "{key}.unread") == `{oops`
  expect tab.stored(:unsent, "{key}.unread.2") == `[again`
}

test "a damaged draft or shelf isn't replaced while there's no room to keep it aside" {
  (tab, key) = (open_tab("/"), each("giraffes.draft", "giraffes.shared"))
  tab.store(:unsent, key, `{oops`)
  tab.set_storage_full(true)
  tab.click("OK")
  tab.click("Noon")
  expect not tab.is_visible(warning) and tab.stored(:unsent, key) == `{oops`

  tab.set_storage_full(false)
  tab.click("Set your own")
  pick(tab, "A1")
  tab.visit(trio_link)
  pick(tab, "C3 B5 D5")
  expect tab.stored(:unsent, "{key}.unread") == `{oops`
}

test "damage to the save of the 120 puzzles spares the draft and the shared puzzle" {
  tab = open_tab("/")
  set_and_play(tab)
  (sound_part, spoiled) = each((`"latest_shared":"`, `"latest_shared":7,"x":"`), (`"sheets"`, `{`))
  _ = spoil(tab, "giraffes", sound_part, spoiled, false)
  tab.visit("/")
  expect tab.is_visible(warning) and tab.address() == "/?level=dawn&puzzle=1"
  tab.click("Set your own")
  expect pegs_with(tab, "water") == "A1"
  tab.visit(trio_link)
  expect tally(tab) == "1 of 3 drinking"
}

test "a shared puzzle is still the latest after damage to another part" {
  tab = open_tab("/")
  set_and_play(tab)
  _ = spoil(tab, "giraffes", `"solved":[`, `"solved":[7,`, false)
  tab.visit("/")
  expect tab.is_visible(warning) and tab.address() == trio_link
}
