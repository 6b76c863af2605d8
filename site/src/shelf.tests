import ./samples { trio }
import ./sketches { pools }

const drafts = [pools(5, trio, rocks: "B4"), pools(9, "A1 C1 A3"), pools(5, "A1 C1 A3")]
const codes = drafts[..].map(it => link.code_for(it))

// The first has a giraffe and some marks, the second is solved, and the third has only marks.
fn stocked() -> Shelf {
  var shelf = Shelf {}
  for i, draft in reverse drafts {
    var sheet = Sheet(draft.bank)
    if i < 2 { sheet.stand(0, draft.herd[0]) }
    if i != 1 { sheet.pencil_all(draft.herd.size - 1) }
    shelf.record(codes[i], sheet)
    expect Shelf.rescue(shelf.text()).restore(codes[i], draft.bank) == sheet
  }

  shelf
}

test "a shelf reads back as it was, latest first" {
  shelf = stocked()
  expect Shelf.rescue(shelf.text()) == shelf and Shelf.rescue("") == Shelf {}
  expect shelf.entries.map(it => it.code) == codes
  expect shelf.entries.map(it => it.is_solved) == [false, true, false]
}

test "a puzzle that's cleared stays only if it was solved" {
  var shelf = stocked()
  for i in 0..2 { shelf.record(codes[i], Sheet(drafts[i].bank)) }
  expect shelf.entries.map(it => (it.code, it.is_solved)) == [(codes[1], true), (codes[2], false)]
}

test "whatever byte of one puzzle's work is damaged or lost, all the rest is kept" {
  (shelf, stray, i) = (stocked(), each("", "?", "\"", " ", "]", "\n"), each(0..3))
  lines = shelf.text().lines()
  for at in (lines[i].find('{') else panic("it has work"))..lines[i].size {
    var damaged = lines.map(line => Text(line))
    damaged[i] = "{lines[i][..at]}{stray}{lines[i][at + 1..]}"
    rescued = Shelf.rescue(damaged.join("\n"))

    var expected = Shelf { ..shelf, is_rescued: true }
    expected.entries[i].work = no_work
    if not rescued.is_rescued {
      // A mark has a field that it can do without.
      expect rescued == shelf
    } else {
      expect rescued == expected
    }
  }
}

// Changes, adds or drops one character at each place in turn. Each puzzle that the place isn't
// inside has to come back whole and in its order, and whatever else is lost has to be noticed.
fn damage_everywhere(stray: Str, dropped: Size) {
  shelf = stocked()
  text = shelf.text()
  for at in 0..=text.size - dropped {
    damaged = "{text[..at]}{stray}{text[at + dropped..]}"
    var spared = List<Entry>(), start = 0
    for i, line in text.lines() {
      if at + dropped <= start or at >= start + line.size { spared.push(shelf.entries[i]) }
      start += line.size + 1
    }

    rescued = Shelf.rescue(damaged)
    expect rescued.entries.filter(it => spared.any(whole => whole.code == it.code)) == spared
    if spared == shelf.entries {
      expect rescued.entries == spared

      // Text that's cut off at the end of a line reads as sound.
      expect rescued.is_rescued == (damaged.lines() != text.lines())
    }
  }
}

test "one damaged character costs nothing of a puzzle that it isn't in" {
  set_time_limit(120s)
  strays = "?0e \n\r\t\"\\,[]\{}é🦒".chars.list().map(it => "{it}") + [""]
  damage_everywhere(strays[each(0..strays.size)], each(0, 1))
}

test "a bad tick costs no work, and a bad or repeated code costs only its line" {
  shelf = stocked()
  unticked = Shelf.rescue(shelf.text().replace(" true ", " maybe "))
  expect unticked.is_rescued and unticked.entries.all(it => not it.is_solved)
  expect unticked.entries.map(it => it.work) == shelf.entries.map(it => it.work)
  expect Shelf.rescue(shelf.text().replace(codes[2], each("e?", codes[0])))
    == Shelf { entries: shelf.entries[..2], is_rescued: true }
}

test "any line of text before the shared puzzles leaves them as they were" (text: Text) {
  // The line may happen to begin with a code, and is then a puzzle of its own.
  expect Shelf.rescue("{text}\n{stocked().text()}").entries
    == Shelf.rescue(text).entries + stocked().entries
}

test "a line that has only its code is kept, with no tick or work" {
  code = "f" + "a".repeat(36)
  expect Shelf.rescue(code)
    == Shelf { entries: [Entry { code, is_solved: false, work: no_work }], is_rescued: true }
}
