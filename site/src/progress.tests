import ./levels { Number }
import ./samples { cove }
import ./sheet { Mark }
import ./sketches { stance }

fn dawn(number: Number) -> PuzzleId { PuzzleId { level: :dawn, number } }

fn night(number: Number) -> PuzzleId { PuzzleId { level: :night, number } }

type Choice = narrow | wide | neighbor
type Move = stand(Choice) | lift(Choice) | pencil(Choice) | cross_out(Choice) | erase(Choice)

table option(choice: Choice) -> (Size, Str) {
  :narrow   => (0, "C2 B4 D4")
  :wide     => (0, "C2 A3 E3")
  :neighbor => (1, "E2 D3 F3")
}

test "any sheet comes back from storage as it was" (moves: List<Move>) {
  var sheet = Sheet(cove), progress = Progress {}
  for move in moves {
    match move {
      :stand(it) => sheet.stand(option(it).0, stance(option(it).1))
      :lift(it) => sheet.lift(option(it).0)
      :pencil(it) => sheet.pencil(stance(option(it).1))
      :cross_out(it) => sheet.set_crossed_out(stance(option(it).1), true)
      :erase(it) => sheet.erase(stance(option(it).1))
    }

    progress.record(dawn(2), sheet)
  }

  stored = Progress.rescue(json.encode(progress))
  expect stored == progress
  expect stored.restore(dawn(2), cove) == sheet
  expect stored.restore(dawn(3), cove).is_blank()
}

test "saved moves that break the rules are left out" {
  standing = ["A1 B4 D4", "C2 B5 D5", "C2 A3 E3", "E2 D3 F3"].map(it => stance(it))
  marks: List<Mark> = [Mark { stance: stance("C2 B5 D5") }]
  sheet = Progress {
    sheets: [SavedSheet { id: dawn(1), work: Flat(Work { standing, marks }) }],
  }.restore(dawn(1), cove)

  expect sheet.herd.standing == [some(stance("C2 A3 E3")), none] and sheet.marks.is_empty()
}

test "the next puzzle skips those that are solved, and goes round the day" {
  progress = Progress { solved: [dawn(1), dawn(2), dawn(4), night(30)] }
  expect progress.next_after(dawn(3)) == dawn(5)
  expect progress.next_after(dawn(30)) == PuzzleId { level: :noon, number: 1 }
  expect progress.next_after(night(29)) == dawn(3)
  expect progress.solved_count(:dawn) == 3 and progress.solved_count(:noon) == 0
  expect progress.resume(:dawn) == dawn(3)
  all = Progress { solved: Level.all.flat_map(level => level.puzzles()) }
  expect all.next_after(dawn(1)) is none and all.resume(:night) == night(1)
}

test "a level resumes at its last unfinished puzzle, past any that's solved or of another level" {
  var sheet = Sheet(cove), progress = Progress { solved: [dawn(8)] }
  sheet.pencil_all(0)
  for id in [dawn(5), dawn(9), dawn(7), dawn(8), night(2)] { progress.record(id, sheet) }
  expect progress.resume(:dawn) == dawn(7) and progress.resume(:night) == night(2)
  progress.record(dawn(9), sheet)
  expect progress.resume(:dawn) == dawn(9)
  progress.move_on(dawn(5), night(2))
  expect progress.resume(:dawn) == dawn(5)

  // A puzzle with no work on it isn't begun, so leaving it changes nothing.
  progress.record(dawn(5), Sheet(cove))
  progress.move_on(dawn(5), night(2))
  expect progress.resume(:dawn) == dawn(9)
  expect [dawn(5), dawn(8), dawn(9), night(9)].map(id => progress.stage(id))
    == [:fresh, :solved, :begun, :fresh]
}

test "a rescue keeps the parts on each side of any value, and gives any text some progress" (
  sample: json.Sample,
  text: Text,
) {
  var sheet = Sheet(cove), whole = Progress { solved: [night(3)] }
  sheet.pencil_all(0)
  whole.record(dawn(2), sheet)
  stray = sample.tree().json()
  damaged = json.encode(whole)
    .replace(`"sheets":[`, "\"sheets\":[{stray},")
    .replace(`],"is_rescued"`, ",{stray}],\"is_rescued\"")
  expect Progress.rescue(damaged) == Progress { ..whole, owes_warning: true }
  expect Progress.rescue("\{{text}").sheets.is_empty()
}

test "values that are legal JSON but odd spoil only their own part" {
  odd = each(`1e999`, `"\ud800"`, `{"a":1,"a":2}`, `null`, "[".repeat(20_000) + "]".repeat(20_000))
  tick = json.encode(night(3))
  expect Progress.rescue(
    `{"latest":` + odd + `,"sheets":[` + odd + `],"solved":[` + odd + ",{tick}]}"
  ) == Progress { solved: [night(3)], owes_warning: true }
}

test "JSON that's no save at all starts play afresh" {
  expect Progress.rescue(each("", "null", "[]", "7", `"giraffes"`, `{}`))
    == Progress { owes_warning: true }
}

test "whatever progress is saved reads back as sound, even with a later version's field" (
  progress: Progress,
) {
  expect Progress.if_sound(json.encode(progress)) == progress
  expect Progress.if_sound(`{"later":[1],` + json.encode(progress)[1..]) == progress
}
