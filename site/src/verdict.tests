import random
import ./levels { Level, PuzzleId }
import ./model { plain_verdict, random_draft }
import ./samples { dozen, each_puzzle_id, trio }
import ./setter
import ./sketches { peg, pools, stance }
import ./words

fn said_of(draft: Draft) -> Text { words.verdict(judge(draft)) }

expect judge(Draft.blank()) == :no_giraffe
expect judge(pools(9, "A1 C1 A3")) == :ready
expect judge(pools(9, "A1 C1 A3, E5 D7 F7")) is :another_solution(_)
expect judge(pools(14, dozen)) is :another_solution(_)

test "a guess is reported before an idle rock" {
  expect judge(pools(5, trio, rocks: each("", "A1"))) == :needs_a_guess
  expect judge(pools(5, trio, rocks: "A1 B4")) == :idle_rock(peg("A1"))
  expect judge(pools(5, trio, rocks: "B4")) == :ready
}

test "without a rock, Dawn 1 has a solution that differs in one giraffe" {
  draft = Draft.copying(setter.set(PuzzleId { level: :dawn, number: 1 })).painted(peg("F7"), :land)
  :another_solution(other) = judge(draft) else panic("F7 was needed")
  expect other.filter(it => not draft.herd.has(it)) == [stance("G4 D3 F7")]
}

test "a copy of any of the 120 puzzles is ready" {
  puzzle = setter.set(each_puzzle_id())
  expect judge(Draft.copying(puzzle)) == :ready
}

test "the verdict agrees with a slow model, on small drafts that get each of the five" {
  set_time_limit(120s)
  var rng = random.new(14), kinds = Set<Text>()
  for i in 0..4000 {
    // A draft that needs a guess seldom comes by chance.
    draft = if i % 10 == 0 {
      model.disturbed(pools(5, trio), edit rng)
    } else {
      random_draft(5 + i % 4, i % 9, edit rng)
    }

    expect said_of(draft) == plain_verdict(draft.bank)
    kinds.add(said_of(draft).first_bytes(10))
  }

  expect kinds.size == 5
}
