import random
import ./model { can_be_deduced, plain_verdict, random_draft, without_rock }
import ./samples { dozen, trio }
import ./sketches { pools }

fn expect_just_enough(placed: Draft, draft: Draft) {
  expect placed.herd == draft.herd and placed.bank.water == draft.bank.water
  expect plain_verdict(placed.bank) == "Ready to play."
  for rock in placed.bank.rocks { expect not can_be_deduced(without_rock(placed.bank, rock)) }

  // The rocks are in the order that they'd have if they had been placed by hand.
  expect Draft.from(placed.plan()) == placed
}

test "rocks are found for a small herd and for the largest, and the old ones go" {
  draft = each(pools(9, "A1 C1 A3, E5 D7 F7", "I1"), pools(5, trio, "A1"), pools(14, dozen))
  expect_just_enough(place(draft) else panic("some rocks would do"), draft)
}

test "a herd that needs no rocks gets none" {
  expect place(pools(9, "A1 C1 A3", rocks: "I9")) == pools(9, "A1 C1 A3")
}

test "no rocks will do for no herd, or if a rival covers no peg that could have one" {
  expect place(Draft.blank()) is none
  expect place(pools(5, "A3 C1 C5, E3 D1 D5", rocks: "A1")) is none
}

test "the rocks are just enough, and are only given up on if no rocks would do" {
  set_time_limit(120s)
  var rng = random.new(7), failures = 0
  for i in 0..600 {
    draft = random_draft(5 + i % 4, 1 + i % 7, edit rng)
    if place(draft) is some(placed) {
      expect_just_enough(placed, draft)
    } else if not draft.herd.is_empty() {
      var strewn = draft
      for it in draft.bank.pegs().filter(it => not draft.bank.water.has(it)) {
        strewn = strewn.painted(it, :rock) catch _ { continue }
      }

      expect not can_be_deduced(strewn.bank)
      failures += 1
    }
  }

  expect 0 < failures < 300
}
