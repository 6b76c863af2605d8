# Reviews

## 2027-01-09, at fe1aebf

Two small bugs were found. Neither is in the puzzles, the hints, the verdict or "Stand the ones".

### Bugs

1. **One damaged byte between two shared puzzles loses a puzzle that wasn't damaged.**
   - Input: solve `?b=e000000000ec0d000200000000`. Then open
     `?b=h000020b000e00000000000000000000000f000e000220000000000000000000d`, and mark every stance
     of C2. Leave the page, and change the first line break in "giraffes.shared" to `?`. Open the
     first link again.
   - Right: it's still listed and solved, since its code, tick and work are all intact. README.md
     says "Damage costs only the part that it's in", and that for this key it holds "even if the
     text is no longer JSON".
   - Seen: it opens at 0 of 3 drinking, has no tick and is gone from **Shared puzzles**. The warning
     does show, and the text is kept aside.
2. **A drag among the rulers changes pegs that it never went near.**
   - Input: in a blank draft, with Water, press the mouse on A5. Drag left onto the row numbers, up
     past 1, right along the letters to E, and down onto E1, staying on the picture. Let go.
   - Right: B4, C3 and D2 stay dry. README.md says that a drag "changes each peg on its way", and
     the pointer was never in their squares.
   - Seen: A5, B4, C3, D2 and E1 are water, in a line across the bank. Undo takes it back.

### For the owner to decide

Each of these was seen, and may be as you want it.

- **Undo keeps only 300 steps,** in play and in the draft. README.md says how long the steps last,
  but gives no limit. After **Start afresh** and 300 more changes, the earlier draft is gone.
- **A reload makes Start from this puzzle final.** It replaces your one draft without asking, and
  after a reload Undo is disabled. **Forget** is final at once. You've accepted both.
- **Some damage loses work with no warning,** as README.md's limits allow. With "giraffes.shared"
  cut at the end of its first line, a solved puzzle and its tick were gone. With one letter changed
  in the name `is_crossed_out`, a crossed-out mark came back open.
- **Of two ones that clash, the first stands, right or wrong.** With D4 C1 E1 and G4 D3 H1 sketched
  on Dawn 1, S stands D4's wrong stance and passes over G4's right one. This is README.md's open
  question.

### What was tried

All of it was in Chromium, on the site that `stet release` builds. The proved rules were compared
with a separate solver, which finds overlaps by clipping polygons, and the two never differed.

- All 120 puzzles: one solution, no guess, no idle rock, every giraffe's marks, and play to the end
  by hints and "Stand the ones". The slowest opened in about a second.
- 399 random drafts with sides of 5 to 14: which giraffes are refused, some 5,800 verdicts, and the
  placed rocks. The 374 that were ready were played from **Play it**. None needed a guess, so that
  verdict was tried on one known draft.
- 130 links with one letter altered, of which the 38 that opened were sound. Also empty, padded,
  capitalized and badly escaped addresses.
- Two tabs, Back to a cached page, closing tabs, forgetting a puzzle that's open in another tab, and
  storage that's full, blocked, emptied or cut short.
- Double clicks and double taps on **Forget**, which forget just one. Keys behind a dialog, a side
  that's refused, replacing the draft and undoing that, and touch at 390 by 700.

Not tried: a real phone, another browser, a crash, or two tabs that save at the same instant.
