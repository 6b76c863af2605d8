# Reviews

## 2027-01-09, at fe1aebf

Two small bugs were found. Neither is in the puzzles, the hints, the verdict or "Stand the ones".

### Bugs

1. **One damaged byte between two shared puzzles loses a puzzle that wasn't damaged.**
   - Input: solve `?b=e000000000ec0d000200000000`. Then open
     `?b=h000020b000e00000000000000000000000f000e000220000000000000000000d`, and mark every stance
     of C2. Leave the page, and change the first line break in "giraffes.shared" to `?`. Open the
     first link again.
   - Right: it's still listed and solved, since its code, tick and work are all intact. README.md
     says "Damage costs only the part that it's in", and that for this key it holds "even if the
     text is no longer JSON".
   - Seen: it opens at 0 of 3 drinking, has no tick and is gone from **Shared puzzles**. The warning
     does show, and the text is kept aside.
2. **A drag among the rulers changes pegs that it never went near.**
   - Input: in a blank draft, with Water, press the mouse on A5. Drag left onto the row numbers, up
     past 1, right along the letters to E, and down onto E1, staying on the picture. Let go.
   - Right: B4, C3 and D2 stay dry. README.md says that a drag "changes each peg on its way", and
     the pointer was never in their squares.
   - Seen: A5, B4, C3, D2 and E1 are water, in a line across the bank. Undo takes it back.

### For the owner to decide

Each of these was seen, and may be as you want it.

- **Undo keeps only 300 steps,** in play and in the draft. README.md says how long the steps last,
  but gives no limit. After **Start afresh** and 300 more changes, the earlier draft is gone.
- **A reload makes Start from this puzzle final.** It replaces your one draft without asking, and
  after a reload Undo is disabled. **Forget** is final at once. You've accepted both.
- **Some damage loses work with no warning,** as README.md's limits allow. With "giraffes.shared"
  cut at the end of its first line, a solved puzzle and its tick were gone. With one letter changed
  in the name `is_crossed_out`, a crossed-out mark came back open.
- **Of two ones that clash, the first stands, right or wrong.** With D4 C1 E1 and G4 D3 H1 sketched
  on Dawn 1, S stands D4's wrong stance and passes over G4's right one. This is README.md's open
  question.

### What was tried

All of it was in Chromium, on the site that `stet release` builds. The proved rules were compared
with a separate solver, which finds overlaps by clipping polygons, and the two never differed.

- All 120 puzzles: one solution, no guess, no idle rock, every giraffe's marks, and play to the end
  by hints and "Stand the ones". The slowest opened in about a second.
- 399 random drafts with sides of 5 to 14: which giraffes are refused, some 5,800 verdicts, and the
  placed rocks. The 374 that were ready were played from **Play it**. None needed a guess, so that
  verdict was tried on one known draft.
- 130 links with one letter altered, of which the 38 that opened were sound. Also empty, padded,
  capitalized and badly escaped addresses.
- Two tabs, Back to a cached page, closing tabs, forgetting a puzzle that's open in another tab, and
  storage that's full, blocked, emptied or cut short.
- Double clicks and double taps on **Forget**, which forget just one. Keys behind a dialog, a side
  that's refused, replacing the draft and undoing that, and touch at 390 by 700.

Not tried: a real phone, another browser, a crash, or two tabs that save at the same instant.

## 2027-01-09, at 8aecec4

This looked where the review above didn't, and found four more small bugs. None is in the rules, the
hints or "Stand the ones". The code hasn't changed since that review, so its two bugs remain.

### Bugs

1. **Opening a Night puzzle in one window can take back a move that's made in another.**
   - Input: open Night 1 and Dawn 1 in two windows, each by its address. In Dawn 1, pick E6 and D8.
     In the other, choose Night 9 from the list. Some 150 ms later, while that's opening, pick F8
     in Dawn 1.
   - Right: E6 stays standing. The other window made no move, and README.md allows a loss only "if
     two tabs save within a few milliseconds".
   - Seen: Dawn 1 shows 1 of 4 drinking, and then goes back to 0 of 4 with no warning. Undo is
     disabled, and a reload doesn't bring it back. That happened with gaps of 20 to 200 ms, and of
     a whole second with the processor slowed four times, which is slow enough to do by hand.
2. **Typing 13 for the side wipes the draft beyond 10.**
   - Input: in a draft of side 14, make K11, L12 and M2 water, and put a rock on K3. With the focus
     on **Side** and its list closed, type `13`.
   - Right: all four stay, as they do if 13 is chosen from the list. They're within 13 by 13, and
     README.md says that pegs go only at the right and bottom.
   - Seen: the side is 13, and all four are dry land. One Undo gives a side of 10, and it takes a
     second to bring them back.
3. **While text is selected across the bank, drags stop after one step.**
   - Input: in a blank draft, press Ctrl+A, or sweep the mouse from the title to the status. With
     Water, drag from A3 to E3, and then from A5 to E5.
   - Right: ten pegs are water. README.md says that a drag "changes each peg on its way".
   - Seen: only A3, B3, A5 and B5 are. Pressing the bank doesn't end the selection, so each later
     drag fails too. So it is in play: after Ctrl+A on Dawn 1, dragging from E6 to D8 and then from
     D8 to F8 stands no giraffe.
4. **After a crash, the bare address resumes the wrong puzzle.**
   - Input: in a new profile, stand E6 D8 F8 on Dawn 1, and wait 7 seconds. Open
     `?b=e000000000ec0d000200000000`, stand C3 B5 D5, and wait 10 seconds. Kill Chromium, start it
     again, and open the bare address.
   - Right: the shared puzzle opens, as it does if Chromium is closed properly. README.md says "The
     bare address resumes it, if it's the latest", and that work is kept through a crash.
   - Seen: Dawn 1 opens, three times out of three, and once that tab is closed it's the latest. The
     same happens with Noon 1 in place of the shared puzzle. No work is lost.

### For the owner to decide

- **A double click on Stand the ones is two presses,** though holding S down is one. With all of
  Dawn 1 marked, it stands three giraffes, says only "Stood D4.", and is two steps to undo.
- **A crash at the very moment of a move loses that move.** One that was 50 ms old was kept.
- **Damage to a shared puzzle's code can cost its work with no warning,** as README.md's limits
  allow. With its one rock's `2` changed to `0`, the real link opened blank, and the list kept a row
  that won't open. With one code changed into another's, both lost their work, but the warning showed.

### What was tried

All of it was in Chromium, on the site that `stet release` builds.

- Some 10,000 random actions in six puzzles, by click, drag and keyboard, and 4,200 in the draft.
  After each, the page was compared with a separate model of README.md, with Undo, Redo and reloads.
  They never differed, and no fair change to the draft was refused.
- Killing Chromium after a move, after **Forget** and on a first visit. Then opening three tabs at
  once, or leaving at once. Also a crash of just the tab.
- Every stance marked in all 120 puzzles and in 180 shared ones, which is 1.5 MB. A move took at
  most 130 ms, and opening the page 350 ms.
- Double clicks and taps on the card that solves a puzzle, which never pressed the **Start from this
  puzzle** that takes its place. Holding Enter, Caps Lock, a Russian layout, a pen and a swipe.
- Links with tracking parameters or a fragment, pools of two and three pegs, forced colors, a dark
  setting, large text and a width of 320.

Not tried: a real phone, another browser or a screen reader.
