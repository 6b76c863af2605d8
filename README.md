# Giraffes at the Waterhole

This is a geometry puzzle in a web page. Seen from above, a drinking giraffe is a triangle, with its
muzzle in the water and its two front hooves on the bank. The page shows you each muzzle, numbered
with its triangle's area. You choose two pegs for its hooves, which gives it a *stance*. When every
giraffe has a stance, the whole herd drinks.

There are 120 puzzles, which get harder from Dawn through Noon and Dusk to Night. You can also set
your own, have it checked, and send it to a friend.

## The rules

You have to keep four rules.

1. A muzzle is equally far from its two hooves, and its triangle has the numbered area.
2. Hooves stand on dry pegs, and are never shared.
3. Triangles never overlap, though they may touch along an edge or at a point.
4. A triangle covers no rock and no other giraffe's muzzle, even with its edge. It may reach across
   water.

Every puzzle keeps two more.

5. Every rock removes a rival stance, which the water, the muzzles and the other rocks would all
   allow.
6. There is exactly one solution, and it can be found without guessing.

Two stances *clash* if they overlap or share a hoof.

## Running it and playing

You need Stet, and node 22.15 or later. Stet's pages are experimental, and this one has only been
tried in Chromium. Run this in the project's folder:

    stet run --watch

Then open <http://127.0.0.1:8080/?level=dawn&puzzle=1>, which is the first puzzle. Below, `~` is
water, `o` is a rock, and a number is a muzzle.

       A B C D E F G H I
    1  . . . . . . . . .
    2  . . . . . . . . .
    3  . . . . ~ ~ . . .
    4  . . . 3 ~ ~ 5 . .
    5  . . ~ ~ ~ ~ ~ . .
    6  . . 3 ~ 2 ~ ~ . .
    7  . . . . . o . . .
    8  . . . . . . . . .
    9  . . . . . o . . .

1. Press the 2 at E6, and then the pegs D8 and F8. That triangle is 2 long and 2 wide, so its area
   is 2. The giraffe lowers its neck, and the page says "1 of 4 drinking".
2. Press G4, D3 and H1. This stance is tilted, but each hoof is 3 steps one way and 1 the other from
   the muzzle, so they are equally far.
3. Press D4, C1 and E1. The page refuses, and says "That would overlap the giraffe at G4." Press
   Escape to let go of C1, and then press A3 and A5.
4. Press C6, B9 and D9. The page says "Dawn 1 is solved!"

If you get stuck, **Hint** gives you the next step. **Pencil** lets you sketch a stance as a *mark*,
without standing in it, and **Stand the ones** stands each giraffe that has just one mark left open.
The browser keeps your work as you go.

To make a puzzle, press **Set your own**, which opens your *draft*. Make some pegs water, stand a
few giraffes, and press **Place the rocks**. Once the page says "Ready to play.", you can copy its
link.

## What's proved

`stet prove` proves the following for every input. It covers the rules behind the page, and the
record of your work that the page holds. It doesn't cover the page itself or the browser's storage,
and it takes on trust that an overlap which is found is real. The next section is about those.

### In play

- **Standing giraffes keep rules 1 to 4,** whatever you do and whatever was saved. No spot of
  ground, on or between the pegs, is inside two triangles. No rock and no other muzzle is inside a
  triangle, on its edge or at its corner. (`herd.stet`, `bank.stet`, `geometry.stet`)
- **A stance is refused only** if it breaks a rule by itself, or clashes with a standing giraffe.
  The reason that's given is true. (`bank.stet`, `herd.stet`)
- **Every puzzle keeps rules 5 and 6,** and each muzzle has its own peg in the water. While a wrong
  stance is left, some stance can be ruled out for leaving a neighbor nowhere to stand. This is
  checked each time a puzzle is made, and one that fails is thrown away. The check is proved, and
  the setter isn't. (`puzzle.stet`, `logic.stet`)
- **When every giraffe is standing, that's the solution.** (`herd.stet`)
- **Each move leaves the rest of the work alone.** Standing or lifting a giraffe changes no other,
  and no mark. Sketching, crossing out and erasing move no giraffe, and change only the marks of
  that stance or that giraffe. (`sheet.stet`)
- **Marking every stance misses none.** No mark is one that the bank forbids, and none is there
  twice. A mark is open just when it isn't crossed out and its giraffe could move there. One that's
  blocked names a giraffe that's in its way. (`sheet.stet`)
- **"Stand the ones" stands a giraffe only on its one open mark,** as the marks were before the
  press. It changes no mark, and moves no standing giraffe. Each waiting giraffe with one open mark
  stands, unless that clashes with another that the press has already stood. (`sheet.stet`)
- **There's a hint until the puzzle is solved, and it's true.** It never calls for a wrong stance,
  or speaks against a right one. If it says that a giraffe has one stance left, or that a neighbor
  would have none, that's so. Following it does what it says, and loses no other work.
  (`hints.stet`)
- **A hint is the easiest there is.** A mistake comes first, and then a giraffe with one stance
  left. After those comes a stance to cross out, for blocking the neighbor that has the fewest
  stances to think about. (`hints.stet`)

### In setting and sharing

- **Your draft keeps rules 1 to 4 and its limits,** whatever is changed and whatever was saved.
  (`draft.stet`)
- **A change to the draft does just what you asked, or is refused.** That covers changing a peg or
  the side, and standing, moving or removing a giraffe. (`draft.stet`)
- **A quick drag fills in only pegs on its way.** Each has its square on the straight line between
  the two places that the page gives for the pointer. (`sweep.stet`)
- **The verdict on a draft is the first that's true,** of the five under
  [Setting your own](#setting-your-own). Another solution really is one, and differs from yours. Of
  the rocks that remove no rival, the verdict names the first in reading order. (`verdict.stet`)
- **"Place the rocks" makes the draft ready,** changes nothing else, and places no rock that could
  be left out. It gives up only if no rocks could make the draft ready. (`rocks.stet`)
- **A link opens only a sound puzzle,** whatever its text. That's one which keeps rules 5 and 6, has
  at least one giraffe and is within a draft's limits. (`link.stet`, `puzzle.stet`)
- **A draft's link opens no bank but that draft's,** with the same side, water, rocks and numbers.
  Two drafts with the same bank have the same link. (`link.stet`)

### In the record of your work

- **Work comes back from the record just as it went in,** in the 120 and in shared puzzles.
  Recording it changes no other puzzle's work, and drops no solved puzzle's tick. (`work.stet`,
  `progress.stet`, `shelf.stet`)
- **A level resumes** at the begun puzzle that was last played or left, or else at its first that's
  unsolved. (`progress.stet`)
- **Opening and leaving puzzles drops and alters no work and no tick** in the record.
  (`visits.stet`)
- **A shared puzzle goes first in the list** when work on it is recorded, if it's begun or solved.
  Forgetting one changes no other. (`shelf.stet`)
- **If the save of the 120 puzzles can't be read whole, the record says that a warning is owed.**
  Recording a move or a dismissal ends that, and leaving a puzzle doesn't. (`progress.stet`,
  `visits.stet`)
- **Work that doesn't fit a puzzle's bank never replaces that puzzle's own,** even if damage has
  given it the name of that one of the 120. (`progress.stet`)

## What's only tested

`stet test` runs the tests, and `stet test --scripts` adds the scripts in test/. Both need Chromium.

### The rules and the puzzles

- **Triangles that are refused as overlapping really share some area.** The proofs rely on this,
  since a false overlap would refuse a fair stance, and could make a mark, a hint, a verdict, the
  placed rocks or "one solution" wrong. It's compared with polygon clipping, for every pair of
  stances in each of the 120 puzzles, every pair on a small bank and random pairs on the largest.
- **The setter finishes each of the 120 puzzles,** with the same water, rocks and muzzles as ever.
  In each, a separate search finds one solution, following hints comes to an end, and the solver's
  deductions fall short if any one rock is taken away.
- **"Stand the ones" goes in reading order.** It's compared with a slow model, on random work in
  each of the 120 puzzles.
- **A fair change to the draft is never refused,** and **Start from this puzzle** makes a true copy.
  The verdict and the placed rocks are compared with a slow model, on thousands of small drafts.
- **A ready draft's link does open,** for a copy of each of the 120 puzzles and for random drafts.
  The largest is within 300 characters.
- **The verdict comes within a second.** test/judges_in_a_second.mjs times the hardest drafts that a
  search could find, where the slowest change takes about a tenth of a second. No bound is
  proved.
- **The list of shapes is complete,** and its captions differ.

### The page

- **All that the page shows and does is only tested,** including which rule a press uses. The tests
  cover pressing, dragging, keys, typing a side, touch, Undo, the page's words and which puzzle is
  offered next. They play the example above.
- **The work on show is the open puzzle's, and the hint on show is never out of date.** These are
  checked after each event in the page tests. (`game.stet`)
- **A quick drag finds where the pointer was,** and leaves no gap in its line.
- **Each peg is drawn on its own side of the shore,** in each of the 120 puzzles. A pool of one peg,
  away from the bank's edge, has water all round its muzzle, whatever other water is near.
- **Every peg stays in view** with each card, and with the verdict and each of the draft's tools, in
  eleven sizes of window. The labels of the tools in play fit in those, and the help's button covers
  no words. On a phone, the pegs and the status stay in view as the ones are stood. These are
  measured in Chromium, and haven't been tried on a real phone.
- **Each giraffe lowers its neck as it takes a stance,** or drinks at once if motion is reduced.
  test/lowers_its_neck.mjs measures that. The colors and the other animations have only been looked
  at, in still pictures.

### The browser's storage

- **The record gets into storage and back,** and leaving a puzzle is noted.
  test/outlasts_a_crash.mjs kills Chromium, and looks for the work afterward.
- **Two tabs keep each other's work** if they take turns, even if one misses the other's saves.
  Opening or leaving a puzzle leaves the stored work alone, and test/spares_another_window.mjs makes
  a move in one window while another opens a Night puzzle.
- **Damage is noticed, and costs only the part that it's in.** It's tried at every place in a small
  save, at every character of three shared puzzles, and in several ways in the draft. The tests also
  cover the warning, that a sound save gets none, and the copy that's kept aside.
- **Play goes on from the first release's save.**

## The finer rules

### Playing

- Lengths and areas are worked out in whole numbers, since lengths are squared and areas are counted
  in half squares. From Dusk on, an area may end in a half, as many tilted stances do. A rock or a
  muzzle is a point on its peg.
- You can press a muzzle and then two pegs, or drag from one to the next with a mouse. The arrow
  keys and Enter work too. A press that comes up on the peg where it went down is a plain click. A
  drag works whatever text is selected, in the draft too.
- While a giraffe is selected, the page shows each shape that has its area, with the steps from
  muzzle to hoof and from hoof to hoof.
- **Mark every stance** sketches all that the bank allows a giraffe. Marks may cross each other and
  the standing giraffes. They can be crossed out, and drop out by themselves while another giraffe
  blocks them. A mark's card can stand its giraffe, and the focus then goes to the muzzle.
- **Stand the ones**, or S, is disabled while no waiting giraffe has just one open mark, and isn't
  in the draft.
  - It goes by your marks as they are when you press, and never by the answer. So a giraffe that it
    leaves with one mark waits for the next press. Holding S down is one press, and a double click
    is two.
  - If two of those marks clash, the first in reading order stands, right or wrong. The other shows
    0, and its card says who blocks it.
  - It leaves the pencil as it was. Afterward, nothing is selected and no hint shows.
  - Unless the puzzle is solved, the status names the giraffes that stood, in reading order, as in
    "Stood D4, A5 and I6." That stays until you next pick or change something, which includes
    turning the pencil on or off.
- **Hint** gives one deduction at a time, or points out a mistake. Its **Cross it out** also marks
  the rest of that giraffe's stances.
- On a phone, upright or on its side, the bank and the status stay in view while the cards scroll.
  A window with no room for that, as at 400% zoom, scrolls as a whole.

### Undo

- Each change is one step to undo. So is a press of **Stand the ones**, or a whole drag that paints
  the draft.
- Undo keeps the last 300 steps of the puzzle, and of the draft. It loses them when you reload, or
  when another tab changes that work. A puzzle's steps also go when you leave it.
- **Clear**, **Start afresh** and **Start from this puzzle** don't ask first, since Undo takes them
  back.

### Setting your own

You have one draft, which is at first 9 by 9 dry pegs.

- **Side** is from 5 to 14. Pegs come and go at the right and bottom, and new ones are dry.
- A side that's typed waits for Enter, as the status says, and then does what choosing it would. A
  number that's no side changes nothing. Escape, or leaving **Side**, drops what was typed.
- **Water**, **Land** and **Rock** make a peg that. A mouse drag changes each peg on its way that it
  may, and passes over the rest. It changes no other, and none while it's among the rulers or off
  the picture. It's a drag even if it comes back to where it began. A finger only taps, so that it
  can scroll.
- With **Giraffe**, you pick a peg in the water and two hooves. Its number is the area that it
  covers, up to 12. There are 12 giraffes at most, and no two muzzles are exactly one step apart,
  though they may be diagonal neighbors.
- To move a giraffe's hooves, pick it and then two pegs. **Move muzzle** lets you stand it anywhere
  else, and **Remove** takes it away.
- A change is refused, with the reason, if it would pass those limits, or leave a giraffe off the
  bank, out of the water or breaking rules 1 to 4.
- **Start afresh** blanks the draft. **Start from this puzzle**, on one whose whole herd is
  drinking, puts its bank and herd in the draft's place.
- **Place the rocks** replaces all the rocks, and puts them only on dry land. If no rocks there
  could make the draft ready, it says "No rocks can make this herd a puzzle." and changes nothing.

After each change, the page gives its verdict, which is the first of these that's true.

1. "Stand a giraffe."
2. "There's another solution." The bank shows where one such differs from yours.
3. "There's one solution, but it needs a guess." The hints' deduction gets stuck, however far it
   looks.
4. "The rock on I1 removes no rival stance." It names the first rock, in reading order, that breaks
   rule 5.
5. "Ready to play." This may be so with no rocks.

### Sharing

- A ready draft offers **Copy link** and **Play it**. The link holds the bank, without the answer,
  in at most 300 characters after the site's address.
- A link opens as "Shared puzzle", and plays like any other. It counts toward no level, and changing
  the draft never changes it.
- If a link is unreadable or cut short, or no ready draft could have its bank, the page says "That
  link isn't a sound puzzle." and opens what the bare address would.
- A pool of one peg is drawn wide enough for water to show round a waiting giraffe's number, in the
  draft too. At the bank's edge, it runs off the picture instead.
- **Shared puzzles** lists those that you've begun or solved, latest first. Forgetting one drops its
  work and its tick, without asking. If it's open, it stays open and goes blank. One that's cleared
  before it's solved leaves the list too.

### Where play resumes

- The address names the puzzle, so it can be shared.
- The bare address, which names no puzzle, opens the latest one, whether that's shared or one of the
  120. It never opens the draft. A puzzle that's opened by a link becomes the latest once there's
  work on it.
- A level resumes at the puzzle that you last left with some work on it, by a button, a link or
  closing the tab. It doesn't resume at one that was solved before, though that work is kept and the
  list still opens it.

### What's stored

The browser keeps your work and your draft, even through a crash. Opening or leaving a puzzle never
takes back a move that's made in another window, however long it takes.

| Key | What it holds |
|-|-|
| "giraffes" | The work and ticks of the 120 puzzles, and which puzzle is the latest |
| "giraffes.draft" | The draft |
| "giraffes.shared" | The work and ticks of the shared puzzles |
| "giraffes.visits" | The puzzles that you've opened and left since your last move |

The first release's save is read until there's a newer one, and is never changed. So a rollback to
that release shows none of the later work. A release from before setting leaves the draft and the
shared puzzles be, since it doesn't know their keys.

### A damaged save

Damage costs only the part that it's in, in the first release's save too.

- A puzzle whose work can't be read opens blank, and keeps its tick. A tick that can't be read is
  dropped. If the note of the latest puzzle can't be read, the bare address opens Dawn 1, or any
  that you've opened since your last move. If the text of "giraffes" isn't JSON at all, as when it's
  cut short, all 120 start afresh.
- A draft that can't be read, or that breaks a rule, opens blank. Damage to one shared puzzle's work
  costs only that work, and the puzzle stays in the list with any tick. Both hold even if the text
  is no longer JSON.
- One damaged character among the shared puzzles costs nothing of a puzzle that it isn't in, and a
  damaged line break between two costs neither anything. The exception is damage that turns one's
  code into another's, and then only the later of the two is kept.
- The visits hold no work, so if they can't be read they're dropped with no warning.
- The page says "Some of your saved work couldn't be read." until that's dismissed. It's said on
  each visit until then, or until a move has been saved.
- Before it's replaced, the damaged text is copied to "giraffes.unread" if there's room, or to
  "giraffes.unread.2" and so on if that's taken. The copies of the draft and the shared puzzles are
  named after their keys in the same way.

## Limits

- Damage that leaves a value which can be read, such as one peg for another, brings no warning. A
  stance or a mark in play that then breaks a rule is left out. Nor is there a warning if the shared
  puzzles' text is cut off just at the end of one's line.
- A link has no checksum. One that's altered into another sound puzzle opens that puzzle.
- Typing in **Side** while its list is open needs a browser that lets the page draw that list, as
  Chromium does. Elsewhere, and on a phone, the keys move through the browser's own list, and
  closing that chooses the side that they've reached.
- If two tabs save moves within a few milliseconds, one may be lost. So it is if you make a move in
  each while one of them is still opening its puzzle, before that's drawn. A move that there was no
  room for counts as made when it's saved, which may be as you open another puzzle.
- A crash can lose a move that's made at that instant. After one, the bare address or a level may
  open an earlier puzzle than the latest.

## The code

The code is all in site/src, and `stet release` builds it into site/dist.

| Job | Modules |
|-|-|
| The rules | `geometry`, `bank`, `herd`, `sheet` |
| Setting and solving | `levels`, `landscape`, `setter`, `logic`, `puzzle`, `hints`, `shapes` |
| Drafts and links | `draft`, `verdict`, `rocks`, `link` |
| What's being played or set | `game`, `editor`, `history`, `scene` |
| Opening puzzles | `source`, `address`, `navigation` |
| The pointer and the keys | `targets`, `picks`, `stroke`, `sweep`, `commands` |
| Saving | `saves`, `damage`, `work`, `progress`, `shelf`, `visits` |
| Drawing the board | `board`, `scenery`, `shoreline`, `giraffe`, `aim`, `point` |
| The rest of the page | `app`, `panel`, `workbench`, `shared_list`, `pencil`, `advice`, `field_guide`, `diagram`, `chooser`, `help`, `finale`, `words` |

Each file of tests is named for a module or a subject, apart from four that hold what the others
share. player.tests works the page, sketches.tests reads pegs and banks, samples.tests has the
puzzles and saves that are played with, and model.tests is the slow model of a verdict.

A puzzle is set afresh from its level and number, so a change to the setter changes the puzzles that
saved games and links refer to. published.txt pins all 120 of them, to catch that. A shared
puzzle's link holds its whole bank, in a format that link.tests pins.

Of Stet's own parts, the page uses the look, icons, dialog, shortcuts, tooltips and extra/undo, and
toasts for a damaged save, an unsound link and a link that's copied. A refusal isn't a toast, since
it should stay beside the board until the next move. It leaves tabs, since the levels open a puzzle
rather than switch a panel, and list_keys, which moves along one axis where the pegs have two. It
leaves extra/data_table too, since the shared puzzles are a list of pictures in one fixed order,
with no columns to sort or filter. It leaves combobox, since **Side** has only ten choices, and a
phone should offer those in its own list and not with a keyboard.
