# Giraffes at the Waterhole

A geometry puzzle in a web page. Seen from above, a drinking giraffe is a triangle, with its muzzle
in the water and its two front hooves equally far away. Each muzzle on the shore is numbered with
its triangle's area. Find every giraffe a stance, and the whole herd drinks.

There are 120 puzzles, which get harder from Dawn through Noon and Dusk to Night. You can also set
your own, have it checked, and send it to a friend.

It's written in Stet, whose pages are experimental. It has only been tried in Chromium.

    stet run --watch    # serves it at http://127.0.0.1:8080
    stet test           # checks the code and runs its tests
    stet test --scripts # also runs the scripts in test/, which need node and Chromium
    stet prove          # proves its claims
    stet release        # writes the site to site/dist

## Playing

- Press a muzzle and then two pegs, or drag from one to the next with a mouse. The arrow keys and
  Enter work too. A press that comes up on the peg where it went down is a plain click. A stance that
  breaks a rule is refused, with the reason.
- A drag works whatever text is selected, in the draft too.
- While a giraffe is selected, the page shows each shape that has its area, with the steps from
  muzzle to hoof and from hoof to hoof.
- **Pencil** sketches a stance without standing in it, and **Mark every stance** sketches all that
  the bank allows that giraffe. Marks can be crossed out, and drop out by themselves while another
  giraffe blocks them. A mark's card can stand its giraffe, and the focus then goes to the muzzle.
- **Stand the ones**, or S, stands each waiting giraffe that has just one open mark, on that mark. It
  goes by your marks as they are when you press, and never by the answer, so a giraffe that it leaves
  with one waits for the next press. Holding S down is one press. It's one step to undo, changes no
  mark and leaves the pencil as it was. It's disabled while there's no such giraffe, and isn't in the
  draft. A double click is two presses.
- Marks may cross, so two ones can overlap or share a hoof. Then the first in reading order stands,
  right or wrong. The other shows 0, and its card says who blocks it.
- After that press, nothing is selected and no hint shows. Unless the puzzle is solved, the status
  names the giraffes that stood, in reading order, as in "Stood D4, A5 and I6." That stays until you
  next pick or change something, which includes turning the pencil on or off.
- **Hint** gives one deduction at a time, or points out a mistake. Its **Cross it out** also marks
  the rest of that giraffe's stances.
- **Clear** doesn't ask first. Undo brings the work back, until you leave the puzzle or reload.
- On a phone, upright or on its side, the bank and the status stay in view while the cards scroll.
  A window with no room for that, as at 400% zoom, scrolls as a whole.
- The browser keeps your work, even through a crash. Undo keeps the last 300 steps, until you leave
  the puzzle or another tab changes it.
- Opening or leaving a puzzle never takes back a move made in another window, however long it takes.
- The address names the puzzle, so it can be shared. A level resumes at the puzzle that you last left
  with some work on it, by a button, a link or closing the tab. It doesn't resume at one that
  was solved before, though that work is kept and the list still opens it.

## Setting your own

**Set your own** opens your one draft, which is at first 9 by 9 dry pegs. It's saved as other work is.

- **Side** is from 5 to 14. Pegs come and go at the right and bottom, and new ones are dry.
- A side that's typed waits for Enter, as the status says, and then does what choosing it would. A
  number that's no side changes nothing. Escape, or leaving **Side**, drops what was typed.
- **Water**, **Land** and **Rock** make a peg that. A mouse drag changes each peg on its way that it
  may, and passes over the rest. It changes no other, and none while it's among the rulers or off
  the picture. It's a drag even if it comes back to where it began. A finger only taps, so that it
  can scroll.
- With **Giraffe**, pick a peg in the water and two hooves. Its number is the area that it covers, up
  to 12. There are 12 giraffes at most, and no two muzzles are exactly one step apart, though they
  may be diagonal neighbors.
- Pick a standing giraffe and two pegs to move its hooves. **Move muzzle** lets you stand it anywhere
  else, and **Remove** takes it away.
- **Start afresh** blanks the draft. **Start from this puzzle**, on one whose whole herd is drinking,
  puts its bank and herd in the draft's place. Neither asks first, since Undo takes them back.
- A change is refused, with the reason, if it would pass those limits, or leave a giraffe off the
  bank, out of the water or breaking rules 1 to 4.
- Each change, or drag, is one step to undo. Undo keeps the last 300 steps, until you reload or
  another tab changes the draft.

After each change, the page says the first of these that's true.

1. "Stand a giraffe."
2. "There's another solution." The bank shows where one such differs from yours.
3. "There's one solution, but it needs a guess." The hints' deduction gets stuck, however far it
   looks.
4. "The rock on I1 removes no rival stance." That's the first rock, in reading order, that stops no
   stance which the water, the muzzles and the other rocks would all allow.
5. "Ready to play." This may be so with no rocks.

**Place the rocks** replaces all the rocks, so that the draft is ready and wouldn't be without any one
of them. It puts them on dry land, and never changes the water. If no rocks there could do it, it says
"No rocks can make this herd a puzzle." and changes nothing.

## Sharing

- A ready draft offers **Copy link** and **Play it**. The link holds the bank, without the answer, in
  at most 300 characters after the site's address. One bank has one link.
- If a link is unreadable or cut short, or no ready draft could have its bank, the page says "That
  link isn't a sound puzzle." and opens what the bare address would.
- A link opens as "Shared puzzle", and plays like any other. It counts toward no level, and changing
  the draft never changes it.
- A pool of one peg is drawn wide enough for water to show round a waiting giraffe's number, in the
  draft too. At the bank's edge, it runs off the picture instead.
- The bare address resumes it, if it's the latest. As with the 120, a puzzle that's opened by a link
  becomes the latest once there's work on it. The bare address never opens the draft.
- **Shared puzzles** lists those that you've begun or solved, latest first. Forgetting one drops its
  work and its tick, without asking. If it's open, it stays open and goes blank. One that's cleared
  before it's solved leaves the list too.

## A damaged save

Damage costs only the part that it's in, in the first release's save too.

- A puzzle whose work can't be read opens blank, and keeps its solved tick. A tick that can't be
  read is dropped. If the note of the latest puzzle can't be read, the bare address opens Dawn 1,
  or any that you've opened since your last move.
- The puzzles that you've opened and left since your last move are noted in "giraffes.visits". That
  holds no work, so if it can't be read it's dropped with no warning.
- If the text for the 120 puzzles isn't JSON at all, as when it's cut short, they all start afresh.
- A draft that can't be read, or that breaks a rule, opens blank. Damage to one shared puzzle's work
  costs only that work, and it stays in the list with any tick. These two have keys of their own,
  "giraffes.draft" and "giraffes.shared", so this holds even if the text is no longer JSON.
- One damaged character among the shared puzzles costs nothing of a puzzle that it isn't in, unless
  it turns one's code into another's. A damaged line break between two costs neither anything.
- The page says "Some of your saved work couldn't be read." until that's dismissed. It's said on each
  visit until then, or until a move has been saved.
- Before it's replaced, the damaged text is copied to "giraffes.unread" if there's room, or to
  "giraffes.unread.2" and so on if that's taken. The other two keys have copies that are named in
  the same way. The first release's save is never changed.

## Limits

- Damage that leaves a value which can be read, such as one peg for another, brings no warning. A
  stance or a mark in play that then breaks a rule is left out. Nor is there a warning if the shared
  puzzles' text is cut off just at the end of one's line.
- If damage turns one shared puzzle's code into another's, only the later of the two is kept.
- Typing in **Side** while its list is open needs a browser that lets the page draw that list, as
  Chromium does. Elsewhere, and on a phone, the keys move through the browser's own list, and closing
  that chooses the side that they've reached.
- A link has no checksum. One that's altered into another sound puzzle opens that puzzle.
- If two tabs save moves within a few milliseconds, one may be lost. So it is if you make a move in
  each while one of them is still opening its puzzle, before that's drawn. A move that there was no
  room for counts as made when it's saved, which may be as you open another puzzle.
- A crash can lose a move that's made at that instant.
- After a crash, the bare address may open an earlier puzzle than the latest. So may a level.

## The rules

1. A muzzle is equally far from its two hooves, and its triangle has the numbered area. Both are
   worked out in whole numbers: lengths are squared, and areas are counted in half squares.
2. Hooves stand on dry pegs, and are never shared.
3. Triangles never overlap.
4. A triangle covers no rock, and no other giraffe's muzzle.
5. Every rock removes a rival stance.
6. Every puzzle has exactly one solution, which can be found without guessing.

The brief left some things open, and these are the choices that were made. Triangles may touch
along an edge or at a point, and may reach across water. A rock or a muzzle is a point on its peg,
and is in the way even on an edge. From Dusk on, an area may end in a half, as many tilted stances
do. Pencil marks obey the bank, but may cross each other and the standing giraffes.

## What's proved

Three things are only tested, and the rules below rely on them.

- **The page.** The proofs cover the rules behind it, but not which of them a press uses, Undo, or
  what's then drawn and said.
- **The browser's storage.** The proofs cover the record of your work that the page holds. They
  don't cover writing it to the browser and getting it back.
- **That no overlap is found where there's none.** It's proved that no real overlap is missed. A
  false one would refuse a fair stance, and could make a mark, a hint, a verdict, the placed rocks
  or "one solution" wrong.

Below, two stances *clash* if they overlap or share a hoof.

### Playing

- **Standing giraffes keep rules 1 to 4,** whatever you do and whatever was saved. No spot of
  ground, on or between the pegs, is inside two triangles. No rock and no other muzzle is inside a
  triangle, on its edge or at its corner. (`herd.stet`, `bank.stet`, `geometry.stet`)
- **A stance is refused only** if it breaks a rule by itself, or clashes with a standing giraffe.
  The reason that's given is true. (`bank.stet`, `herd.stet`)
- **Every puzzle keeps rules 5 and 6,** and each muzzle has its own peg in the water. This is
  checked each time a puzzle is made, and one that fails is thrown away. The check is proved, and
  the setter isn't. (`puzzle.stet`, `logic.stet`)
  - Each rock stops a stance that the water, the muzzles and the other rocks would all allow.
  - There's exactly one solution, and it needs no guess. While a wrong stance is left, some stance
    can be ruled out for leaving a neighbor nowhere to stand.
- **When every giraffe is standing, that's the solution.** (`herd.stet`)
- **Each move leaves the rest of the work alone.** Standing or lifting a giraffe changes no other,
  and no mark. Sketching, crossing out and erasing move no giraffe, and change only the marks of
  that stance or that giraffe. (`sheet.stet`)
- **Marking every stance misses none.** No mark is one that the bank forbids, and none is there
  twice. A mark is open just when it isn't crossed out and its giraffe could move there. One that's
  blocked names a giraffe that's in its way. (`sheet.stet`)
- **"Stand the ones" stands a giraffe only on its one open mark,** as the marks were before the
  press. It changes no mark, and moves no standing giraffe. Each waiting giraffe with one open mark
  stands, unless that clashes with an earlier one that the press has stood. That "earlier" means in
  reading order is only tested. (`sheet.stet`)
- **There's a hint until the puzzle is solved, and it's true.** It never calls for a wrong stance,
  or speaks against a right one. If it says that a giraffe has one stance left, or that a neighbor
  would have none, that's so. Following it does what it says, and loses no other work.
  (`hints.stet`)
- **A hint is the easiest there is.** A mistake comes first, and then a giraffe with one stance
  left. After those comes a stance to cross out, for blocking the neighbor that has the fewest
  stances to think about. (`hints.stet`)

### Setting and sharing

- **The draft keeps rules 1 to 4 and its limits,** whatever is changed and whatever was saved.
  (`draft.stet`)
- **A change to the draft does just what you asked, or is refused.** That covers changing a peg or
  the side, and standing, moving or removing a giraffe. That a fair change is never refused is only
  tested, and so is **Start from this puzzle**. (`draft.stet`)
- **A quick drag fills in only pegs on its way.** Each has its square on the straight line between
  two places where the pointer was seen. Finding those places is only tested, and so is that the
  line has no gap. (`sweep.stet`)
- **The verdict is the first of the five that's true.** Another solution really is one, and differs
  from yours. Of the rocks that remove no rival, it names the first in reading order.
  (`verdict.stet`)
- **"Place the rocks" makes the draft ready,** changes nothing else, and places no rock that could
  be left out. It gives up only if no rocks could make the draft ready. (`rocks.stet`)
- **A link opens only a sound puzzle,** whatever its text. That's one which keeps rules 5 and 6, has
  at least one giraffe and is within a draft's limits. (`link.stet`, `puzzle.stet`)
- **A draft's link opens no bank but that draft's,** with the same side, water, rocks and numbers.
  Two drafts with the same bank have the same link. That a ready draft's link does open is only
  tested. (`link.stet`)

### Keeping your work

- **Work comes back from the record just as it went in,** in the 120 and in shared puzzles.
  Recording it changes no other puzzle's work, and drops no tick. (`progress.stet`, `shelf.stet`)
- **A level resumes** at the begun puzzle that was last played or left, or else at its first that's
  unsolved. (`progress.stet`)
- **Opening and leaving puzzles drops and alters no work and no tick** in the record. That the page
  then leaves the stored work alone, and so spares another window's move, is only tested.
  (`visits.stet`)
- **A shared puzzle goes first in the list** when work on it is recorded, if it's begun or solved.
  Forgetting one changes no other. (`shelf.stet`)
- **If the save of the 120 puzzles can't be read whole, it's marked as damaged,** which brings the
  warning. A move in one of them clears the mark, and leaving a puzzle doesn't. Damage that can
  still be read isn't marked, as Limits says. What's kept of a damaged save is only tested, and so
  is noticing damage to the draft or the shared puzzles. (`progress.stet`)
- **Work that doesn't fit a puzzle's bank never replaces that puzzle's own,** even if damage has
  given it the name of that one of the 120. (`progress.stet`)

## What's only tested

- That triangles which are refused as overlapping really do share some area. This is compared with
  polygon clipping, for every pair of stances in each of the 120 puzzles, every pair on a small bank
  and random pairs on the largest.
- For each of the 120 puzzles: that the setter finishes, that it gives the same water, rocks and
  muzzles as ever, that a separate search finds one solution, that following hints comes to an end,
  that the solver's deductions fall short if any one rock is taken away, and that each peg is drawn
  on its own side of the shore.
- That the list of shapes is complete, that its captions differ, and which puzzle is offered next.
- That a ready draft's link opens, for a copy of each of the 120 puzzles and for random drafts, and
  that the largest is within 300 characters. The verdict and the rocks are also compared with a slow
  model, on thousands of small drafts.
- That one Undo gives back exactly the work from before "Stand the ones", and what the status then
  says. The press is also compared with a slow model, on random work in each of the 120 puzzles.
- That a pool of one peg, away from the bank's edge, has water all round its muzzle, whatever other
  water is near.
- That the verdict comes within a second. test/judges_in_a_second.mjs times the hardest drafts that a
  search could find, where no change took 50 ms. No bound is proved.
- Getting the record into the browser's storage and back, and that leaving a puzzle is noted.
  test/outlasts_a_crash.mjs kills Chromium, and looks for the work afterward.
  test/spares_another_window.mjs makes a move in one window while another opens a Night puzzle.
- That a rescue keeps all the other parts, with damage tried at every place in a small save. Also the
  warning, that a sound save gets none, and the copy that's kept aside. A character is changed,
  added and dropped at every place among three shared puzzles, and the draft is damaged in several
  ways.
- Going on from the first release's save. That's left as it was, so a rollback to that release shows
  none of the later work. A release from before setting leaves the draft and the shared puzzles be,
  since it doesn't know their keys.
- That the page's sheet is for the open puzzle, and that the hint on show is never out of date.
  These are checked after each event in the page tests. (`game.stet`)
- All that the page shows and does: pressing, dragging, keys, typing a side, touch, undo, its words,
  and two tabs that take turns, even if one misses the other's saves.
- That every peg stays in view with each card, and with the verdict and each of the draft's tools, in
  eleven sizes of window, that the labels of the tools in play fit in those, and that the help's
  button covers no words. On a phone, the pegs and the status stay in view as the ones are stood.
  These are measured in Chromium, and haven't been tried on a real phone.
- That each giraffe lowers its neck as it takes a stance, or drinks at once if motion is reduced.
  test/lowers_its_neck.mjs measures that in Chromium. The colors and the other animations have only
  been looked at, in still pictures.

## The code

It's all in site/src.

| | |
|-|-|
| The rules | `geometry`, `bank`, `herd`, `sheet` |
| Setting and solving | `levels`, `landscape`, `setter`, `logic`, `puzzle`, `hints`, `shapes` |
| Drafts and links | `draft`, `verdict`, `rocks`, `link` |
| State and input | `game`, `editor`, `targets`, `sweep`, `commands` |
| Saving | `saves`, `progress`, `shelf`, `visits` |
| The board | `board`, `scenery`, `shoreline`, `giraffe`, `aim`, `point` |
| Round it | `app`, `panel`, `workbench`, `shared_list`, `pencil`, `advice`, `field_guide`, `diagram`, `chooser`, `help`, `finale`, `words` |

A puzzle is set afresh from its level and number, so a change to the setter changes the puzzles that
saved games and links refer to. published.txt pins all 120 of them, to catch that. A shared
puzzle's link holds its whole bank, in a format that link.tests pins.

Of Stet's own parts, the page uses the look, icons, dialog, shortcuts, tooltips and extra/undo, and
toasts for a damaged save, an unsound link and a link that's copied. A refusal isn't a toast, since
it should stay beside the board until the next move. It leaves tabs, since the levels open a puzzle
rather than switch a panel, and list_keys, which moves along one axis where the pegs have two. It
leaves extra/data_table too, since the shared puzzles are a list of pictures in one fixed order, with
no columns to sort or filter. It leaves combobox, since **Side** has only ten choices, and a phone
should offer those in its own list and not with a keyboard.
