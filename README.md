# Giraffes at the Waterhole

A geometry puzzle in a web page. Seen from above, a drinking giraffe is a triangle, with its muzzle
in the water and its two front hooves equally far away. Each muzzle on the shore is numbered with
its triangle's area. Find every giraffe a stance, and the whole herd drinks.

There are 120 puzzles, which get harder from Dawn through Noon and Dusk to Night.

It's written in Stet, whose pages are experimental. It has only been tried in Chromium.

    stet run --watch    # serves it at http://127.0.0.1:8080
    stet test           # checks the code and runs its tests
    stet prove          # proves its claims
    stet release        # writes the site to site/dist

## Playing

- Press a muzzle and then two pegs, or drag from one to the next with a mouse. The arrow keys and
  Enter work too. A stance that breaks a rule is refused, with the reason.
- While a giraffe is selected, the page shows each shape that has its area.
- **Pencil** sketches a stance without standing in it, and **Mark every stance** sketches all that
  the bank allows that giraffe. Marks can be crossed out, and drop out by themselves while another
  giraffe blocks them.
- **Hint** gives one deduction at a time, or points out a mistake.
- The browser keeps your work, and the address names the puzzle, so it can be shared.

## The rules

1. A muzzle is equally far from its two hooves, and its triangle has the numbered area. Both are
   worked out in whole numbers: lengths are squared, and areas are counted in half squares.
2. Hooves stand on dry pegs, and are never shared.
3. Triangles never overlap.
4. A triangle covers no rock, and no other giraffe's muzzle.
5. Every rock removes a rival stance.
6. Every puzzle has exactly one solution, which can be found without guessing.

The brief left some things open, and these are the choices that were made. Triangles may touch
along an edge or at a point, and may reach across water. A rock or a muzzle is a point on its peg,
and is in the way even on an edge. From Dusk on, an area may end in a half, as many tilted stances
do. Pencil marks obey the bank, but may cross each other and the standing giraffes.

## What's proved

- **Standing giraffes keep rules 1 to 4,** whatever the player does and whatever was saved. For
  overlaps, that means that no spot of ground, on or between the pegs, is inside two triangles.
  The herd accepts any stance that passes the checks for those rules. (`herd.stet`, `geometry.stet`)
- **Every puzzle has exactly one solution,** has its muzzles in the water, and has no idle rock:
  each one stops a stance that the water, the muzzles and the other rocks would all allow. The
  setter itself isn't proved. Each bank that it proposes goes through a proved check, and is thrown
  away if it fails. (`puzzle.stet`, `logic.stet`)
- **A full herd is that solution.** (`herd.stet`)
- **Marking every stance misses none,** and no mark is one that the bank forbids. (`sheet.stet`)
- **A hint never calls for a wrong stance,** or speaks against a right one. (`hints.stet`)
- **Recording one puzzle's work** drops no other's, and forgets no solved puzzle. Getting that record
  into the browser's storage and back is only tested. (`progress.stet`)

## What's only tested

- That triangles which are refused as overlapping really do share some area. This is compared with
  polygon clipping, for every pair on a small bank.
- For each of the 120 puzzles: that the setter finishes, that a separate search finds one solution,
  that hints alone solve it, that the solver's deductions fall short if any one rock is taken away,
  and that each peg is drawn on its own side of the shore.
- That a rock or a muzzle counts as covered just when it's inside a triangle or on its edge.
- That the list of shapes is complete, and that saved work comes back as it was.
- All that the page shows and does: pressing, dragging, keys, touch, undo, its words, and two tabs
  at once. The colors and the animations have only been looked at, in still pictures.

## The code

It's all in site/src.

| | |
|-|-|
| The rules | `geometry`, `bank`, `herd`, `sheet` |
| Setting and solving | `levels`, `landscape`, `setter`, `logic`, `puzzle`, `hints`, `shapes` |
| State and input | `game`, `progress`, `targets`, `commands` |
| The board | `board`, `scenery`, `shoreline`, `giraffe`, `aim`, `point` |
| Round it | `app`, `panel`, `pencil`, `advice`, `field_guide`, `diagram`, `chooser`, `rules`, `finale`, `words` |

A puzzle is set afresh from its level and number, so a change to the setter changes the puzzles that
saved games and links refer to. published.txt pins all 120 of them, to catch that.

Of Stet's own parts, the page uses the look, icons, dialog, shortcuts, tooltips and extra/undo. It
leaves toasts, since a refusal should stay beside the board until the next move, and tabs, since the levels
open a puzzle rather than switch a panel. It leaves list_keys, which moves along one axis where the
pegs have two.
