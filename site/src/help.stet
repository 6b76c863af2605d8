// Explains the game: in short beside the board, and in full in the help.
import widgets/dialog
import widgets/shortcuts
import ./commands
import ./geometry { Peg, Stance }
import ./giraffe { Giraffe }
import ./point { at }

const example = Stance {
  muzzle: Peg { x: 0, y: 1 },
  right: Peg { x: 3, y: 0 },
  left: Peg { x: 3, y: 2 },
}

pub view Rules() {
  <section class="rules">
    <Example/>
    <p>"Seen from above, a drinking giraffe is a triangle. Give each muzzle two hooves."</p>
    <ul>
      <li>"Both hooves are " <b>"equally far"</b> " from the muzzle."</li>
      <li>"The number is the triangle's " <b>"area"</b> "."</li>
      <li>"Hooves go on " <b>"dry pegs"</b> ", and are never shared."</li>
      <li>"Triangles " <b>"can't overlap"</b> ", or cover a rock or another muzzle."</li>
    </ul>
  </section>
}

view Example() {
  <svg
    viewBox="-90 -40 630 280"
    role="img"
    aria-label="A giraffe that's 3 long and 2 wide has an area of 3."
  >
    <path class="pond" d="M-99-50H40Q85 20 62 100T70 250H-99Z"/>
    for y in 0..3 {
      for x in 1..4 { <circle class="dot" r="7" transform={at(Peg { x, y })}/> }
    }
    <Giraffe stance={example}/>
    <path class="tick" d="M146 38l8 24M146 162l8-24"/>
    <text x="450" y="58">"3 long,"</text>
    <text x="450" y="98">"2 wide:"</text>
    <text x="450" y="146" class="sum">"area 3"</text>
  </svg>
}

pub view Help(on.close) {
  <dialog.Dialog class="how-to-play" aria-label="How to play" on.close={on.close()}>
    <div class="words">
      <h2 tabindex="-1" autofocus>"How to play"</h2>
      <Rules/>
      <h3>"Finding the stances"</h3>
      <p>
        "Press a muzzle and then two pegs, or drag from one to the next. A triangle's area is half "
        "its length times its width, and it may be tilted. Triangles may touch, but a rock or a "
        "muzzle on an edge is in the way."
      </p>
      <p>
        "Each puzzle has one solution, and needs no guessing. Look for a giraffe that has only one "
        "stance, or for a stance that would leave a neighbor with none. Pencil marks keep track."
      </p>
      <p>
        "A waiting giraffe shows how many of its marks are open. " <b>"Stand the ones"</b>
        " stands each that shows 1 on that mark, as one step to undo. It goes by your marks, right or "
        "wrong. If two of those clash, only the first in reading order stands."
      </p>
      <h3>"Keys"</h3>
      <p>"On the bank, the arrow keys move, and Enter picks a peg."</p>
      <shortcuts.Sheet commands={commands.commands}/>
      <Setting/>
    </div>
    <footer><button class="primary" on.click={on.close()}>"Back to the water"</button></footer>
  </dialog.Dialog>
}

view Setting() {
  <h3>"Setting your own"</h3>
  <p>
    <b>"Set your own"</b> " opens your draft. Choose its side, or type it and press Enter. Make "
    "each peg water, land or a rock. With " <b>"Giraffe"</b> ", pick a peg in the water and two "
    "hooves. There can be 12 giraffes, each with an area of up to 12, and no two muzzles one step "
    "apart. Pick a giraffe to move or remove it. You can also start from any puzzle whose whole "
    "herd is drinking."
  </p>
  <p>
    "A draft is ready when your herd is its only solution, it needs no guess, and each rock removes "
    "a rival stance. The page says what's still wrong after each change, and "
    <b>"Place the rocks"</b> " finds rocks that put it right, if any can."
  </p>
  <p>
    "Then you can play it, or copy its link for a friend. The link doesn't hold the answer. "
    <b>"Shared puzzles"</b> " lists those that you've begun or solved."
  </p>
  <h3>"Keys for setting"</h3>
  <shortcuts.Sheet commands={commands.draft_commands}/>
}
