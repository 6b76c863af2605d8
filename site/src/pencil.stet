// The pencil marks, on the board and as a list of cards.
import icons { Icon }
import ./diagram { Diagram }
import ./game
import ./geometry { Stance }
import ./point { corners }
import ./sheet { Mark, Prospect }
import ./targets
import ./words

// The card that the pointer or the focus is on.
var inspected: Stance? = none

// Each giraffe has its own colored pencil. Steps of 137 degrees keep neighbors' hues well apart.
fn hue(giraffe: Int) -> Int { (giraffe * 137 + 250) % 360 }

// The marks that are still open, for each giraffe that's waiting or selected.
pub view PencilLines() {
  <g aria-hidden="true">
    for i, entry in game.herd.standing key i {
      is_selected = game.selected == i
      if entry is not none and not is_selected { continue }
      <g
        class="lines"
        class.selected={is_selected}
        class.aside={game.selected is not none and not is_selected}
        style.--hue={hue(i)}
      >
        for stance in game.sheet.open_marks(i) key words.stance_name(stance) {
          <polygon points={corners(stance)}/>
        }
      </g>
    }
    if @inspected is some(stance)
        and game.clue?.muzzle == stance.muzzle
        and game.sheet.has_mark(stance) {
      <polygon class="inspected" points={corners(stance)}/>
    }
  </g>
}

// How many of a giraffe's marks are still open, if it has any at all.
pub view MarkCount(giraffe: Size) {
  if game.sheet.marks_of(giraffe).is_empty() or game.herd.standing[giraffe] is not none { return }
  <g class="mark-count" transform="translate(33 31)" style.--hue={hue(giraffe)}>
    <circle r="18"/>
    <text>{game.sheet.open_marks(giraffe).size}</text>
  </g>
}

pub view MarkList(giraffe: Size) {
  live marks = game.sheet.marks_of(giraffe)

  // A card that's removed from under the pointer never hears it leave.
  task forget_card {
    restart on giraffe, @marks.size

    @inspected = none
  }

  <section class="marks" tabindex="-1">
    <header>
      <h3>"Pencil marks"</h3>
      <button class="small" on.click={game.pencil_all()}>"Mark every stance"</button>
      if not @marks.is_empty() {
        <button
          class="small ghost icon"
          aria-label="Erase these marks"
          data-tip="Erase these marks"
          on.click={game.erase_marks()}
        >
          <Icon name={icons.eraser}/>
        </button>
      }
    </header>
    if @marks.is_empty() {
      <p class="muted">"None yet. Turn on the pencil to sketch a stance without standing in it."</p>
    } else {
      <ul>
        for mark in @marks key words.stance_name(mark.stance) {
          <Card giraffe={giraffe} mark={mark}/>
        }
      </ul>
    }
  </section>
}

view Card(giraffe: Size, mark: Mark) {
  live prospect = game.sheet.prospect(giraffe, mark)
  live hooves = words.hooves(mark.stance)

  <li
    class.out={@prospect is :crossed_out | :blocked(_)}
    class.taken={@prospect == :taken}
    on.pointerenter={@inspected = mark.stance}
    on.pointerleave={@inspected = none}
    on.focusin={@inspected = mark.stance}
    on.focusout={@inspected = none}
  >
    <button
      class="plain"
      aria-label="Stand on {@hooves}"
      on.click={
        @inspected = none
        if game.stand(giraffe, mark.stance) { targets.focus(mark.stance.muzzle) }
      }
    >
      <Diagram stance={mark.stance}/>
    </button>
    <small>{caption(@prospect, mark.stance)}</small>
    if @prospect is :open | :crossed_out {
      <button
        class="plain cross"
        aria-label="Cross out {@hooves}"
        data-tip={if mark.is_crossed_out { "Bring it back" } else { "Cross it out" }}
        aria-pressed={mark.is_crossed_out}
        on.click={game.set_crossed_out(mark.stance, not mark.is_crossed_out)}
      >
        <Icon name={if mark.is_crossed_out { icons.rotate_ccw } else { icons.x }}/>
      </button>
    }
  </li>
}

fn caption(prospect: Prospect, stance: Stance) -> Text {
  match prospect {
    :open => words.hooves(stance)
    :taken => "standing"
    :crossed_out => "crossed out"
    :blocked(other) => "{other.muzzle.name()} blocks it"
  }
}
