// What's beside the board while a puzzle is being set: the verdict, and the tools.
import browser
import icons { Icon }
import widgets/toasts
import ./address
import ./draft { Draft, DraftSide, largest_side, smallest_side }
import ./editor { Tool }
import ./link
import ./navigation
import ./picks { Picks }
import ./source { Source }
import ./words

pub view DraftStatus() {
  <section class="status-card" tabindex="-1">
    <header>
      <h2 class="verdict" class.ready={editor.verdict == :ready} aria-live="polite">
        {words.verdict(editor.verdict)}
      </h2>
      if editor.verdict == :ready {
        <div class="sharing">
          <button class="small" on.click={await copy_link()}>"Copy link"</button>
          <button class="primary small" on.click={navigation.open(as_shared())}>"Play it"</button>
        </div>
      }
    </header>
    <p role="status" class.complaint={editor.complaint is not none}>
      {editor.complaint else prompt()}
    </p>
  </section>
}

fn as_shared() -> Source { :shared(link.code_for(editor.draft)) }

fn whole_link() -> Text { "{window.origin}/{address.of(as_shared())}" }

fn copy_link() {
  if await Clipboard.write(whole_link()) {
    toasts.show("The link is copied.", kind: :success)
  } else {
    toasts.show("This browser wouldn't copy it. The link is below the tools.", kind: :warning)
  }
}

fn prompt() -> Text {
  if not editor.typed_side.is_empty() { return side_prompt(editor.typed_side) }
  match editor.tool {
    :paint(:water) => "Pick the pegs that are to be water."
    :paint(:land) => "Pick the pegs that are to be dry land."
    :paint(:rock) => "Pick the pegs that are to have a rock."
    :giraffe => giraffe_prompt(editor.picks)
  }
}

fn side_prompt(typed: Str) -> Text {
  if editor.side_in(typed) is some(side) { return "Press Enter to make the side {side}." }
  range = "{smallest_side} to {largest_side}"
  "You've typed {typed}. Press Enter when it's a side from {range}, or Escape to start again."
}

fn giraffe_prompt(picks: Picks) -> Text {
  if picks.first_hoof is some(first) { return words.second_hoof(first) }
  muzzle = picks.muzzle else {
    moving = picks.moving else return "Pick a peg in the water for a muzzle, or pick a giraffe."
    return "Pick a peg in the water, to move the giraffe at {moving.name()} there."
  }

  if editor.draft.stance_at(muzzle) is some(stance) {
    words.drinking_on(stance)
  } else {
    "The muzzle is on {muzzle.name()}. Pick a dry peg for one hoof."
  }
}

pub view DraftTools() {
  <div class="tools for-draft" role="group" aria-label="Tools">
    <ToolButton tool={:paint(:water)} icon={icons.droplet} label="Water"/>
    <ToolButton tool={:paint(:land)} icon={icons.sprout} label="Land"/>
    <ToolButton tool={:paint(:rock)} icon={icons.mountain} label="Rock"/>
    <ToolButton tool={:giraffe} icon={icons.triangle} label="Giraffe"/>
    <button disabled={editor.selected is none} on.click={editor.move_muzzle()}>
      <Icon name={icons.move}/>"Move muzzle"
    </button>
    <button disabled={editor.selected is none} on.click={editor.remove()}>
      <Icon name={icons.trash_2}/>"Remove"
    </button>
    <button disabled={not editor.can_undo} on.click={editor.undo()}>
      <Icon name={icons.undo_2}/>"Undo"
    </button>
    <button disabled={not editor.can_redo} on.click={editor.redo()}>
      <Icon name={icons.redo_2}/>"Redo"
    </button>
    <SideChooser/>
    <button class="place-rocks" on.click={editor.place_rocks()}>
      <Icon name={icons.wand_sparkles}/>"Place the rocks"
    </button>
    <button disabled={editor.draft == Draft.blank()} on.click={editor.start_afresh()}>
      <Icon name={icons.rotate_ccw}/>"Start afresh"
    </button>
  </div>
}

view ToolButton(tool: Tool, icon: icons.Drawing, label: Str) {
  <button aria-pressed={editor.tool == tool} on.click={editor.take_up(tool)}>
    <Icon name={icon}/>{label}
  </button>
}

view SideChooser() {
  live side: DraftSide = editor.bank.side
  var closings = 0

  // A select would take each digit as a choice by itself, so that 13 went by way of 10.
  fn press_key(event: KeyEvent) {
    if event.alt or event.ctrl or event.meta { return }

    // The keys in the open list aren't shortcuts.
    event.stop_propagation()
    typed = editor.typed_side
    is_closed = event.target_is_self
    match event.key {
      key if key.size == 1 and "0123456789.,-".contains(key) => editor.type_side(typed + key)
      "Backspace" if not typed.is_empty() => editor.type_side(typed[..typed.size - 1])
      "Escape" if not typed.is_empty() => editor.type_side("")
      "Enter" if not typed.is_empty() => {
        editor.enter_side()
        if not is_closed { close_list() }
      }
      // These would open a list that's drawn by the page, where the browser's own takes a step.
      "ArrowUp" | "ArrowLeft" if is_closed => editor.resize(max(@side - 1, smallest_side))
      "ArrowDown" | "ArrowRight" if is_closed => editor.resize(min(@side + 1, largest_side))
      "Home" if is_closed => editor.resize(smallest_side)
      "End" if is_closed => editor.resize(largest_side)
      else => return
    }

    event.prevent_default()
  }

  // The only way to close it is to replace the select.
  fn close_list() {
    @closings += 1
    Window.focus("side")
  }

  <label>
    <select
      id="side"
      key={@closings}
      value={@side}
      on.change={editor.resize(value)}
      on.keydown={press_key(event)}
      on.focusout={editor.type_side("")}
    >
      for choice in smallest_side..=largest_side { <option value={choice}>{choice}</option> }
    </select>
    "Side"
  </label>
}

// What the verdict means, and what might be done about it.
pub view DraftNotes() {
  <div class="notebook">
    match editor.verdict {
      :no_giraffe => <p>
        "Make some water. Then take up Giraffe, and pick a peg in the water and two hooves."
      </p>
      :another_solution(_) => {
        <p>"It differs from yours by what's dashed on the bank. A rock there might stop it."</p>
        <ul class="rivals">
          for stance in editor.rivals key words.stance_name(stance) {
            <li>"{stance.muzzle.name()} could stand on {words.hooves(stance)}."</li>
          }
        </ul>
      }
      :needs_a_guess => <p>"The hints would get stuck. Try another rock, or some more water."</p>
      :idle_rock(_) => <p>
        "Each rock has to stop a stance that nothing else stops. Make that peg dry land."
      </p>
      :ready => {
        <p>
          "It has one solution, which needs no guess. This link holds the bank, but not the answer."
        </p>
        <input readonly aria-label="Link" value={whole_link()}/>
      }
    }
  </div>
}
