// What's beside the board while a puzzle is being set: the verdict, and the tools.
import icons { Icon }
import ./draft { Draft, DraftSide, largest_side, smallest_side }
import ./editor { Tool }
import ./words

pub view DraftStatus() {
  <section class="status-card" tabindex="-1">
    <header>
      <h2 class="verdict" class.ready={editor.verdict == :ready} aria-live="polite">
        {words.verdict(editor.verdict)}
      </h2>
    </header>
    <p role="status" class.complaint={editor.complaint is not none}>
      {editor.complaint else prompt()}
    </p>
  </section>
}

fn prompt() -> Text {
  match editor.tool {
    :paint(:water) => "Pick the pegs that are to be water."
    :paint(:land) => "Pick the pegs that are to be dry land."
    :paint(:rock) => "Pick the pegs that are to have a rock."
  }
}

pub view DraftTools() {
  <div class="tools for-draft" role="group" aria-label="Tools">
    <ToolButton tool={:paint(:water)} icon={icons.droplet} label="Water"/>
    <ToolButton tool={:paint(:land)} icon={icons.sprout} label="Land"/>
    <ToolButton tool={:paint(:rock)} icon={icons.mountain} label="Rock"/>
    <button disabled={not editor.can_undo} on.click={editor.undo()}>
      <Icon name={icons.undo_2}/>"Undo"
    </button>
    <button disabled={not editor.can_redo} on.click={editor.redo()}>
      <Icon name={icons.redo_2}/>"Redo"
    </button>
    <SideChooser/>
    <button disabled={editor.draft == Draft.blank()} on.click={editor.start_afresh()}>
      <Icon name={icons.rotate_ccw}/>"Start afresh"
    </button>
  </div>
}

view ToolButton(tool: Tool, icon: icons.Drawing, label: Str) {
  <button aria-pressed={editor.tool == tool} on.click={editor.take_up(tool)}>
    <Icon name={icon}/>{label}
  </button>
}

view SideChooser() {
  live side: DraftSide = editor.bank.side

  <label>
    <select value={@side} on.change={editor.resize(value)}>
      for choice in smallest_side..=largest_side { <option value={choice}>{choice}</option> }
    </select>
    "Side"
  </label>
}
