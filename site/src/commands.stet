// The keyboard shortcuts.
import widgets/shortcuts { Command }
import ./editor { Tool }
import ./game
import ./scene

pub type Action = pencil | mark_all | stand_the_ones | lift | hint | back_out | undo | redo

pub const commands: List<Command<Action>> = [
  Command { id: :pencil, label: "Pencil on or off", keys: "p" },
  Command { id: :mark_all, label: "Mark every stance", keys: "m" },
  Command { id: :stand_the_ones, label: "Stand the ones", keys: "s" },
  Command { id: :lift, label: "Lift the giraffe", keys: "backspace" },
  Command { id: :hint, label: "Hint", keys: "h" },
  Command { id: :back_out, label: "Let go of a hoof or a muzzle", keys: "escape" },
  Command { id: :undo, label: "Undo", keys: "mod+z" },
  Command { id: :redo, label: "Redo", keys: "mod+shift+z" },
]

pub type DraftAction = take_up(Tool) | move_muzzle | remove | back_out | undo | redo

pub const draft_commands: List<Command<DraftAction>> = [
  Command { id: :take_up(:paint(:water)), label: "Water", keys: "w" },
  Command { id: :take_up(:paint(:land)), label: "Land", keys: "l" },
  Command { id: :take_up(:paint(:rock)), label: "Rock", keys: "r" },
  Command { id: :take_up(:giraffe), label: "Giraffe", keys: "g" },
  Command { id: :move_muzzle, label: "Move the muzzle", keys: "m" },
  Command { id: :remove, label: "Remove the giraffe", keys: "backspace" },
  Command { id: :back_out, label: "Let go of a hoof or a muzzle", keys: "escape" },
  Command { id: :undo, label: "Undo", keys: "mod+z" },
  Command { id: :redo, label: "Redo", keys: "mod+shift+z" },
]

var listener = shortcuts.Listener()

pub fn hear(event: KeyEvent) {
  if scene.is_setting { hear_for_draft(event) } else { hear_for_puzzle(event) }
}

fn hear_for_draft(event: KeyEvent) {
  match (@listener.press(event, draft_commands) else return) {
    :take_up(tool) => editor.take_up(tool)
    :move_muzzle => editor.move_muzzle()
    :remove => editor.remove()
    :back_out => editor.back_out()
    :undo => editor.undo()
    :redo => editor.redo()
  }
}

fn hear_for_puzzle(event: KeyEvent) {
  match (@listener.press(event, commands) else return) {
    :pencil => game.toggle_pencil()
    :mark_all => game.pencil_all()
    // A key that's held down is one press, and mustn't stand the next ones too.
    :stand_the_ones => if not event.repeat { game.stand_the_ones() }
    :lift => game.lift()
    :hint => game.ask_for_hint()
    :back_out => game.back_out()
    :undo => game.undo()
    :redo => game.redo()
  }
}
