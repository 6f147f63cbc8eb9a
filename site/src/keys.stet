// The keyboard's shortcuts.
import widgets/shortcuts { Command }
import ./desk

pub type Shortcut = next | previous | undo | redo

pub const commands: List<Command<Shortcut>> = [
  Command { id: :next, label: "Next episode", keys: "j" },
  Command { id: :previous, label: "Previous episode", keys: "k" },
  Command { id: :undo, label: "Undo", keys: "mod+z" },
  Command { id: :redo, label: "Redo", keys: "mod+shift+z" },
]

pub fn run(shortcut: Shortcut) {
  match shortcut {
    :next => desk.step(1)
    :previous => desk.step(-1)
    :undo => desk.undo()
    :redo => desk.redo()
  }
}
