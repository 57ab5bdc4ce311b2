// The keyboard shortcuts.
import widgets/shortcuts { Command, Listener }
import ./changes
import ./player

pub type Shortcut = play | align | undo | redo

pub const commands: List<Command<Shortcut>> = [
  Command { id: Shortcut.play, label: "Play or pause", keys: "p" },
  Command { id: Shortcut.align, label: "Flip the switch", keys: "a" },
  Command { id: Shortcut.undo, label: "Undo a change", keys: "mod+z" },
  Command { id: Shortcut.redo, label: "Redo a change", keys: "mod+shift+z" },
]

var listener = Listener()

pub fn press(event: KeyEvent) {
  shortcut = @listener.press(event, commands) else return
  match shortcut {
    :play => player.play_or_pause()
    :align => player.set_aligned(not player.is_aligned)
    :undo | :redo => undo_or_redo(shortcut)
  }
}

// This is the keyboard's only way to the patch, and the keys that play and align can't take it.
fn undo_or_redo(shortcut: Shortcut) {
  proved require shortcut is :undo | :redo

  changes.retrace(if shortcut == :undo { :back } else { :forward })
}
