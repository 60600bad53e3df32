// The keyboard. Keys that steer are held down, so they don't go through the list of shortcuts.
import widgets/shortcuts { Command }
import ./game
import ./pin_keys
import ./pinboard
import ./rules/helm { Key }
import ./sound
import ./toolbar

pub type Shortcut = pin | undo | apprentice | pause | hurry | restart | chalk | mute | help

pub const commands: List<Command<Shortcut>> = [
  Command { id: Shortcut.pin, label: "Place pins with keys", keys: "k" },
  Command { id: Shortcut.undo, label: "Undo a change to the plan", keys: "z" },
  Command { id: Shortcut.apprentice, label: "Hand it to the apprentice", keys: "a" },
  Command { id: Shortcut.pause, label: "Pause, or carry on", keys: "p" },
  Command { id: Shortcut.hurry, label: "Hurry to the bell", keys: "b" },
  Command { id: Shortcut.restart, label: "Start the round again", keys: "r" },
  Command { id: Shortcut.chalk, label: "Chalk a route", keys: "c" },
  Command { id: Shortcut.mute, label: "Mute", keys: "m" },
  Command { id: Shortcut.help, label: "How to play", keys: "?" },
]

var listener = shortcuts.Listener()

pub fn key_down(event: KeyEvent) {
  if steering_key(event) is some(key) and game.phase == :driving {
    if event.ctrl or event.meta or event.alt { return }
    event.prevent_default()
    if not event.repeat { game.key_down(key) }
  } else if @listener.press(event, commands) is some(shortcut) and not event.repeat {
    run(shortcut)
  }
}

pub fn key_up(event: KeyEvent) {
  if steering_key(event) is some(key) { game.key_up(key) }
}

fn steering_key(event: KeyEvent) -> Key? {
  match event.key {
    "ArrowLeft" => Key.left
    "ArrowRight" => Key.right
    "ArrowUp" => Key.inward
    else => none
  }
}

fn run(shortcut: Shortcut) {
  match shortcut {
    :pin => if game.phase == :planning { pin_keys.focus() }
    :undo => pinboard.undo()
    :apprentice => game.hand_to_apprentice()
    :pause => game.toggle_pause()
    :hurry => game.toggle_hurry()
    :chalk => game.toggle_chalk()
    :mute => sound.toggle_mute()
    :help => toolbar.show(:help)
    :restart => game.restart()
  }
}
