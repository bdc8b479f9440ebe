// The keyboard shortcuts, which work on a lot's own screen.
import widgets/shortcuts { Command }
import ./rules/cuts { Finding }
import ./rules/shed { Lot }
import ./saved

pub type Shortcut = record(Finding) | undo

pub const commands: List<Command<Shortcut>> = [
  Command { id: :record(:sound), label: "sound", keys: "s" },
  Command { id: :record(:bruised), label: "bruised", keys: "b" },
  Command { id: :record(:rotten), label: "rotten", keys: "r" },
  Command { id: :undo, label: "undo", keys: "u" },
]

var listener = shortcuts.Listener()

pub fn press(event: KeyEvent, on_screen: Lot?) {
  // A key that's held down is still only one potato.
  if event.repeat { return }
  lot = on_screen else return
  match @listener.press(event, commands) {
    some(:record(finding)) => saved.record(lot, finding)
    some(:undo) => saved.undo(lot)
    none => {}
  }
}
