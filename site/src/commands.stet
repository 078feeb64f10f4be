// The keyboard shortcuts that work anywhere on the page.
import widgets/shortcuts { Command, Listener }
import ./player
import ./studio

pub type Action = play | dive | surprise | undo | redo

pub live all: List<Command<Action>> = [
  Command { id: Action.play, label: "Play or stop", keys: "p" },
  Command { id: Action.dive, label: "Step through the hole", keys: "z" },
  Command { id: Action.surprise, label: "Make up a tune", keys: "s" },
  Command { id: Action.undo, label: "Undo a change", keys: "mod+z" },
  Command { id: Action.redo, label: "Redo it", keys: "mod+shift+z" },
]

var listener = Listener()

pub fn press_key(event: KeyEvent) {
  chosen = @listener.press(event, @all) else return
  match chosen {
    :play => if not event.repeat { player.toggle() }
    :dive => player.dive()
    :surprise => if not event.repeat { studio.invent() }
    :undo => studio.undo()
    :redo => studio.redo()
  }
}
