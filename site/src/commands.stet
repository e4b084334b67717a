// The things that a button or a key can ask for.
import widgets/shortcuts { Command }

import ./hand
import ./session

pub type Action = play_or_pause | surprise | undo | redo | cancel

pub const all: List<Command<Action>> = [
  Command { id: :play_or_pause, label: "Play or pause", keys: "p" },
  Command { id: :surprise, label: "Surprise me", keys: "s" },
  Command { id: :undo, label: "Undo", keys: "mod+z" },
  Command { id: :redo, label: "Redo", keys: "mod+shift+z" },
  Command { id: :cancel, label: "Drop the stroke that's being drawn", keys: "escape" },
]

pub fn run(action: Action) {
  if action != :play_or_pause { hand.abandon() }
  match action {
    :play_or_pause => session.play_or_pause()
    :surprise => session.surprise()
    :undo => session.undo()
    :redo => session.redo()
    :cancel => {}
  }
}
