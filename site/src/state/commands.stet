// The things that a button or a key can ask for.
import widgets/shortcuts { Command }

import ./hand { Tool }
import ./session

pub type Action = pick(Tool) | play_or_pause | surprise | undo | redo | cancel

pub const all: List<Command<Action>> = [
  Command { id: :pick(:border), label: "Draw a border", keys: "b" },
  Command { id: :pick(:rock), label: "Paint rock", keys: "r" },
  Command { id: :pick(:eraser), label: "Erase rock", keys: "e" },
  Command { id: :pick(:look), label: "Look around", keys: "l" },
  Command { id: :play_or_pause, label: "Play or pause", keys: "p" },
  Command { id: :surprise, label: "Surprise me", keys: "s" },
  Command { id: :undo, label: "Undo", keys: "mod+z" },
  Command { id: :redo, label: "Redo", keys: "mod+shift+z" },
  Command { id: :cancel, label: "Drop the border that's being drawn", keys: "escape" },
]

// Whether it goes on while its key is held. Surprises would soon push a map out of Undo's reach.
pub fn Action.repeats(self) -> Bool { self is :undo | :redo }

pub fn run(action: Action) {
  if action != :play_or_pause { hand.abandon() }
  match action {
    :pick(tool) => hand.pick(tool)
    :play_or_pause => session.play_or_pause()
    :surprise => session.surprise()
    :undo => session.undo()
    :redo => session.redo()
    :cancel => {}
  }
}
