// The keys that work anywhere on the page.
import widgets/shortcuts { Command }

pub type Action = run | signal | undo | help | call_off

pub const commands: List<Command<Action>> = [
  Command { id: Action.run, label: "Run the engine, or skip", keys: "r" },
  Command { id: Action.signal, label: "Signal the next village, or lower the signal", keys: "s" },
  Command { id: Action.undo, label: "Undo", keys: "u" },
  Command { id: Action.call_off, label: "Call off a drag", keys: "escape" },
  Command { id: Action.help, label: "How to play", keys: "?" },
]
