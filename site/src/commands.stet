// The keyboard's shortcuts.
import widgets/shortcuts { Command, Listener }
import ./bench
import ./changes
import ./rules/bones { Portion, portion_count }
import ./rules/fragment { Side }
import ./screens

pub type Action = confirm | skip | set_aside | choose(Side) | toggle(Portion) | undo | redo | help

const anywhere: List<Command<Action>> = [
  Command { id: :undo, label: "Undo", keys: "mod+z" },
  Command { id: :redo, label: "Redo", keys: "mod+shift+z" },
  Command { id: :help, label: "How it counts", keys: "?" },
]

const at_the_bench: List<Command<Action>> = [
  Command { id: :confirm, label: "Confirm", keys: "c" },
  Command { id: :skip, label: "Skip", keys: "s" },
  Command { id: :set_aside, label: "Set aside", keys: "a" },
  Command { id: :choose(:left), label: "Left", keys: "l" },
  Command { id: :choose(:right), label: "Right", keys: "r" },
  Command { id: :choose(:unknown), label: "Side unknown", keys: "u" },
]

const portion_keys: List<Command<Action>> = List.filled_by(portion_count, portion => {
  Command { id: Action.toggle(portion), label: "Mark portion {portion + 1}", keys: "{portion + 1}" }
})

pub const all = at_the_bench + portion_keys + anywhere

var listener = Listener()
pub var shows_help = false

// A key that's held down would confirm one entry after another, so it acts only once.
pub fn hear(key: KeyEvent) {
  if key.repeat { return }
  available = if screens.current == :identify { all } else { anywhere }
  if @listener.press(key, available) is some(action) { run(action) }
}

pub fn run(action: Action) {
  match action {
    :confirm => bench.confirm()
    :skip => bench.skip()
    :set_aside => bench.set_aside()
    :choose(side) => bench.choose(:side(side))
    :toggle(portion) => bench.toggle(portion)
    :undo => changes.undo()
    :redo => changes.redo()
    :help => @shows_help = true
  }
}

pub fn close_help() { @shows_help = false }
