// Playing by keyboard.
import widgets/shortcuts { Command }
import ./game
import ./rigging
import ./scene
import ./vector { Vector }

pub type Move = up | down | left | right | back_up | undo

pub const commands: List<Command<Move>> = [
  Command { id: :up, label: "Lead the route up", keys: "up" },
  Command { id: :down, label: "Lead it down", keys: "down" },
  Command { id: :left, label: "Lead it left", keys: "left" },
  Command { id: :right, label: "Lead it right", keys: "right" },
  Command { id: :back_up, label: "Shorten it", keys: "backspace" },
  Command { id: :undo, label: "Undo", keys: "mod+z" },
]

// The editor leaves the other keys to its controls.
pub live active: List<Command<Move>> =
  commands.filter(it => it.id == :undo or game.mode is not :editing(_))

pub fn run(move: Move) {
  match move {
    :undo => game.undo()
    _ if not game.is_rigging => {}
    :up => nudge(0.0, -1.0)
    :down => nudge(0.0, 1.0)
    :left => nudge(-1.0, 0.0)
    :right => nudge(1.0, 0.0)
    :back_up => rigging.back_up()
  }
}

fn nudge(x: F64, y: F64) {
  rigging.nudge(scene.overview.direction_on_map(Vector { x, y }))
}
