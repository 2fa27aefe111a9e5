// The workshop's keys. One list of commands feeds both the keys and the help.
import widgets/shortcuts { Command, Listener }
import ../building
import ../making/moving { moved }
import ../places
import ../sound
import ./hand
import ./undoing

pub type Order =
  | push(across: Int, up: Int)
  | choose(step: Int)
  | remove
  | cancel
  | undo
  | try_it
  | mute

pub const listed: List<Command<Order>> = [
  Command { id: :push(-10, 0), label: "Move left", keys: "left" },
  Command { id: :push(10, 0), label: "Move right", keys: "right" },
  Command { id: :push(0, 10), label: "Move up", keys: "up" },
  Command { id: :push(0, -10), label: "Move down", keys: "down" },
  Command { id: :choose(1), label: "Next piece", keys: "n" },
  Command { id: :choose(-1), label: "Previous piece", keys: "p" },
  Command { id: :remove, label: "Remove", keys: "delete" },
  Command { id: :cancel, label: "Cancel a drag", keys: "escape" },
  Command { id: :undo, label: "Undo", keys: "z" },
  Command { id: :try_it, label: "Try it", keys: "t" },
]

const unlisted: List<Command<Order>> = [
  Command { id: :push(-1, 0), label: "Move a little left", keys: "shift+left" },
  Command { id: :push(1, 0), label: "Move a little right", keys: "shift+right" },
  Command { id: :push(0, 1), label: "Move a little up", keys: "shift+up" },
  Command { id: :push(0, -1), label: "Move a little down", keys: "shift+down" },
  Command { id: :remove, label: "Remove", keys: "backspace" },
  Command { id: :undo, label: "Undo", keys: "mod+z" },
  Command { id: :mute, label: "Sound on or off", keys: "m" },
]

var listener = Listener()

pub fn press(event: KeyEvent) {
  order = @listener.press(event, listed + unlisted) else return
  if event.repeat and order is not :push(_, _) { return }
  plan = building.room?.design.plan else return

  match order {
    :push(across, up) => {
      // A key that's held down makes one change, and a long step stops at an edge on its way.
      if not event.repeat { building.end_change() }
      piece = moved(plan, building.chosen, across, up, (across + up).abs() / 2)
      building.change_chosen(piece, by: :arrow_key)
    }
    :choose(step) => building.choose((building.chosen + step).floor_mod(plan.pieces.size))
    :remove => building.remove_chosen()
    :cancel => hand.cancel()
    :undo => undoing.undo()
    :try_it => places.try_it()
    :mute => sound.toggle()
  }
}
