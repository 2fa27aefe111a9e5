// The keyboard. One list of commands feeds both the keys and the help.
import widgets/shortcuts { Command, Listener }
import ./play
import ./slingshot
import ./sound

pub type Order =
  | nudge(lean: Int, strength: Int)
  | toss
  | cancel
  | undo
  | restart
  | show
  | take_over
  | mute

pub const listed: List<Command<Order>> = [
  Command { id: :nudge(-5, 0), label: "Lean left", keys: "left" },
  Command { id: :nudge(5, 0), label: "Lean right", keys: "right" },
  Command { id: :nudge(0, 5), label: "Stronger", keys: "up" },
  Command { id: :nudge(0, -5), label: "Gentler", keys: "down" },
  Command { id: :toss, label: "Toss", keys: "space" },
  Command { id: :cancel, label: "Cancel a pull", keys: "escape" },
  Command { id: :undo, label: "Undo", keys: "z" },
  Command { id: :restart, label: "Restart", keys: "r" },
  Command { id: :show, label: "Show me", keys: "s" },
  Command { id: :take_over, label: "Take over from Show me", keys: "t" },
  Command { id: :mute, label: "Sound on or off", keys: "m" },
]

const unlisted: List<Command<Order>> = [
  Command { id: :nudge(-1, 0), label: "Lean a little left", keys: "shift+left" },
  Command { id: :nudge(1, 0), label: "Lean a little right", keys: "shift+right" },
  Command { id: :nudge(0, 1), label: "A little stronger", keys: "shift+up" },
  Command { id: :nudge(0, -1), label: "A little gentler", keys: "shift+down" },
  Command { id: :undo, label: "Undo", keys: "mod+z" },
]

var listener = Listener()

pub fn press(event: KeyEvent) {
  // Space that's held down mustn't press a button that has since taken the focus.
  if event.repeat and event.key == " " { return event.prevent_default() }

  // Space belongs to the control that has the focus, if one does.
  if event.key == " " and not event.target_is_self { return }
  order = @listener.press(event, listed + unlisted) else return
  if event.repeat and order is not :nudge(_, _) { return }

  match order {
    :nudge(lean, strength) => nudge(lean, strength)
    :toss => play.toss()
    :cancel => slingshot.cancel()
    :undo => play.take_back()
    :restart => play.restart()
    :show => play.toggle_showing()
    :take_over => play.take_over()
    :mute => sound.toggle()
  }
}

// The focus goes to Toss, or the next Space would press whichever button was clicked last.
fn nudge(lean: Int, strength: Int) {
  if play.has_won or play.is_showing { return }
  play.set_aim(play.aim.nudged(lean, strength))
  Window.focus("toss")
}
