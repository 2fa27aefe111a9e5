// Aiming with a pointer: press anywhere, pull back, and let go.
import ./art/cabinet { picture_point }
import ./play
import ./rules/aim { Aim }
import ./rules/geometry { Vector }

// `from` and `to` are in the picture's units. `aim` is none while letting go would do nothing.
pub data Pull { pointer: Int, from: Vector, to: Vector, aim: Aim? = none }

pub var pull: Pull? = none

pub fn grab(event: PointerEvent) {
  if event.button != 0 or play.is_showing or play.has_won { return }

  // If the same pointer goes down twice, its release was lost, so it starts afresh.
  if @pull is some(held) and held.pointer != event.id { return }
  at = picture_point(event)
  @pull = Pull { pointer: event.id, from: at, to: at }
}

pub fn stretch(event: PointerEvent) {
  held = own_pull(event) else return
  to = picture_point(event)
  aim = Aim.from_pull((held.from - to) / full_length(event))
  @pull = Pull { ..held, to, aim }
  if aim is some(chosen) { play.set_aim(chosen) }
}

pub fn release(event: PointerEvent) {
  held = own_pull(event) else return
  @pull = none
  if held.aim is not none { play.toss() }
}

pub fn cancel() { @pull = none }

// A second finger has no say in a pull that's under way.
fn own_pull(event: PointerEvent) -> Pull? {
  if @pull is some(pull) and pull.pointer == event.id { pull } else { none }
}

// A small picture needs a longer pull for its size, or a finger couldn't choose finely enough.
fn full_length(event: PointerEvent) -> F64 {
  if event.width < 600.0 { 360.0 } else { 200.0 }
}

// A button that's let go in another window is never reported.
task cancel_on_blur {
  loop {
    await Window.wait_for(["blur"])
    cancel()
  }
}
