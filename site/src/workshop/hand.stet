// Choosing, moving and sizing a piece with a pointer. A drag is one change, made when it's let go.
import ../art/cabinet { picture_point, picture_width }
import ../building
import ../making/arranging { with_changed }
import ../making/footprint { ceiling, footprint }
import ../making/moving { can_resize, moved, piece_under, resized }
import ../making/piece { Piece }
import ../making/plan { Plan }

// How far the handle for sizing is from a piece's corner, each way.
pub const handle_offset = 8

// `plan` is as it was at the press, and `piece` is none until the pointer has really moved.
data Hold {
  pointer: Int,
  plan: Plan,
  index: Int,
  from: (Int, Int),
  is_sizing: Bool,
  piece: Piece? = none,
}

var hold: Hold? = none

pub live is_dragging = @hold?.piece is not none

// The plan as it would be if the pointer let go now.
pub fn previewed(plan: Plan) -> Plan {
  if @hold is some(held) and held.plan == plan and held.piece is some(piece) {
    return with_changed(plan, held.index, piece)
  }

  plan
}

pub fn grab(event: PointerEvent) {
  // If the same pointer goes down twice, its release was lost, so it starts afresh.
  if event.button != 0 or (@hold is some(held) and held.pointer != event.id) { return }
  @hold = none
  plan = building.room?.design.plan else return
  (x, y) = room_point(event)
  fingertip = units(if event.touch { 28.0 } else { 20.0 }, event)
  is_sizing = is_on_handle(plan.pieces[building.chosen], x, y, fingertip)
  index = if is_sizing { building.chosen } else { piece_under(plan, x, y, fingertip) else return }
  building.choose(index)
  @hold = Hold { pointer: event.id, plan, index, from: (x, y), is_sizing }
}

pub fn drag(event: PointerEvent) {
  held = own_hold(event) else return
  (x, y) = room_point(event)
  (across, up) = (x - held.from.0, y - held.from.1)

  // A hand that shakes as it clicks mustn't cost the room its par.
  tremor = units(if event.touch { 6.0 } else { 3.0 }, event)
  if held.piece is none and max(across.abs(), up.abs()) <= tremor { return }

  reach = units(if event.touch { 7.0 } else { 9.0 }, event)
  piece = if held.is_sizing {
    resized(held.plan, held.index, across, up, reach)
  } else {
    moved(held.plan, held.index, across, up, reach)
  }

  @hold = Hold { ..held, piece }
}

pub fn release(event: PointerEvent) {
  held = own_hold(event) else return
  @hold = none

  // A finger doesn't take the focus from a field by itself.
  Window.focus("picture")
  if held.piece is some(piece) and building.room?.design.plan == held.plan {
    building.choose(held.index)
    building.change_chosen(piece)
  }
}

pub fn cancel() { @hold = none }

// A second finger has no say in a drag that's under way.
fn own_hold(event: PointerEvent) -> Hold? {
  if @hold is some(held) and held.pointer == event.id { held } else { none }
}

// The piece itself comes first, or a finger couldn't move a small one.
fn is_on_handle(piece: Piece, x: Int, y: Int, fingertip: Int) -> Bool {
  area = footprint(piece)
  distance = max((x - area.right - handle_offset).abs(), (y - area.top - handle_offset).abs())
  can_resize(piece) and not area.has(x, y) and 3 * distance <= 2 * fingertip
}

fn room_point(event: PointerEvent) -> (Int, Int) {
  point = picture_point(event)
  (whole(point.x), ceiling - whole(point.y))
}

// A length on the screen, in the room's units.
fn units(pixels: F64, event: PointerEvent) -> Int { whole(pixels * picture_width / event.width) }

fn whole(length: F64) -> Int { length.round().to_int_clamped(-100_000, 100_000) }

// A button that's let go in another window is never reported.
task cancel_on_blur {
  loop {
    await Window.wait_for(["blur"])
    cancel()
  }
}
