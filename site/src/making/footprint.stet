// The space that each piece takes up, which no other piece may share.
import ../rooms/kit
import ../rules/blocks { room_height, room_width }
import ../rules/gate
import ../rules/sizes { clearance, most_layers, radius }
import ./piece { Piece, whole }

// These are the measures of the room that's played, as whole numbers.
pub const right_wall = whole(room_width)
pub const ceiling = whole(room_height)
const doll_radius = whole(radius(most_layers))
const cube_side = whole(kit.cube_side)
const arch_width = whole(kit.arch_width)
const clearances = List.filled_by(most_layers, index => whole(clearance(index + 1)))
const gate_width = whole(kit.gate_width)
const gate_height = whole(kit.gate_height)
const plate_width = whole(gate.plate_width)
const bell_radius = whole(gate.bell_radius)

// Play has no use for these, so they're measured from the drawings in art/.
const cottage_width = 176
const cottage_height = 218
const plate_height = 8

// Heights go up from the floor.
pub data Footprint { left: Int, right: Int, bottom: Int, top: Int }

// The cottage's goes out to its eaves. An arch's or a gate's goes from its foot to the ceiling, or
// further if even its opening wouldn't fit.
pub fn footprint(piece: Piece) -> Footprint {
  claim result.left < result.right and result.bottom < result.top

  (x, y) = (piece.x, piece.y)
  (left, width, bottom, height) = match piece.kind {
    :doll => (x - doll_radius, 2 * doll_radius, y, 2 * doll_radius)
    :cottage(_) => (x - cottage_width / 2, cottage_width, y, cottage_height)
    :toy(_, across, up) => (x, across, y, up)
    :cubes(count) => (x, cube_side, y, cube_side * count)
    :arch(size) => (x, arch_width, y, max(ceiling - y, clearances[size - 1]))
    :gate => (x, gate_width, y, max(ceiling - y, gate_height))
    :plate(_, _) => (x - plate_width / 2, plate_width, y, plate_height)
    :bell(_) => (x - bell_radius, 2 * bell_radius, y - bell_radius, 2 * bell_radius)
  }

  Footprint { left, right: left + width, bottom, top: bottom + height }
}

pub fn Footprint.width(self) -> Int { @right - @left }
pub fn Footprint.height(self) -> Int { @top - @bottom }
pub fn Footprint.middle(self) -> Int { @left + @width() / 2 }

pub fn Footprint.is_in_room(self) -> Bool {
  0 <= @left and @right <= right_wall and 0 <= @bottom and @top <= ceiling
}

// Two that only touch don't overlap, since pieces stand on each other. `Rect.is_apart_from`, which
// is for words and tags, wants a gap.
pub fn Footprint.overlaps(self, other: Footprint) -> Bool {
  max(@left, other.left) < min(@right, other.right)
    and max(@bottom, other.bottom) < min(@top, other.top)
}

pub fn Footprint.has(self, x: Int, y: Int) -> Bool { @left <= x <= @right and @bottom <= y <= @top }

pub fn Footprint.thickened_to(self, least: Int) -> Footprint {
  (across, up) = (max(least - @width(), 0) / 2, max(least - @height(), 0) / 2)
  Footprint { left: @left - across, right: @right + across, bottom: @bottom - up, top: @top + up }
}
