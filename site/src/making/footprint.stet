// The space that each piece takes up, which no other piece may share.
import ../rules/sizes { Layers }
import ./piece { Piece }

pub const right_wall = 1200
pub const ceiling = 620

// Heights go up from the floor.
pub data Footprint { left: Int, right: Int, bottom: Int, top: Int }

// The cottage's goes out to its eaves. An arch's or a gate's goes from its foot to the ceiling, or
// further if even its opening wouldn't fit.
pub fn footprint(piece: Piece) -> Footprint {
  claim result.left < result.right and result.bottom < result.top

  (x, y) = (piece.x, piece.y)
  (left, width, bottom, height) = match piece.kind {
    :doll => (x - 48, 96, y, 96)
    :cottage(_) => (x - 88, 176, y, 218)
    :toy(_, across, up) => (x, across, y, up)
    :cubes(count) => (x, 64, y, 64 * count)
    :arch(size) => (x, 72, y, max(ceiling - y, gap_height(size)))
    :gate => (x, 56, y, max(ceiling - y, 136))
    :plate(_, _) => (x - 60, 120, y, 8)
    :bell(_) => (x - 24, 48, y - 24, 48)
  }

  Footprint { left, right: left + width, bottom, top: bottom + height }
}

fn gap_height(size: Layers) -> Int { 16 * size + 25 }

pub fn Footprint.width(self) -> Int { @right - @left }
pub fn Footprint.height(self) -> Int { @top - @bottom }
pub fn Footprint.middle(self) -> Int { @left + @width() / 2 }

pub fn Footprint.is_in_room(self) -> Bool {
  0 <= @left and @right <= right_wall and 0 <= @bottom and @top <= ceiling
}

// Two that only touch don't overlap.
pub fn Footprint.overlaps(self, other: Footprint) -> Bool {
  max(@left, other.left) < min(@right, other.right)
    and max(@bottom, other.bottom) < min(@top, other.top)
}

pub fn Footprint.has(self, x: Int, y: Int) -> Bool { @left <= x <= @right and @bottom <= y <= @top }

pub fn Footprint.thickened_to(self, least: Int) -> Footprint {
  (across, up) = (max(least - @width(), 0) / 2, max(least - @height(), 0) / 2)
  Footprint { left: @left - across, right: @right + across, bottom: @bottom - up, top: @top + up }
}
