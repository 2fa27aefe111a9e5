// The solid things in a room, and the cabinet round them.
import ./geometry { Rect, Vector }
import ./sizes { Layers }

pub const room_width = 1200.0
pub const room_height = 620.0

pub type Material = wood | felt | drumskin

// An arch is a wall with a gap under it, and holds the largest size that the gap lets through.
pub type Toy = plank | cubes | books | arch(Layers) | cushion | drum

pub data Block { toy: Toy, area: Rect }

pub table material_of(toy: Toy) -> Material {
  :plank or :cubes or :books or :arch(_) => :wood
  :cushion                               => :felt
  :drum                                  => :drumskin
}

const board = 100.0

// The cabinet's floor, ceiling and sides.
pub const cabinet: List<Block> = [
  Rect { left: -board, top: room_height, width: room_width + 2.0 * board, height: board },
  Rect { left: -board, top: -board, width: room_width + 2.0 * board, height: board },
  Rect { left: -board, top: 0.0, width: board, height: room_height },
  Rect { left: room_width, top: 0.0, width: board, height: room_height },
].map(area => Block { toy: :plank, area })

pub fn is_in_room(point: Vector) -> Bool {
  claim result == (0.0 <= point.x <= 1200.0 and 0.0 <= point.y <= 620.0)

  0.0 <= point.x <= room_width and 0.0 <= point.y <= room_height
}

// Whether a circle is in the room, and overlaps none of the blocks.
pub fn fits(center: Vector, radius: F64, blocks: [Block]) -> Bool {
  claim result
    == (is_in_room(center) and every block in blocks { block.area.is_clear_of(center, radius) })

  is_in_room(center) and blocks.all(block => block.area.is_clear_of(center, radius))
}
