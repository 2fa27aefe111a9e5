// The rooms, in the order that they're played.
import ./first_lessons
import ./kit { Room }
import ./puzzles
import ./switches

pub const rooms: List<Room> = [
  first_lessons.low_arch,
  first_lessons.smaller_still,
  first_lessons.soft_landing,
  first_lessons.bookcase,
  switches.hold_the_door,
  switches.dress_up_again,
  switches.drum_roll,
  switches.down_the_well,
  puzzles.heavy_and_light,
  puzzles.there_and_back,
  puzzles.special_delivery,
  puzzles.staircase,
]

// It's none for one of Your rooms.
pub fn index_of(room: Room) -> Int? { rooms.find_where(it => it.key() == room.key()) }
