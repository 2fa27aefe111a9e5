import ./arranging { new_pieces }
import ./piece { Place }
import ./samples { at, floor_with }

const books = at(:toy(:books, 200, 100), 400)

test "the smallest piece under the pointer is taken, and a thin one is easy to hit" {
  plan = floor_with([books, at(:plate(1, none), 500, y: 100)])
  expect [(500, 50), (500, 92), (500, 115), (500, 125), (150, 50)].map(
    ((x, y)) => piece_under(plan, x, y, 30)
  ) == [some(2), some(3), some(3), none, some(0)]
}

test "she's drawn onto wood or the floor, but not onto a cushion, or from far away" {
  plan = floor_with([books, at(:toy(:cushion, 100, 100), 700)])
  expect moved(plan, 0, 350, 111, 12) == at(:doll, 500, y: 100)
  expect moved(plan, 0, 350, 113, 12) == at(:doll, 500, y: 113)
  expect moved(plan, 0, 600, 111, 12) == at(:doll, 750, y: 111)
  expect moved(plan, 0, 30, 11, 12) == at(:doll, 180)
}

test "a toy is drawn to touch its neighbor, or to line up with what it's on" {
  plan = floor_with([books, at(:cubes(1), 700)])
  expect moved(plan, 3, -105, 3, 12) == at(:cubes(1), 600)
  expect moved(plan, 3, -295, 95, 12) == at(:cubes(1), 400, y: 100)
  expect moved(floor_with([books, at(:cubes(1), 603)]), 3, 0, 20, 12) == at(:cubes(1), 603, y: 20)
}

test "no move takes a piece out of the room, and any move brings one back" (
  kind: u8,
  x: Place,
  y: Place,
  across: i16,
  up: i16,
) {
  piece = Piece { ..new_pieces[Int(kind) % new_pieces.size], x, y }
  expect footprint(moved(floor_with([books, piece]), 3, across, up, 12)).is_in_room()
}

test "a toy is sized by its corner, as far as the walls, and cubes go a cube at a time" {
  plan = floor_with([books, at(:cubes(1), 700)])
  expect resized(plan, 2, 95, 30, 12) == at(:toy(:books, 300, 130), 400)
  expect resized(plan, 2, 5000, 5000, 12) == at(:toy(:books, 800, 620), 400)
  expect resized(plan, 2, -5000, -5000, 12) == at(:toy(:books, 1, 1), 400)
  expect resized(plan, 2, 95, 0, 40) == at(:toy(:books, 300, 100), 400)
  expect resized(plan, 2, 0, -30, 120) == at(:toy(:books, 200, 64), 400)
  expect [-99, 31, 33, 5000].map(up => resized(plan, 3, 50, up, 0).kind)
    == [:cubes(1), :cubes(1), :cubes(2), :cubes(9)]
}
