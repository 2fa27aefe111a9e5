import random
import ../making/clutter { draw_cluttered_plan }
import ../making/layouts { layout_of }
import ../making/piece { Piece }
import ../making/samples { at, floor_with }
import ../rooms/all { rooms }
import ./cottage
import ./matryoshka
import ./toys

// Where the tag of a plate at 500 hangs, as its left and its height above the floor.
fn hung_among(pieces: [Piece]) -> (F64, F64) {
  plan = floor_with([at(:gate, 800), at(:plate(5, 0), 500)] + pieces)
  area = tags_in(layout_of(plan))[0].area
  (area.left, 620.0 - area.bottom())
}

test "in the twelve, each tag is in its usual place, and on no toy" {
  for room in rooms {
    found = tags_in(room.layout)
    expect found.all(tag => tag.area == usual_area(tag.plate))
    expect not room.layout.blocks.any(block => has_tag_on(block.area, found))
  }
}

test "a tag goes a short way to get off a toy, and otherwise stays on it" {
  expect hung_among([]) == (448.0, 102.0)
  expect hung_among([at(:toy(:shelf, 240, 200), 380, y: 108)]) == (448.0, 69.0)
  expect hung_among([at(:toy(:drum, 20, 20), 440, y: 110)]) == (465.0, 102.0)
  expect hung_among([at(:toy(:books, 500, 400), 250, y: 8)]) == (448.0, 102.0)
}

test "a tag isn't put where a shell on its plate would hide it" {
  expect hung_among([at(:toy(:books, 500, 400), 250, y: 60)]) == (448.0, 102.0)
}

// These are the rooms of the test in Chromium, and many more.
test "in a room that keeps the rules, each tag is inside it, and on no number, lamp or other tag" {
  set_time_limit(2m)
  var rng = random.new(u64(each(0..10)))
  for _ in 0..30 {
    layout = layout_of(draw_cluttered_plan(edit rng))
    var others = layout.blocks.filter_map(toys.sign_area)
      + layout.gates.flat_map(machinery.lamp_areas)
      + [cottage.sign_area(layout.exit), matryoshka.face_area(layout.start, 5)]
    for tag in tags_in(layout) {
      area = tag.area
      expect 0.0 <= area.left and area.right() <= 1200.0
      expect 0.0 <= area.top and area.bottom() <= 620.0
      expect others.all(it => it.is_apart_from(area))
      others.push(area)
    }
  }
}
