// Finding a place in the room for words, where they cover nothing that has to be seen.
import ./blocks { room_height, room_width }
import ./geometry { Rect, Vector, vector }

// The least that the words are moved past whatever they would have covered.
const margin = 2.0

// Moves `wanted` as little as will clear everything in `taken`. It's none if there's no room.
pub fn nearest_clear(wanted: Rect, taken: [Rect]) -> Rect? {
  claim if result is some(box) {
    identical((box.width, box.height), (wanted.width, wanted.height))
      and is_in_the_clear(box, taken)
  }

  claim if is_in_the_clear(wanted, taken) { identical(result, some(wanted)) }

  if is_clear(wanted, taken) { return wanted }
  corner = vector(wanted.left, wanted.top)
  nearest = try corners_to_try(wanted, taken)
    .filter(it => is_clear(Rect { ..wanted, left: it.x, top: it.y }, taken))
    .min_by(it => (it - corner).length_squared())
  Rect { ..wanted, left: nearest.x, top: nearest.y }
}

// On each axis, the best place is where it's wanted, or else against a wall or an area's edge.
fn corners_to_try(wanted: Rect, taken: [Rect]) -> List<Vector> {
  tops = [wanted.top, 0.0, room_height - wanted.height]
    + taken.flat_map(area => [area.top - wanted.height - margin, area.bottom() + margin])
  tops.filter_map(top => nearest_left(Rect { ..wanted, top }, taken).map(left => vector(left, top)))
}

// Only what's level with the box is looked at, or a room with many signs would be slow to draw.
fn nearest_left(box: Rect, taken: [Rect]) -> F64? {
  level = taken.filter(area => area.top <= box.bottom() and box.top <= area.bottom())
  lefts = [box.left, 0.0, room_width - box.width]
    + level.flat_map(area => [area.left - box.width - margin, area.right() + margin])
  lefts
    .filter(left => is_clear(Rect { ..box, left }, level))
    .min_by(left => (left - box.left).abs())
}

fn is_clear(box: Rect, taken: [Rect]) -> Bool {
  claim result == is_in_the_clear(box, taken)

  is_inside_room(box) and taken.all(area => box.is_apart_from(area))
}

fn is_inside_room(box: Rect) -> Bool {
  box.left >= 0.0 and box.right() <= room_width and box.top >= 0.0 and box.bottom() <= room_height
}

// It's kept apart from the code above, so that a slip can't change both.
spec fn is_in_the_clear(box: Rect, taken: [Rect]) -> Bool {
  (right, bottom) = (box.left + box.width, box.top + box.height)
  0.0 <= box.left
    and right <= 1200.0
    and 0.0 <= box.top
    and bottom <= 620.0
    and every area in taken {
      right < area.left
        or area.left + area.width < box.left
        or bottom < area.top
        or area.top + area.height < box.top
    }
}

test "words stay put, or go the shortest way out from over an area or from outside the room" {
  words = Rect { left: 500.0, top: 300.0, width: 200.0, height: 40.0 }
  sign = Rect { left: 560.0, top: 310.0, width: 70.0, height: 80.0 }
  expect nearest_clear(words, []) == words
  expect nearest_clear(words, [sign]) == Rect { ..words, top: 268.0 }
  expect nearest_clear(words, [Rect { ..sign, left: 690.0 }]) == Rect { ..words, left: 488.0 }
  expect nearest_clear(Rect { ..words, left: 1100.0, top: -9.0 }, [])
    == Rect { ..words, left: 1000.0, top: 0.0 }
  expect nearest_clear(words, [Rect { left: 0.0, top: 0.0, width: 1200.0, height: 620.0 }]) is none
}
