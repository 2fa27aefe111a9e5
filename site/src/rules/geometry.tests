const box = Rect { left: 10.0, top: 20.0, width: 30.0, height: 40.0 }

test "a point's offset is from the nearest side or corner" {
  expect box.offset_of(vector(25.0, 5.0)) == vector(0.0, -15.0)
  expect box.offset_of(vector(43.0, 64.0)) == vector(3.0, 4.0)
  expect box.offset_of(vector(25.0, 30.0)) == vector(0.0, 0.0)
}

test "a circle that only touches a corner is clear of it" {
  expect box.is_clear_of(vector(43.0, 64.0), 5.0)
  expect not box.is_clear_of(vector(43.0, 64.0), 5.1)
}

// With whole numbers throughout, the box's nearest point is one of those that are tried.
test "a circle is clear of a box just when it reaches none of the box's points" {
  small = Rect { left: 10.0, top: 20.0, width: 3.0, height: 4.0 }
  for x in 3..=20 {
    for y in 13..=31 {
      is_reached = [10, 11, 12, 13].any(
        across => [20, 21, 22, 23, 24].any(down => (x - across).pow(2) + (y - down).pow(2) < 25)
      )

      expect small.is_clear_of(vector(F64(x), F64(y)), 5.0) == not is_reached
    }
  }
}

test "two boxes that only touch aren't apart" {
  (across, down) = each((30.0, 0.0), (-30.0, 0.0), (0.0, 40.0), (0.0, -40.0))
  for (share, is_apart) in [(1.0, false), (1.01, true)] {
    other = Rect { ..box, left: box.left + share * across, top: box.top + share * down }
    expect box.is_apart_from(other) == is_apart
  }
}
