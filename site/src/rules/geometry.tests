const box = Rect { left: 10.0, top: 20.0, width: 30.0, height: 40.0 }

test "a point's offset is from the nearest side or corner" {
  expect box.offset_of(vector(25.0, 5.0)) == vector(0.0, -15.0)
  expect box.offset_of(vector(43.0, 64.0)) == vector(3.0, 4.0)
  expect box.offset_of(vector(25.0, 30.0)) == vector(0.0, 0.0)
}

test "a circle that only touches a corner is clear of it" {
  expect box.is_clear_of(vector(43.0, 64.0), 5.0)
  expect not box.is_clear_of(vector(43.0, 64.0), 5.1)
}
