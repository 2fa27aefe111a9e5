test "a pull gives a lean and a strength" {
  expect Aim.from_pull(vector(0.3, -0.4)) == Aim { lean: 37, strength: 50 }
  expect Aim.from_pull(vector(-2.0, -2.0)) == Aim { lean: -45, strength: 100 }
  expect Aim.from_pull(vector(0.05, 0.0)) is none
}

test "a pull that would send her downward skims her along the floor" {
  expect Aim.from_pull(vector(0.3, 0.4)) == Aim { lean: 90, strength: 50 }
  expect Aim.from_pull(vector(-0.3, 0.4)) == Aim { lean: -90, strength: 50 }
}

test "a nudge stops at the limits" {
  expect Aim { lean: -88, strength: 97 }.nudged(-5, 5) == Aim { lean: -90, strength: 100 }
}
