import ./samples { at }

fn can_read(pieces: List<Piece>) -> Bool {
  json.try_decode<Plan>(`{"pieces":` + json.encode(pieces) + "}") is not none
}

test "a plan has her and the cottage once each, and up to 40 pieces, of which three are gates" {
  (doll, cottage) = (at(:doll, 150), at(:cottage(4), 950))
  (cube, gate) = (at(:cubes(1), 0), at(:gate, 0))
  expect can_read([doll, cottage] + List.filled(37, cube) + List.filled(3, gate))
  expect not can_read([doll, cottage] + List.filled(41, cube))
  expect not can_read([doll, cottage] + List.filled(4, gate))
  expect not can_read([]) and not can_read([doll]) and not can_read([cottage, doll])
  expect not can_read([doll, cottage, doll]) and not can_read([doll, cottage, cottage])
}
