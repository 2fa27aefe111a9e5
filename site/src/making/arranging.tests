import ./faults { is_sound }
import ./plan { bare_floor }
import ./samples { at, floor_with }

test "one of each piece finds a clear place on a bare floor, and the switches find the gate" {
  var plan = bare_floor
  for piece in new_pieces[5..] + new_pieces[..2] + new_pieces[4..5] {
    plan = with_added(plan, piece)
  }

  expect is_sound(plan) and plan.pieces[2] == at(:arch(4), 600) and plan.switches_of(0).size == 2
}

test "a new switch works the gate that has fewest, and a new gate takes only unwired switches" {
  plan = floor_with([at(:gate, 300), at(:bell(0), 400, y: 99), at(:bell(none), 500, y: 99)])
  with_gate = with_added(plan, at(:gate, 0))
  expect with_gate.pieces.filter_map(it => it.gate()) == [0, 1]
  with_bell = with_added(without(with_gate, 4), at(:bell(none), 0, y: 200))
  expect with_bell.pieces.filter_map(it => it.gate()) == [0, 1]
}

test "removing a gate leaves every other switch with the gate that it had" {
  gates = [at(:gate, 300), at(:gate, 400), at(:gate, 500)]
  plan = floor_with(gates + [at(:bell(0), 1), at(:plate(3, 1), 2), at(:bell(2), 3)])
  expect without(plan, 3)
    == floor_with([gates[0], gates[2], at(:bell(0), 1), at(:plate(3, none), 2), at(:bell(1), 3)])
}

test "there's room for 40 pieces and three gates, even when the floor is full" {
  var plan = bare_floor
  while can_add(plan, :gate) { plan = with_added(plan, at(:gate, 0)) }
  expect plan.pieces.size == 5
  while can_add(plan, :cubes(1)) { plan = with_added(plan, at(:cubes(1), 0)) }
  expect plan.pieces.size == 42
}
