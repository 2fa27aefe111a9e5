import ../rooms/all { rooms }
import ../rules/game { Game }
import ./samples { at, floor_with }

test "a copy of each of the twelve has just the original's layout" {
  room = rooms[each(0..rooms.size)]
  expect layout_of(plan_of(room.layout)) == room.layout
}

test "each piece is placed by its left side or its middle, and walls reach the ceiling" {
  layout = layout_of(floor_with([
    at(:cubes(2), 10, y: 30),
    at(:arch(3), 600),
    at(:gate, 700, y: 100),
    at(:plate(5, 0), 400),
    at(:bell(0), 540, y: 200),
  ]))
  expect layout.start.x == 150.0 and layout.exit.door.middle() == 950.0
  expect layout.blocks.map(block => block.area) == [
    Rect { left: 10.0, top: 462.0, width: 64.0, height: 128.0 },
    Rect { left: 600.0, top: 0.0, width: 72.0, height: 547.0 },
    Rect { left: 700.0, top: 0.0, width: 56.0, height: 384.0 },
  ]
  expect layout.gates[0].switches == [
    Switch { trigger: :plate(5), at: vector(400.0, 620.0) },
    Switch { trigger: :bell, at: vector(540.0, 420.0) },
  ]
}

test "each switch goes to its own gate, wherever it is in the plan" {
  plan = floor_with([at(:bell(1), 300), at(:gate, 700), at(:gate, 500), at(:plate(1, 0), 400)])
  expect layout_of(plan).gates.map(gate => (gate.doorway.left, gate.switches.map(it => it.at.x)))
    == [(700.0, [400.0]), (500.0, [300.0])]
}

test "she can start under a shelf that touches her head" {
  expect Game(layout_of(floor_with([at(:toy(:shelf, 300, 24), 0, y: 96)]))).can_toss()
}
