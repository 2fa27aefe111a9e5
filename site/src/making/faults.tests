import random
import ../rooms/all { rooms }
import ../rules/aim { Aim }
import ../rules/blocks { cabinet, fits }
import ../rules/game { Game }
import ../rules/geometry { Rect, vector }
import ../rules/sizes { radius }
import ./layouts { layout_of, plan_of }
import ./piece { Kind }
import ./samples { at, floor_with, well }

fn reasons(plan: Plan) -> List<Text> {
  var found = List<Text>()
  for index, piece in plan.pieces {
    found.push("{piece.name()}: {reason(piece, fault_of(plan, index) else continue)}")
  }

  found
}

const nothing_under = "Stands on nothing. It takes the floor or wood."

test "the twelve rooms are allowed as they are, and so are a bare floor and the well" {
  for room in rooms { expect reasons(plan_of(room.layout)) == [] }
  expect is_sound(plan.bare_floor) and is_sound(well())
}

test "pieces may touch each other and the walls, but not go one further" {
  for (x, y) in [(38, 0), (198, 0), (150, 96), (0, 556), (1136, 0), (798, 0), (900, 218)] {
    expect is_sound(floor_with([at(:cubes(1), x, y: y)]))
  }

  for (x, y) in [(39, 0), (197, 0), (150, 95)] {
    expect reasons(floor_with([at(:cubes(1), x, y: y)]))
      == ["Doll: Overlaps the cubes.", "Cubes: Overlaps her."]
  }

  for (x, y) in [(-1, 0), (0, -1), (0, 557), (1137, 0)] {
    expect reasons(floor_with([at(:cubes(1), x, y: y)])) == ["Cubes: Leaves the room."]
  }
}

test "nothing may be in an arch's gap, or above it, and the gap has to fit under the ceiling" {
  for y in [0, 596] {
    expect reasons(floor_with([at(:arch(4), 600), at(:toy(:shelf, 20, 24), 620, y: y)]))
      == ["Arch: Overlaps the shelf.", "Shelf: Overlaps the arch."]
  }

  high = at(:toy(:books, 100, 531), 590)
  expect is_sound(floor_with([high, at(:arch(4), 600, y: 531)]))
  expect reasons(floor_with([high, at(:arch(5), 600, y: 531)])) == ["Arch: Leaves the room."]
}

test "a piece stands on wood that's under its middle, and not on a cushion or a drum" {
  arch = at(:arch(2), 600, y: 64)
  for support in [at(:cubes(1), 572), at(:cubes(1), 636), at(:toy(:shelf, 99, 24), 600, y: 40)] {
    expect is_sound(floor_with([arch, support]))
  }

  for support in [
    at(:cubes(1), 571),
    at(:cubes(1), 637),
    at(:toy(:books, 99, 63), 600),
    at(:toy(:cushion, 99, 64), 600),
    at(:toy(:drum, 99, 64), 600),
  ] {
    expect reasons(floor_with([arch, support])) == ["Arch: {nothing_under}"]
  }
}

test "toys and bells may hang in the air, and nothing else may" {
  plan = Plan {
    pieces: [
      at(:doll, 150, y: 1),
      at(:cottage(4), 950, y: 100),
      at(:gate, 700, y: 1),
      at(:plate(1, 0), 400, y: 1),
      at(:bell(0), 400, y: 300),
      at(:toy(:drum, 99, 64), 200, y: 300),
    ],
  }

  expect reasons(plan) == ["Doll", "Cottage", "Gate", "Plate"].map(it => "{it}: {nothing_under}")
}

test "she can't start on a plate" {
  expect reasons(floor_with([at(:gate, 700), at(:plate(1, 0), 200)]))
    == ["Doll: She can't start on a plate.", "Plate: She can't start on a plate."]
}

test "a gate takes one to three switches, and a switch takes a gate" {
  with_bells = [0, 1, 3, 4].map(count => {
    reasons(
      floor_with([at(:gate, 700)] + List.filled_by(count, i => at(:bell(0), 300 + 50 * i, y: 99)))
    )
  })

  expect with_bells[0] == ["Gate: Has no switch. Add a plate or a bell."]
  expect with_bells[1] == [] and with_bells[2] == []
  expect with_bells[3] == ["Gate: Has more than three switches."]
  expect reasons(floor_with([at(:bell(each(none, some(0))), 300, y: 99)]))
    == ["Bell: Works no gate."]
}

// Pieces are put against each other, and kept whenever the plan stays sound.
fn draw_crowded_plan(edit rng: random.Rng) -> Plan {
  var plan = floor_with([at(:gate, 700), at(:bell(0), 600, y: 400)])
  for _ in 0..300 {
    (size, width, height) = (1 + rng.below(5), 1 + rng.below(200), 1 + rng.below(100))
    kinds: List<Kind> = [
      :doll,
      :toy(piece.Stuff.all[rng.below(4)], width, height),
      :toy(:shelf, width, height),
      :cubes(size),
      :arch(size),
      :plate(size, 0),
    ]
    kind = kinds[rng.below(kinds.size)]
    (beside, own) = (footprint(plan.pieces[rng.below(plan.pieces.size)]), footprint(at(kind, 0)))
    x = [beside.left - own.right, beside.left, beside.right - own.left][rng.below(3)]
    added = at(kind, x, y: [0, beside.bottom, beside.top][rng.below(3)])
    var pieces: List<Piece> = copy plan.pieces
    if kind == :doll { pieces[0] = added } else if pieces.size < 42 { pieces.push(added) }
    if is_sound(Plan { pieces }) { plan = Plan { pieces } }
  }

  plan
}

fn are_apart(one: Rect, other: Rect) -> Bool {
  min(one.right(), other.right()) <= max(one.left, other.left)
    or min(one.bottom(), other.bottom()) <= max(one.top, other.top)
}

// This measures the layout itself, so it doesn't rely on the footprints.
test "in a sound plan, she starts standing and off any plate, and nothing is ever in a block" {
  set_time_limit(2m)
  var rng = random.new(u64(each(0..20)))
  var game = Game(layout_of(draw_crowded_plan(edit rng)))
  solids = cabinet + game.blocks + game.gates.map(gate => gate.block())
  for index, block in solids {
    if index >= cabinet.size {
      expect solids[..index].all(it => are_apart(it.area, block.area))
    }
  }

  expect not fits(game.doll.body.position + vector(0.0, 0.5), 48.0, solids)
  expect fits(game.doll.body.position, 48.0, solids) and not game.is_at_exit()

  var still = copy game
  _ = still.tick()
  expect not still.switches().any(it => it.trigger != :bell and it.is_on)

  for _ in 0..5 {
    game.play_out(Aim { lean: rng.below(181) - 90, strength: 10 + rng.below(91) })
    now = cabinet + game.blocks + game.gates.map(gate => gate.block())
    expect fits(game.doll.body.position, game.doll.radius(), now)
    expect game.doll.nest.loose.all(shell => fits(shell.body.position, radius(shell.size), now))
  }
}
