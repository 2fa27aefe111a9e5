import ./blocks { room_height }
import ./gate { Switch, Trigger, ticks_to_lift }
import ./geometry { vector }
import ./helpers { play }

// She starts at x = 300. There's a gate at x = 700, and the exit is behind it.
fn gated(switches: List<Switch>, wanted: Layers = 4) -> Game {
  wall = Block { toy: :plank, area: Rect { left: 700.0, top: 0.0, width: 40.0, height: 480.0 } }
  doorway = Rect { left: 700.0, top: 480.0, width: 40.0, height: 140.0 }
  door = Rect { left: 800.0, top: 500.0, width: 80.0, height: 120.0 }
  Game(Layout {
    start: vector(300.0, room_height - 48.001),
    blocks: [wall],
    gates: [Gate { doorway, switches }],
    exit: Exit { door, wanted },
  })
}

fn switch_at(x: F64, trigger: Trigger) -> Switch { Switch { trigger, at: vector(x, room_height) } }

fn is_open(game: Game) -> Bool { game.gates[0].lift == ticks_to_lift }

test "she holds a plate down herself, but the gate falls before she can reach it" {
  var game = gated([switch_at(400.0, :plate(1))], wanted: 5)
  play(edit game, 90, 50)
  expect is_open(game)
  play(edit game, 75, 100)
  expect not is_open(game) and game.doll.body.position.x < 700.0 and not game.is_won
}

test "a shell holds a plate down, and lets it up when she puts the shell back on" {
  var game = gated([switch_at(300.0, :plate(5))])
  play(edit game, 0, 100)
  play(edit game, -90, 50)
  expect is_open(game) and game.doll.layers() == 4
  play(edit game, 20, 63)
  expect game.doll.layers() == 5
  play(edit game, -90, 50)
  expect not is_open(game)
}

test "a heavy plate ignores a smaller shell" {
  least: Layers = each(4, 5)
  var game = gated([switch_at(185.0, :plate(least))])
  play(edit game, 0, 100)
  play(edit game, -90, 50)
  play(edit game, 0, 100)
  expect game.doll.layers() == 3 and is_open(game) == (least == 4)
}

test "a gate with two switches needs both" {
  var game = gated([switch_at(300.0, :plate(1)), switch_at(100.0, :bell)])
  play(edit game, 0, 100)
  expect not is_open(game)
  play(edit game, -90, 65)
  expect is_open(game)
}

test "a bell stays rung, and the exit takes only the number of layers that it asks for" {
  wanted: Layers = each(4, 5)
  var game = gated([switch_at(400.0, :bell)], wanted: wanted)
  play(edit game, 90, 80)
  play(edit game, 90, 85)
  expect is_open(game) and game.is_at_exit() and game.is_won == (wanted == 5)
}

test "a gate waits for whoever is under it" {
  var game = gated([switch_at(300.0, :plate(1))])
  play(edit game, 0, 100)
  play(edit game, 90, 95)
  game.gates[0].switches[0].at.x = 50.0
  for _ in 0..100 { _ = game.tick() }
  expect is_open(game)
  play(edit game, -90, 60)
  expect not is_open(game)
}

test "a toss in mid-air, or after she has left, is ignored" {
  var game = gated([switch_at(300.0, :plate(1))])
  game.toss(Aim { lean: 0, strength: 100 })
  _ = game.tick()
  play(edit game, 90, 100)
  expect game.tosses == 1 and game.doll.body.position.x == 300.0
  play(edit game, 90, 95)
  play(edit game, 90, 60)
  play(edit game, -90, 100)
  expect game.is_won and game.tosses == 3
}

test "sliding over a plate doesn't press it" {
  var game = gated([switch_at(400.0, :plate(1))])
  game.toss(Aim { lean: 90, strength: 80 })
  while game.is_moving() {
    _ = game.tick()
    expect game.gates[0].lift == 0
  }

  expect game.doll.body.position.x > 500.0
}

test "resting under a plate that's on a shelf doesn't press it" {
  var game = gated([Switch { trigger: :plate(1), at: vector(300.0, 400.0) }])
  play(edit game, 0, 20)
  expect not is_open(game)
}

test "a shell that comes off as she gets home still falls to the floor" {
  door = Rect { left: 250.0, top: 0.0, width: 100.0, height: 620.0 }
  shelf = Block { toy: :plank, area: Rect { left: 200.0, top: 480.0, width: 200.0, height: 20.0 } }
  var game =
    Game(Layout { start: vector(300.0, 571.999), blocks: [shelf], exit: Exit { door, wanted: 4 } })
  play(edit game, 0, 100)
  expect game.is_won and game.doll.body.position.y.is_near(548.0, 0.01)
  expect game.doll.nest.loose[0].body.position.y.is_near(572.0, 0.01)
}
