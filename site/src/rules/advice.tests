import ./aim { Aim }
import ./game { Exit, Layout }
import ./gate { Gate, Switch }
import ./geometry { Rect, vector }
import ./helpers { play }
import ./sizes { Layers }

// She starts at x = 300, and is tossed straight up hard enough to lose a shell each time.
fn after_knocks(knocks: Int, exit_x: F64, wanted: Layers, gates: [Gate] = []) -> Text? {
  door = Rect { left: exit_x - 40.0, top: 500.0, width: 80.0, height: 120.0 }
  var game =
    Game(Layout { start: vector(300.0, 571.999), blocks: [], gates, exit: Exit { door, wanted } })
  for _ in 0..knocks { play(edit game, 0, 100) }
  advice(game)
}

test "a doll that's too large is only told so at the exit" {
  expect after_knocks(1, 900.0, 1) is none
  expect after_knocks(1, 300.0, 1) == "She has 4 layers, and the exit wants 1. Knock off 3 more."
}

test "a doll that's too small is told the next shell, unless there's still a bell to ring" {
  expect after_knocks(4, 900.0, 4)
    == "She has 1 layer, and the exit wants 4. Drop her gently into shell 2 to put it back on, or undo."

  doorway = Rect { left: 700.0, top: 480.0, width: 40.0, height: 140.0 }
  gate = Gate { doorway, switches: [Switch { trigger: :bell, at: vector(50.0, 500.0) }] }
  expect after_knocks(4, 900.0, 4, [gate]) is none
}

// She has four layers and stands at x = 300, and the exit at x = 400 wants five.
fn small_with_bell_at(bell_x: F64) -> Game {
  doorway = Rect { left: 700.0, top: 480.0, width: 40.0, height: 140.0 }
  gate = Gate { doorway, switches: [Switch { trigger: :bell, at: vector(bell_x, 500.0) }] }
  exit = Exit { door: Rect { left: 360.0, top: 500.0, width: 80.0, height: 120.0 }, wanted: 5 }
  var game = Game(Layout { start: vector(300.0, 571.999), blocks: [], gates: [gate], exit })
  play(edit game, 0, 100)
  game
}

const dress_again =
  "She has 4 layers, and the exit wants 5. Drop her gently into shell 5 to put it back on, or undo."

test "a bell that has rung doesn't hold the advice back" {
  expect advice(small_with_bell_at(300.0)) == dress_again
}

test "a bell that hasn't rung holds the advice back only until she stops at the exit" {
  var game = small_with_bell_at(50.0)
  game.toss(Aim { lean: 90, strength: 48 })
  while game.is_moving() {
    expect advice(game) is none
    _ = game.tick()
  }

  expect game.is_at_exit() and advice(game) == dress_again
}
