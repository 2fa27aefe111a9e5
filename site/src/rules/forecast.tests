import ../rooms/all { rooms }
import ../rooms/kit { exit_at, start_at, toy }
import ./game { Layout }
import ./helpers { try_toss }

// Plays a toss to its end, and compares that with its forecast.
fn play_as_forecast(edit game: Game, aim: Aim) {
  before = game.doll.layers()
  expected = forecast(game, aim)
  try_toss(edit game, aim)
  (layers, position) = (game.doll.layers(), game.doll.body.position)
  match expected.outcome {
    :stops => expect layers == before and position == expected.end and not game.is_won
    :leaves => expect layers == before and position == expected.end and game.is_won
    :puts_on(size) => expect size == before + 1 and layers == size and position == expected.end
    :never_settles => expect layers == before and position == expected.end and game.has_timed_out()
    :sheds(size) => expect size == before and layers < before
  }
}

test "each toss of each solution does what its forecast said" {
  room = rooms[each(0..rooms.size)]
  var game = Game(room.layout)
  for aim in room.solution { play_as_forecast(edit game, aim) }
}

test "any toss does what its forecast said" (room: u8, lead: u8, aim: Aim) {
  chosen = rooms[Int(room) % rooms.size]
  var game = Game(chosen.layout)
  for earlier in chosen.solution[..Int(lead) % chosen.solution.size] {
    play_as_forecast(edit game, earlier)
  }

  play_as_forecast(edit game, aim)
}

test "a toss that lasts over four seconds, by way of the drum, is followed to its end" {
  var game = Game(rooms[6].layout)
  play_as_forecast(edit game, Aim { lean: 55, strength: 100 })
}

test "the glimpse after a knock is of where she really goes next" {
  aim = Aim { lean: 20, strength: 100 }
  var game = Game(rooms[0].layout)
  expected = forecast(game, aim)
  game.toss(aim)
  while game.doll.layers() == 5 { _ = game.tick() }
  expect game.doll.body.position == expected.end and expected.onward.size == 9
  for dot in expected.onward {
    for _ in 0..9 { _ = game.tick() }
    expect game.doll.body.position == dot
  }
}

test "a toss into a well with a drum in it never settles, and runs out of time at 20 seconds" {
  var game = Game(Layout {
    start: start_at(200.0, base: 440.0),
    blocks: [
      toy(:books, 0.0, 300.0, 440.0),
      toy(:drum, 300.0, 150.0, 72.0),
      toy(:books, 450.0, 150.0, 440.0),
    ],
    exit: exit_at(1050.0, 4),
  })

  play_as_forecast(edit game, Aim { lean: 0, strength: 30 })
  expect not game.has_timed_out()
  into_well = Aim { lean: 30, strength: 70 }
  expect forecast(game, into_well).outcome == :never_settles
  play_as_forecast(edit game, into_well)
  expect game.ticks == 4800
}
