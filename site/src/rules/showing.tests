import ../rooms/all { rooms }

// It's the game, but for whose tosses they were.
fn unmarked(take game: Game) -> Game {
  game.mark_shown(0)
  game
}

test "at every tick of every solution, taking over gives the last stop, which plays on the same" {
  set_time_limit(2m)
  room = rooms[each(0..rooms.size)]
  var game = Game(room.layout), stops = List<Game>()
  var showing = Showing { own_game: game, own_aim: room.solution[0], solution: room.solution }
  for index, aim in room.solution {
    expected = Handover { game, aim, earlier: stops }
    expect showing.hand_over(game) == expected and game.shown == index
    stops.push(game)

    var taken = expected.game
    taken.toss(aim)
    showing.toss(edit game, aim)
    while game.is_moving() and not game.is_won {
      expect showing.hand_over(game) == expected
      expect taken.tick() == game.tick() and unmarked(taken) == unmarked(game)
    }

    expect taken.shown == index
  }

  expect game.is_won
}
