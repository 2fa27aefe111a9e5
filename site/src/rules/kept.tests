import ../rooms/all { rooms }
import ../rooms/kit { tosses }
import ./blocks { Block }
import ./geometry { Rect }
import ./helpers { play }

fn after(layout: Layout, aims: [(Int, Int)]) -> Game {
  var game = Game(layout)
  for (lean, strength) in aims { play(edit game, lean, strength) }
  game
}

// It goes by way of the text that the browser would keep.
fn come_back(layout: Layout, game: Game) -> Game {
  resume(layout, Kept.of(game).map(kept => json.decode<Kept>(json.encode(kept))))
}

test "every stage of every solution comes back exactly, and the win comes back as the start" {
  room = rooms[each(0..rooms.size)]
  var game = Game(room.layout)
  for aim in room.solution {
    expect come_back(room.layout, game) == game
    play(edit game, aim.lean, aim.strength)
  }

  expect game.is_won and come_back(room.layout, game) == Game(room.layout)
}

// It follows the solution for a while first, to reach the far parts of a room.
test "any unfinished game comes back exactly" (room: u8, lead: u8, aims: [Aim]) {
  set_time_limit(2m)
  chosen = rooms[Int(room) % rooms.size]
  var game = Game(chosen.layout)
  for aim in chosen.solution[..Int(lead) % chosen.solution.size] + aims {
    play(edit game, aim.lean, aim.strength)
  }

  expect come_back(chosen.layout, game) == if game.is_won { Game(chosen.layout) } else { game }
}

test "kept tosses that win, go on after a win, or end somewhere else are dropped" {
  layout = rooms[0].layout
  kept = Kept.of(after(layout, [(20, 100)])) else panic("it wasn't kept")
  expect resume(layout, kept).tosses == 1
  for aims in [[(20, 100), (85, 95)], [(20, 100), (85, 95), (0, 50)], [(25, 100)], []] {
    expect resume(layout, Kept { ..kept, aims: tosses(aims) }) == Game(layout)
  }
}

test "a game is dropped if it's from another room, or its bell has since been moved" {
  layout = rooms[5].layout
  kept = Kept.of(after(layout, [(-15, 95), (-75, 70)]))
  var changed = layout
  changed.gates[0].switches[0].at.y = 50.0
  expect resume(layout, kept).tosses == 2
  expect resume(changed, kept) == Game(changed)
  expect resume(rooms[0].layout, kept) == Game(rooms[0].layout)
}

test "a game comes back with just as many of Show me's tosses" {
  layout = rooms[1].layout
  var game = after(layout, [(-75, 95), (-75, 90), (55, 80)])
  game.mark_shown(each(0..4))
  expect come_back(layout, game) == game
}

test "a game that was kept before anyone could take over is the player's own" {
  layout = rooms[0].layout
  game = after(layout, [(0, 30)])
  text = `{"aims":[{"lean":0,"strength":30}],"places":[[230.0,572.0]],"switches":[]}`
  expect resume(layout, json.decode<Kept>(text)) == game and not game.is_helped()
}

test "a game is dropped if it has more of Show me's tosses than it has tosses" {
  layout = rooms[0].layout
  kept = Kept.of(after(layout, [(20, 100)])) else panic("it wasn't kept")
  expect resume(layout, Kept { ..kept, shown: 1 }).is_helped()
  expect resume(layout, Kept { ..kept, shown: 2 }) == Game(layout)
}

test "a toss that never ends is given up" {
  floor = Rect { left: 0.0, top: 600.0, width: 1200.0, height: 20.0 }
  var layout = Layout { ..rooms[0].layout, blocks: [Block { toy: :drum, area: floor }] }
  layout.start.y = 500.0
  layout.exit.wanted = 1
  expect replay(layout, tosses([(0, 50)])) is none
}

test "a kept game of thousands of tosses comes back, and one too long to play in time is dropped" {
  set_time_limit(2m)
  layout = rooms[0].layout
  kept = Kept.of(after(layout, [(0, 80)])) else panic("it wasn't kept")
  for (count, kept_count) in [(2000, 2000), (200_000, 0)] {
    expect resume(layout, Kept { ..kept, aims: List.filled(count, kept.aims[0]) }).tosses
      == kept_count
  }
}
