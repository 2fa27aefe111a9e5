import ../rules/aim { Aim }
import ../rules/blocks { Block, cabinet, fits }
import ../rules/body { ticks_a_second }
import ../rules/game { Game }
import ../rules/geometry { Vector, vector }
import ../rules/sizes { Layers, radius }

fn solids_of(game: Game) -> List<Block> {
  cabinet + game.blocks + game.gates.map(gate => gate.block())
}

// Whether a circle couldn't go a little lower.
fn is_lying(center: Vector, size: Layers, game: Game) -> Bool {
  not fits(center + vector(0.0, 0.5), radius(size), solids_of(game))
}

fn expect_nothing_in_mid_air(game: Game) {
  expect game.is_won or is_lying(game.doll.body.position, game.doll.layers(), game)
  expect game.doll.nest.loose.all(shell => is_lying(shell.body.position, shell.size, game))
}

// Plays one toss to its end. It checks at every tick that nothing is inside a block or a gate, and
// that a player could tell each knock from the last, and at the end that everything lies on
// something.
fn play(edit game: Game, aim: Aim) {
  var last_knock = -ticks_a_second
  game.toss(aim)
  for tick in 0..15 * ticks_a_second {
    if not game.is_moving() { return expect_nothing_in_mid_air(game) }
    if game.tick() is some(:knocked(_)) {
      expect tick - last_knock > ticks_a_second / 16
      last_knock = tick
    }

    solids = solids_of(game)
    expect fits(game.doll.body.position, game.doll.radius(), solids)
    for shell in game.doll.nest.loose {
      expect fits(shell.body.position, radius(shell.size), solids)
    }
  }

  panic("the toss was still going after 15 seconds")
}

test "every room's solution wins at its last toss, within par" {
  room = rooms[each(0..rooms.size)]
  var game = Game(room.layout)
  for aim in room.solution { play(edit game, aim) }
  expect game.is_won
    and game.tosses == room.solution.size
    and room.par is some(par)
    and game.tosses <= par
}

test "every room has a gap that she starts too large for" {
  for room in rooms {
    expect room.layout.blocks.any(block => block.toy is :arch(size) and size < 5)
  }
}

// It follows the solution for a while first, to reach the far parts of a room.
test "any toss comes to rest, and nothing is ever inside a block" (
  room: u8,
  lead: u8,
  aims: [Aim],
) {
  set_time_limit(2m)
  chosen = rooms[Int(room) % rooms.size]
  var game = Game(chosen.layout)
  for aim in chosen.solution[..Int(lead) % chosen.solution.size] { play(edit game, aim) }
  for aim in aims { play(edit game, aim) }
}

test "every gate has a wall above it to slide into" {
  for room in rooms {
    for gate in room.layout.gates {
      above = vector(gate.doorway.middle(), gate.doorway.top - gate.doorway.height)
      expect room.layout.blocks.any(
        it => it.area.has(above) and it.area.bottom() == gate.doorway.top
      )
    }
  }
}

fn after(room: Room, aims: [(Int, Int)]) -> Game {
  var game = Game(room.layout)
  for aim in kit.tosses(aims) { play(edit game, aim) }
  game
}

test "a hard knock on her head, under The Low Arch, takes a shell off" {
  expect after(first_lessons.low_arch, [(25, 100)]).doll.layers() == 4
  expect after(first_lessons.low_arch, [(25, 100), (30, 100)]).doll.layers() == 3
}

test "a hard knock in the corner of Smaller Still takes a shell off" {
  expect after(first_lessons.smaller_still, [(-90, 95)]).doll.layers() == 4
}

test "a near miss of the bell in Dress Up Again leaves the gate shut" {
  game = after(switches.dress_up_again, [(0, 95), (-70, 90)])
  expect not game.switches()[0].is_on and game.gates[0].lift == 0
}

// Generated aims are often weak, and these reach the walls, the ceiling and the corners.
test "a strong toss in any direction, from any stage of a solution, leaves everything lying down" {
  set_time_limit(2m)
  room = rooms[each(0..rooms.size)]
  var game = Game(room.layout)
  for step in room.solution {
    for lean in -90..=90 by 15 {
      var trial = copy game
      play(edit trial, Aim { lean, strength: 100 })
    }

    play(edit game, step)
  }
}

// This measures each gap in the room itself, so it doesn't rely on how `arch` builds one.
test "every arch lets through the size that it shows, and no larger one" {
  room = rooms[each(0..rooms.size)]
  solids = cabinet + room.layout.blocks
  for block in room.layout.blocks {
    :arch(size) = block.toy else continue
    (x, underside) = (block.area.middle(), block.area.bottom())
    floor = solids
        .filter(it => it.area.left <= x <= it.area.right() and it.area.top > underside)
        .map(it => it.area.top)
        .min()
      else panic("it has no floor")
    expect floor - underside == [41.0, 57.0, 73.0, 89.0][size - 1]
    expect 2.0 * radius(size) < floor - underside < 2.0 * radius(size + 1)

    // There's no way over it either.
    expect not fits(vector(x, block.area.top - 1.0), 0.5, solids)
  }
}

test "every plate is set level into the top of something" {
  room = rooms[each(0..rooms.size)]
  solids = cabinet + room.layout.blocks
  for switch in Game(room.layout).switches().filter(it => it.trigger != :bell) {
    expect solids.any(it => it.area.top == switch.at.y and it.area.has(switch.at))
  }
}

test "every room starts with her standing, its gates shut and its switches off" {
  game = Game(rooms[each(0..rooms.size)].layout)
  expect_nothing_in_mid_air(game)
  expect game.can_toss() and game.gates.all(gate => gate.lift == 0 and not gate.switches.is_empty())
  expect game.switches().all(switch => not switch.is_on)
}

test "no two rooms share a title, since scores are kept by title" {
  expect Set.of(rooms.map(room => room.title)).size == 12
}

test "jamming in the first arch of Smaller Still takes off one shell" {
  expect after(first_lessons.smaller_still, [(-75, 95), (56, 80)]).doll.layers() == 4
  expect after(first_lessons.smaller_still, [(-75, 95), (56, 80), (47, 100)]).doll.layers() == 3
}

test "landing at the foot of an arch in There and Back takes off one shell" {
  expect after(puzzles.there_and_back, [(-85, 97), (-35, 84), (57, 38)]).doll.layers() == 5
  expect after(puzzles.there_and_back, [(-85, 97), (-35, 84), (57, 38), (-9, 100)]).doll.layers()
    == 4
}

// These speak of knocks only to warn of them. Any other words on knocks have to be judged, and
// listed here.
const warnings = ["Each hard knock takes off one shell, and walls count too. Don't overdo it."]

test "while she wears what the exit wants, no tip speaks of a spare shell or suggests a knock" {
  for room in rooms {
    tip = room.tip_for(room.layout.exit.wanted)
    is_about_shedding = ["spare", "knock", "hard"].any(word => tip.lower_ascii().contains(word))
    expect not is_about_shedding or warnings.any(it => it == tip)
  }
}
