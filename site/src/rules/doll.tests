import ./blocks { Toy, cabinet, room_height }
import ./helpers { block, fly }
import ./sizes { clearance }

fn on_floor(x: F64) -> Doll { Doll(Body.resting_at(vector(x, room_height - 48.001))) }

test "a landing at 631 is soft, and one at 654 takes off a shell" {
  var doll = on_floor(300.0)
  expect fly(edit doll, 0, 82).is_empty() and doll.layers() == 5
  expect fly(edit doll, 0, 85) == ["knocked"] and doll.layers() == 4
}

test "only the speed into the surface counts" {
  var doll = on_floor(100.0)
  expect fly(edit doll, 45, 100).is_empty()
}

test "the smaller doll flies onward, and the shell stays behind" {
  var doll = on_floor(100.0)
  expect fly(edit doll, 25, 100) == ["knocked"]

  // The range of a toss is 770² × sin 50° / 1500 = 303.
  shell = doll.nest.loose[0].body.position
  expect shell.x.is_near(403.0, 3.0) and doll.body.position.x > shell.x + 120.0
}

test "a cushion takes the hardest landing" {
  var doll = on_floor(100.0)
  expect fly(edit doll, 20, 100, [block(:cushion, 250.0, 600.0, 200.0, 20.0)]).is_empty()
}

test "the baby has no shell to lose" {
  var doll = on_floor(300.0)
  expect fly(edit doll, 0, 100) == ["knocked"]
  for _ in 0..3 { expect fly(edit doll, 0, 100) == ["too_fast", "knocked"] }
  expect doll.layers() == 1
  expect fly(edit doll, 10, 100).is_empty() and doll.layers() == 1
}

test "shells that lie one inside another go back on one at a time" {
  var doll = on_floor(300.0)
  for _ in 0..4 { _ = fly(edit doll, 0, 100) }
  for layers in 2..=5 {
    expect fly(edit doll, 0, 50) == ["dressed"] and doll.layers() == layers
  }
}

test "a shell that jams in a gap comes off, and she shoots on through" {
  arch = block(:arch(4), 150.0, 0.0, 80.0, room_height - clearance(4))
  var doll = on_floor(100.0)
  expect fly(edit doll, 90, 100, [arch]) == ["knocked"] and doll.body.position.x > 230.0
}

test "she doesn't bounce back into a shell that has just come off, but can hop into it later" {
  var doll = on_floor(300.0)
  expect fly(edit doll, 0, 100) == ["knocked"]
  expect fly(edit doll, 0, 60) == ["dressed"]
  expect doll.layers() == 5 and doll.nest.loose.is_empty()
}

test "a fast drop doesn't put a shell on" {
  var doll = on_floor(300.0)
  _ = fly(edit doll, 0, 100)
  expect fly(edit doll, 0, 100)[..2] == ["too_fast", "knocked"] and doll.layers() == 3
}

test "a shell that's two sizes larger doesn't go on" {
  var doll = on_floor(300.0)
  _ = fly(edit doll, 0, 100)
  expect fly(edit doll, 10, 100) == ["knocked"] and doll.layers() == 3
  expect fly(edit doll, -40, 70) == ["too_big"] and doll.layers() == 3
}

test "a hard knock on her head takes a shell off, and a soft one doesn't" {
  // The shelf is 24 above her head, so she reaches it at 637 or at 645.
  (strength, layers) = each((90, 5), (91, 4))
  var doll = on_floor(300.0)
  _ = fly(edit doll, 0, strength, [block(:plank, 200.0, 480.0, 200.0, 20.0)])
  expect doll.layers() == layers
}

test "a jam against a cushion or a drum takes nothing off" {
  lintel = block(each(Toy.cushion, Toy.drum), 150.0, 0.0, 80.0, room_height - clearance(4))
  var doll = on_floor(100.0)
  expect fly(edit doll, 90, 100, [lintel]).is_empty() and doll.body.position.x < 150.0
}

// She lands at 706, and meets the side first or second in the same tick.
test "a hard landing takes a shell off, even if she hits something soft faster in the same tick" {
  side = block(each(Toy.cushion, Toy.drum), 0.0, 400.0, 100.0, 220.0)
  var doll = Doll(Body.resting_at(each(vector(148.5, 571.0), vector(153.0, 571.9))))
  doll.body.launch(vector(-1300.0, 700.0))
  expect doll.advance(cabinet + [side]) is some(:knocked(_)) and doll.layers() == 4
}

test "a drum throws a smaller doll faster, and takes nothing off" {
  (knocks, speed) = each((0, 1001.0), (1, 1079.0), (3, 1300.0))
  var doll = on_floor(300.0)
  for _ in 0..knocks { _ = fly(edit doll, 0, 100) }
  doll.body = Body.resting_at(vector(660.0, 559.0 - doll.radius()))
  doll.body.launch(vector(0.0, 900.0))
  _ = doll.advance([block(:drum, 600.0, 560.0, 120.0, 60.0)])
  expect doll.body.velocity.y.is_near(-speed, 0.001) and doll.layers() == 5 - knocks
}

// She meets the floor at 906 and the wall at 700, in the same tick.
test "a hard landing right in a corner takes off one shell" {
  var doll = Doll(Body.resting_at(vector(48.5, 571.5)))
  doll.body.launch(vector(-700.0, 900.0))
  for _ in 0..1000 { _ = doll.advance(cabinet) }
  expect doll.layers() == 4
}

// A doll who has already left her outer shells at the far end of the room, and is put down at `at`.
fn wearing(layers: Layers, at: Vector) -> Doll {
  var doll = on_floor(1100.0)
  while doll.layers() > layers { _ = fly(edit doll, 0, 100) }
  doll.body = Body.resting_at(at)
  doll
}

// She starts just short of both the floor and a wall, whose gap is too small for her or isn't
// there. Whatever she does next is too slow for another knock, apart from meeting the cushion.
test "one bang never takes two shells, whatever her size, her speed and the gap" {
  layers: Layers = each(3, 4, 5)
  (reach, backstop) = (radius(layers), block(:cushion, 700.0, 0.0, 50.0, room_height))
  for gap in 0..16 * (layers + 1) by 8 {
    wall = block(:plank, 300.0, 0.0, 72.0, room_height - F64(gap))
    overhang = max(F64(gap) - reach, 0.0)
    distance = (reach * reach - overhang * overhang).sqrt()
    ready = wearing(layers, vector(299.9 - distance, room_height - reach - 0.1))
    solids = cabinet + [wall, backstop]
    for across in 0..=1100 by 100 {
      for down in -600..=1100 by 100 {
        var doll = copy ready
        doll.body.launch(vector(F64(across), F64(down)))
        for _ in 0..60 { _ = doll.advance(solids) }
        expect doll.layers() >= layers - 1
        if down >= 700 { expect doll.layers() == layers - 1 }
      }
    }
  }
}

// She lands at 700 and meets the wall at 800, which takes the next size down 12 or 18 ticks.
test "a wall takes a second shell once the knock on the floor is over" {
  (x, layers) = each((80.0, 4), (100.0, 3))
  var doll = wearing(5, vector(x, 571.5))
  doll.body.launch(vector(-800.0, 700.0))
  for _ in 0..1000 { _ = doll.advance(cabinet) }
  expect doll.layers() == layers
}
