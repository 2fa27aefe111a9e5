import ./blocks { Toy, cabinet, room_height }
import ./helpers { block }

const ball = Build { radius: 20.0, bounciness: 0.3 }

data Run { body: Body, impacts: List<Impact> }

// Runs until the body rests, and keeps the impacts that are more than its own weight.
fn run(from: Vector, velocity: Vector, blocks: [Block] = [], build: Build = ball) -> Run {
  var body = Body.resting_at(from), impacts = List<Impact>()
  solids = cabinet + blocks
  body.launch(velocity)
  for _ in 0..20 * ticks_a_second {
    if body.advance(build, solids) is some(impact) and impact.speed > 50.0 { impacts.push(impact) }
    if body.is_resting() { return Run { body, impacts } }
  }

  panic("the body never came to rest")
}

test "a drop of 300 lands at the speed that gravity gives, and rests on the floor" {
  Run { body, impacts } = run(vector(100.0, 300.0), vector(0.0, 0.0))

  // The square root of 2 × 1500 × 300 is 949.
  expect impacts[0].speed.is_near(949.0, 7.0)
  expect impacts[1].speed.is_near(0.3 * 949.0, 9.0)
  expect body.position.x == 100.0 and body.position.y.is_near(room_height - 20.0, 0.01)
}

test "a body doesn't rest at the top of a straight toss" {
  expect run(vector(100.0, 599.0), vector(0.0, -500.0)).body.position.y.is_near(600.0, 0.01)
}

test "a slide crosses the seam between two blocks, and friction stops it" {
  floor = [block(:books, 0.0, 500.0, 200.0, 120.0), block(:cubes, 200.0, 500.0, 400.0, 120.0)]
  Run { body, impacts } = run(vector(100.0, 479.999), vector(600.0, 0.0), floor)

  // It slows by 750 a second, so it goes 600² / 1500 = 240.
  expect impacts.is_empty() and body.position.x.is_near(340.0, 3.0)
}

test "felt gives no bounce" {
  cushion = block(:cushion, 50.0, 580.0, 100.0, 40.0)
  expect run(vector(100.0, 100.0), vector(0.0, 0.0), [cushion]).impacts.map(it => it.material)
    == [:felt]
}

test "a body slips off a corner" {
  ledge = block(:plank, 0.0, 300.0, 200.0, 20.0)
  expect run(vector(208.0, 270.0), vector(0.0, 0.0), [ledge]).body.position.y > 590.0
}

test "no speed gets a body along a gap that's too small" {
  speed = each(100.0, 600.0, 1500.0)
  lintel = block(:plank, 125.0, 0.0, 100.0, room_height - 39.0)
  Run { body, impacts } = run(vector(115.0, 599.999), vector(speed, 0.0), [lintel])
  expect impacts[0].is_jam and body.position.x < 125.0
}

test "a body rests in the mouth of a hole that's too small" {
  sides = [block(:plank, 0.0, 300.0, 85.0, 20.0), block(:plank, 115.0, 300.0, 85.0, 20.0)]
  expect run(vector(100.0, 200.0), vector(0.0, 0.0), sides).body.position.y < 300.0
}

test "a drum throws off even a body that drops straight onto it" {
  drum = block(:drum, 300.0, 560.0, 120.0, 60.0)
  lively = Build { ..ball, drum_speed: 900.0 }
  expect run(vector(360.0, 500.0), vector(0.0, 0.0), [drum], lively).body.position.x > 420.0
  expect run(vector(360.0, 500.0), vector(0.0, 0.0), [drum]).body.position.x == 360.0
}

// What a body hits in one tick, during which gravity adds 6.25 to its downward speed.
fn hit(from: Vector, velocity: Vector, blocks: [Block]) -> Impact {
  var body = Body.resting_at(from)
  body.launch(velocity - vector(0.0, 6.25))
  body.advance(ball, cabinet + blocks) else panic("it hit nothing")
}

test "every side and corner of a block gives an impact, at the speed that went into it" {
  (x, y) = (each(-1.0, 0.0, 1.0), each(-1.0, 0.0, 1.0))
  normal = vector(x, y).normalize() else return
  (toy, material) = each((Toy.books, Material.wood), (:cushion, :felt), (:drum, :drumskin))
  surface = vector(350.0, 350.0) + vector(x, y) * 50.0
  velocity = normal * -700.0
  impact = hit(surface + normal * 21.0, velocity, [block(toy, 300.0, 300.0, 100.0, 100.0)])
  expect impact.material == material and not impact.is_jam
  expect impact.speed.is_near(700.0, 0.001) and (impact.normal - normal).length() < 0.001
}

// It meets the wall first if it starts 0.1 from it, and the ceiling first if it starts 2 from it.
test "a corner's impact is the harder of its two, whichever comes first" {
  from = each(vector(20.1, 21.5), vector(22.0, 20.1))
  (velocity, normal) =
    each((vector(-700.0, -600.0), vector(1.0, 0.0)), (vector(-600.0, -700.0), vector(0.0, 1.0)))

  impact = hit(from, velocity, [])
  expect impact.speed.is_near(700.0, 0.001) and (impact.normal - normal).length() < 0.001
}

test "a jam counts as what the body ran into, at the body's whole speed" {
  (above, below, material) = each(
    (Toy.books, Toy.plank, Material.wood),
    (:books, :cushion, :wood),
    (:cushion, :plank, :felt),
    (:drum, :plank, :drumskin),
    (:drum, :drum, :drumskin),
  )

  gap = [block(above, 125.0, 0.0, 100.0, 465.0), block(below, 0.0, 500.0, 300.0, 20.0)]
  impact = hit(vector(111.0, 479.999), vector(700.0, 0.0), gap)
  expect impact.is_jam and impact.material == material and impact.speed == 700.0
}

// The corners are 39.9 apart, and one tick would carry the body just past the narrowest point.
test "a jam between two cushions is felt, even if neither is met head on" {
  gap = [block(:cushion, 0.0, 200.0, 100.0, 100.0), block(:cushion, 128.2, 328.2, 100.0, 100.0)]
  impact = hit(vector(112.0, 316.2), vector(700.0, -700.0), gap)
  expect impact.is_jam and impact.material == :felt
}

// It's slow for a few ticks at the top of each of some twenty bounces.
test "a body that bounces for a long time still rests on the floor" {
  bouncy = Build { ..ball, bounciness: 0.85 }
  expect run(vector(400.0, 100.0), vector(0.0, 0.0), [], bouncy).body.position.y
    .is_near(600.0, 0.01)
}

test "a drum throws a body up at its own speed, and keeps the way that it was going" {
  (across, onward) = each((-300.0, -300.0), (-20.0, -110.0), (20.0, 110.0), (300.0, 300.0))
  var body = Body.resting_at(vector(360.0, 539.0))
  body.launch(vector(across, 400.0))
  _ = body.advance(Build { ..ball, drum_speed: 900.0 }, [block(:drum, 300.0, 560.0, 120.0, 60.0)])
  expect body.velocity == vector(onward, -900.0)
}

test "a cushion's side gives no bounce, and a drum's bounces as wood does" {
  (toy, back) = each((Toy.cushion, 0.0), (:drum, -150.0), (:books, -150.0))
  var body = Body.resting_at(vector(279.0, 400.0))
  body.launch(vector(500.0, 0.0))
  _ = body.advance(Build { ..ball, drum_speed: 900.0 }, [block(toy, 300.0, 300.0, 120.0, 320.0)])
  expect body.velocity.x.is_near(back, 0.001)
}
