import ./geometry { vector }
import ./helpers { fly }

const doorway = Rect { left: 700.0, top: 480.0, width: 40.0, height: 140.0 }

fn standing_at(x: F64) -> Doll { Doll(Body.resting_at(vector(x, 571.999))) }

// She's knocked where she stands, and then slides some 300 to the left. The shell stays at `x`.
fn with_shell_at(x: F64) -> Doll {
  var doll = standing_at(x)
  for (lean, strength) in [(0, 100), (-90, 80)] { _ = fly(edit doll, lean, strength) }
  doll
}

fn turns_on(trigger: Trigger, at: Vector, doll: Doll) -> Bool {
  var gate = Gate { doorway, switches: [Switch { trigger, at }] }
  gate.advance(doll)
  gate.switches[0].is_on
}

// Her radius is 48, and a bell's is 24.
test "a bell rings only when she touches it" {
  way = each(vector(1.0, 0.0), vector(-1.0, 0.0), vector(0.0, -1.0), vector(0.6, -0.8))
  doll = standing_at(300.0)
  expect turns_on(:bell, doll.body.position + way * 71.9, doll)
  expect not turns_on(:bell, doll.body.position + way * 72.1, doll)
}

test "a shell doesn't ring a bell" {
  expect not turns_on(:bell, vector(600.0, 572.0), with_shell_at(600.0))
}

// A plate reaches 60 to each side, and the base of size 5 reaches 19.2.
test "a plate is pressed as far as its edge, by her or by a shell" {
  doll = each(standing_at(600.0), with_shell_at(600.0))
  side = each(-1.0, 1.0)
  expect turns_on(:plate(5), vector(600.0 + side * 79.0, 620.0), doll)
  expect not turns_on(:plate(5), vector(600.0 + side * 79.5, 620.0), doll)
}

// Size 5 reaches into the doorway from 652 to 788.
test "a gate that's let go stays up over her or a shell, even one that's barely under it" {
  (x, lift) = each((651.0, 0), (653.0, 40), (720.0, 40), (787.0, 40), (789.0, 0))
  doll = each(standing_at(x), with_shell_at(x))
  plate = Switch { trigger: :plate(1), at: vector(1100.0, 620.0) }
  var gate = Gate { doorway, switches: [plate], lift: ticks_to_lift }
  for _ in 0..ticks_to_lift { gate.advance(doll) }
  expect gate.lift == lift
}

test "a shut gate fills its doorway, and a lifted one leaves all of it clear" {
  (lift, bottom) = each((0, 620.0), (10, 585.0), (40, 480.0))
  block = Gate { doorway, switches: [], lift }.block()
  expect block == Block { toy: :plank, area: Rect { ..doorway, top: bottom - 140.0 } }
}
