import ./blocks { cabinet }
import ./geometry { Rect }

fn at(x: F64, y: F64) -> Body { Body.resting_at(vector(x, y)) }

// A doll of three layers, whose size 5 came off at x = 100 and whose size 4 came off at x = 300.
fn three_layers() -> Nest {
  var nest = Nest()
  nest.shed(at(100.0, 200.0))
  nest.shed(at(300.0, 400.0))
  for _ in 0..1000 { nest.drop_shells(cabinet) }
  nest
}

test "shells come off from the outside, and fall straight down" {
  nest = three_layers()
  places = nest.loose.map(it => (it.size, it.body.position.x, it.body.position.y.round()))
  expect nest.layers == 3 and places == [(5, 100.0, 572.0), (4, 300.0, 580.0)]
}

test "they go back on from the inside" {
  var nest = three_layers()
  expect nest.next_shell()?.size == 4
  if nest.layers == 3 { nest.put_on_next_shell() }
  expect nest.layers == 4 and nest.next_shell()?.size == 5
  expect Nest().next_shell() is none
}

test "a shell is entered only from above, and inside its rim" {
  shell = three_layers().loose[1]
  expect shell.is_entered(vector(330.0, 584.0), vector(330.0, 588.0))
  expect not shell.is_entered(vector(330.0, 588.0), vector(330.0, 584.0))
  expect not shell.is_entered(vector(340.0, 584.0), vector(340.0, 588.0))
  expect not shell.is_entered(vector(290.0, 619.0), vector(295.0, 620.0))
}

test "a shell drops straight down however she was flying, and a drum doesn't throw it" {
  var wearer = at(360.0, 200.0), nest = Nest()
  wearer.launch(vector(700.0, -300.0))
  nest.shed(wearer)
  drum = Block { toy: :drum, area: Rect { left: 300.0, top: 560.0, width: 120.0, height: 60.0 } }
  for _ in 0..1000 { nest.drop_shells(cabinet + [drum]) }
  body = nest.loose[0].body
  expect body.is_resting() and body.position.x == 360.0 and body.position.y.round() == 512.0
}
