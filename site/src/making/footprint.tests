import ./piece { Kind }
import ./samples { at }

// These are written out, since rooms that were saved or sent keep the rules only by these boxes.
test "each kind of piece takes up the box that it always has" {
  boxes: List<(Kind, (Int, Int, Int, Int))> = [
    (:doll, (452, 548, 100, 196)),
    (:cottage(4), (412, 588, 100, 318)),
    (:toy(:drum, 150, 72), (500, 650, 100, 172)),
    (:cubes(3), (500, 564, 100, 292)),
    (:arch(4), (500, 572, 100, 620)),
    (:gate, (500, 556, 100, 620)),
    (:plate(1, none), (440, 560, 100, 108)),
    (:bell(none), (476, 524, 76, 124)),
  ]
  for (kind, (left, right, bottom, top)) in boxes {
    expect footprint(at(kind, 500, y: 100)) == Footprint { left, right, bottom, top }
  }
}

test "up by the ceiling, an arch or a gate still takes up its whole opening" {
  openings: List<Kind> = [:arch(1), :arch(2), :arch(3), :arch(4), :arch(5), :gate]
  expect openings.map(kind => footprint(at(kind, 500, y: 620)).height())
    == [41, 57, 73, 89, 105, 136]
}
