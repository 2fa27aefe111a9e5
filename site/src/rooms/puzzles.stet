// The last rooms, where it matters which shell is left where.
import ../rules/game { Layout }
import ./kit { Room, arch, bell, exit_at, gate, gatehouse, plate, shelf, start_at, tosses, toy }

pub const heavy_and_light = Room {
  title: "Heavy and Light",
  tip: "This gate needs both plates, and only the biggest shell is heavy enough for the far one.",
  layout: Layout {
    start: start_at(100.0),
    blocks: [toy(:books, 480.0, 190.0, 110.0), gatehouse(800.0), arch(925.0, 3)],
    gates: [gate(800.0, [plate(290.0), plate(575.0, least: 5, base: 110.0)])],
    exit: exit_at(1105.0, 3),
  },
  par: 8,
  solution: tosses([(20, 80), (30, 100), (0, 90), (-45, 60), (35, 100), (55, 40), (80, 80)]),
  window_x: 400.0,
}

pub const there_and_back = Room {
  title: "There and Back",
  tip: "Shells go back on one size at a time, so leave them where she can drop in.",
  layout: Layout {
    start: start_at(700.0),
    blocks: [arch(170.0, 2), gatehouse(820.0), arch(935.0, 4)],
    gates: [gate(820.0, [bell(80.0, 60.0), plate(520.0, least: 5)])],
    exit: exit_at(1108.0, 4),
  },
  par: 11,
  solution: tosses([
    (-15, 95), (-15, 90), (10, 95), (-75, 85), (85, 80), (-5, 35), (-50, 75), (45, 95), (80, 85),
  ]),
  window_x: 600.0,
}

pub const special_delivery = Room {
  title: "Special Delivery",
  tip: "The heavy plate is behind the first gate, and there's only one way to carry a shell.",
  layout: Layout {
    start: start_at(490.0),
    blocks: [
      shelf(0.0, 280.0, 220.0),
      arch(120.0, 3, base: 220.0),
      toy(:cushion, 270.0, 150.0, 44.0),
      gatehouse(570.0),
      gatehouse(965.0),
    ],
    gates: [gate(570.0, [bell(58.0, 290.0)]), gate(965.0, [plate(705.0, least: 5)])],
    exit: exit_at(1110.0, 4),
  },
  par: 12,
  solution: tosses([
    (5, 90), (60, 100), (-15, 95), (-75, 55), (85, 70), (25, 55), (-5, 50), (55, 100), (-20, 100),
    (60, 85),
  ]),
  window_x: 800.0,
}

pub const staircase = Room {
  title: "All Five Again",
  tip: "Only the baby can reach that bell, and the whole family has to come home.",
  layout: Layout {
    start: start_at(370.0, base: 330.0),
    blocks: [
      shelf(0.0, 450.0, 330.0),
      gatehouse(220.0, base: 330.0),
      toy(:books, 310.0, 140.0, 306.0),
      toy(:books, 450.0, 180.0, 220.0),
      toy(:books, 630.0, 180.0, 110.0),
      arch(1030.0, 1),
      toy(:cubes, 70.0, 64.0, 192.0),
      toy(:cubes, 134.0, 64.0, 64.0),
    ],
    gates: [gate(220.0, [bell(1152.0, 50.0)], base: 330.0)],
    exit: exit_at(105.0, 5, base: 330.0),
  },
  par: 12,
  solution: tosses([
    (30, 65), (90, 80), (-75, 45), (-55, 100), (-30, 45), (-25, 85), (-20, 95), (-25, 90),
    (-75, 80),
  ]),
  window_x: 800.0,
}
