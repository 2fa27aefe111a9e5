// The rooms that teach plates, bells, the drum and putting a shell back on.
import ../rules/game { Layout }
import ./kit { Room, arch, bell, exit_at, gate, gatehouse, plate, shelf, start_at, tosses, toy }

pub const hold_the_door = Room {
  title: "Hold the Door",
  tip: "The gate stays up only while something lies on the plate. An empty shell will do.",
  layout: Layout {
    start: start_at(150.0),
    blocks: [toy(:cubes, 0.0, 64.0, 128.0), gatehouse(700.0), arch(880.0, 4)],
    gates: [gate(700.0, [plate(380.0)])],
    exit: exit_at(1090.0, 4),
  },
  par: 4,
  solution: tosses([(20, 100), (70, 100)]),
  window_x: 400.0,
}

pub const dress_up_again = Room {
  title: "Dress Up Again",
  tip: "Ring the bell to open the gate for good. Then drop her gently back into her shell.",
  layout: Layout {
    start: start_at(620.0),
    blocks: [arch(250.0, 4), gatehouse(860.0)],
    gates: [gate(860.0, [bell(110.0, 90.0)])],
    exit: exit_at(1070.0, 5),
  },
  par: 7,
  solution: tosses([(-15, 95), (-75, 70), (65, 70), (20, 55), (40, 90), (60, 80)]),
  window_x: 600.0,
}

pub const drum_roll = Room {
  title: "Drum Roll",
  tip: "A drum throws her higher than you can, and never costs her a shell.",
  layout: Layout {
    start: start_at(110.0),
    blocks: [
      toy(:drum, 400.0, 150.0, 72.0),
      toy(:books, 690.0, 150.0, 308.0),
      shelf(670.0, 530.0, 332.0),
      arch(915.0, 4, base: 332.0),
      toy(:cubes, 1040.0, 64.0, 192.0),
      toy(:cubes, 976.0, 64.0, 64.0),
    ],
    exit: exit_at(1100.0, 4, base: 332.0),
  },
  par: 4,
  solution: tosses([(35, 100), (90, 90)]),
}

pub const down_the_well = Room {
  title: "Down the Well",
  tip: "The shell has to go down there, and she doesn't. Try a knock against the gate.",
  dressed_tip: "Four layers fit. If her shell is on the plate, toss her over the well and home. If not, undo.",
  layout: Layout {
    start: start_at(130.0, base: 288.0),
    blocks: [
      shelf(0.0, 500.0, 288.0),
      toy(:books, 370.0, 130.0, 264.0),
      toy(:books, 630.0, 130.0, 264.0),
      shelf(630.0, 570.0, 288.0),
      gatehouse(630.0, base: 288.0),
      arch(880.0, 4, base: 288.0),
      toy(:cubes, 110.0, 64.0, 128.0),
      toy(:drum, 930.0, 150.0, 72.0),
    ],
    gates: [gate(630.0, [plate(565.0)], base: 288.0)],
    exit: exit_at(1090.0, 4, base: 288.0),
  },
  par: 5,
  solution: tosses([(60, 80), (65, 100), (60, 85), (50, 95)]),
  window_x: 400.0,
}
