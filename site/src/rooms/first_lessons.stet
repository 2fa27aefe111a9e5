// The rooms that teach knocks, gaps and soft landings.
import ../rules/game { Layout }
import ./kit { Room, arch, exit_at, shelf, start_at, tosses, toy }

pub const low_arch = Room {
  title: "The Low Arch",
  tip: "Five layers won't fit that gap. Toss her high, and the hard landing will knock a shell off.",
  dressed_tip: "Four layers fit. Now toss her low, through the arch and home.",
  layout: Layout {
    start: start_at(230.0),
    blocks: [toy(:cubes, 0.0, 64.0, 192.0), toy(:cubes, 64.0, 64.0, 64.0), arch(700.0, 4)],
    exit: exit_at(1020.0, 4),
  },
  par: 3,
  solution: tosses([(20, 100), (85, 95)]),
}

pub const smaller_still = Room {
  title: "Smaller Still",
  tip: "Each hard knock takes off one shell, and walls count too. Don't overdo it.",
  layout: Layout {
    start: start_at(120.0),
    blocks: [arch(470.0, 3), toy(:books, 640.0, 130.0, 66.0), arch(880.0, 2)],
    exit: exit_at(1095.0, 2),
  },
  par: 5,
  solution: tosses([(-75, 95), (-75, 90), (55, 80), (25, 95), (85, 70)]),
}

pub const soft_landing = Room {
  title: "A Soft Landing",
  tip: "It's a long way down, and she has only one shell to spare. A cushion never knocks one off.",
  dressed_tip: "Four layers fit. Keep them on: go through the arch, land on the cushion, and head home.",
  layout: Layout {
    start: start_at(110.0, base: 330.0),
    blocks: [
      shelf(0.0, 680.0, 330.0),
      arch(450.0, 4, base: 330.0),
      toy(:cushion, 830.0, 220.0, 44.0),
      toy(:cubes, 1136.0, 64.0, 256.0),
      toy(:books, 470.0, 140.0, 66.0),
    ],
    exit: exit_at(200.0, 4),
  },
  par: 5,
  solution: tosses([(10, 95), (85, 100), (-55, 100), (-75, 50)]),
  window_x: 880.0,
}

pub const bookcase = Room {
  title: "Light on Her Feet",
  tip: "The smaller she gets, the higher she flies.",
  layout: Layout {
    start: start_at(130.0),
    blocks: [
      toy(:cubes, 400.0, 64.0, 64.0),
      toy(:books, 720.0, 170.0, 264.0),
      shelf(700.0, 500.0, 288.0),
      arch(920.0, 2, base: 288.0),
    ],
    exit: exit_at(1105.0, 2, base: 288.0),
  },
  par: 6,
  solution: tosses([(-75, 95), (-75, 90), (-15, 90), (40, 75), (25, 100), (80, 60)]),
  window_x: 400.0,
}
