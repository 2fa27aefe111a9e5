// One thing in a room that a player is making. Its place and size are whole numbers, measured from
// the left wall and up from the floor.
import json { Json }
import ../rules/sizes { Layers }

pub const most_gates = 3

// These reach far outside the room, since a piece that leaves it is marked and not refused.
pub const furthest = 9999
pub const most_cubes = 99

pub type Place = Int where -furthest <= it <= furthest
pub type Length = Int where 1 <= it <= furthest
pub type CubeCount = Int where 1 <= it <= most_cubes

// Gates are numbered in the order that they're in the plan.
pub type GateIndex = Int where 0 <= it < most_gates

// The toys that come in any size.
pub type Stuff = shelf | books | cushion | drum

pub type Kind =
  | doll
  | cottage(wants: Layers)
  | toy(stuff: Stuff, width: Length, height: Length)
  | cubes(count: CubeCount)
  | arch(fits: Layers)
  | gate
  | plate(needs: Layers, gate: GateIndex?)
  | bell(gate: GateIndex?)

// A toy, an arch or a gate goes by its left side, and the rest by their middles. `y` is the middle
// of a bell, and the bottom of anything else.
pub data Piece { kind: Kind, x: Place, y: Place = 0 }
pub Piece is Json

// A length in a layout, as a plan has it.
pub fn whole(length: F64) -> Int {
  length.round().to_int() else panic("a room's lengths are finite")
}

pub fn Piece.name(self) -> Str {
  match @kind {
    :doll => "Doll"
    :cottage(_) => "Cottage"
    :toy(:shelf, _, _) => "Shelf"
    :toy(:books, _, _) => "Books"
    :toy(:cushion, _, _) => "Cushion"
    :toy(:drum, _, _) => "Drum"
    :cubes(_) => "Cubes"
    :arch(_) => "Arch"
    :gate => "Gate"
    :plate(_, _) => "Plate"
    :bell(_) => "Bell"
  }
}

pub fn Piece.is_switch(self) -> Bool { @kind is :plate(_, _) | :bell(_) }

// The gate that a switch works.
pub fn Piece.gate(self) -> GateIndex? {
  match @kind {
    :plate(_, gate) | :bell(gate) => gate
    else => none
  }
}

// Anything but a switch stays as it is.
pub fn Piece.wired_to(self, gate: GateIndex?) -> Piece {
  match @kind {
    :plate(needs, _) => Piece { ..self, kind: :plate(needs, gate) }
    :bell(_) => Piece { ..self, kind: :bell(gate) }
    else => self
  }
}
