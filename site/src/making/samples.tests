// The ticket's rooms, for the tests.
import ./piece { Kind, Piece }
import ./plan { Plan }

pub fn at(kind: Kind, x: Int, y: Int = 0) -> Piece { Piece { kind, x, y } }

// She's at 150, and the cottage is at 950, wanting 4.
pub fn floor_with(pieces: [Piece]) -> Plan {
  Plan { pieces: [at(:doll, 150), at(:cottage(4), 950)] + pieces }
}

pub fn my_arch() -> Plan { floor_with([at(:arch(4), 600)]) }

pub fn well() -> Plan {
  Plan {
    pieces: [
      at(:doll, 200, y: 440),
      at(:cottage(4), 1050),
      at(:toy(:books, 300, 440), 0),
      at(:toy(:drum, 150, 72), 300),
      at(:toy(:books, 150, 440), 450),
    ],
  }
}
