// Rooms for the tests to make, and tosses that win them.
import ../rooms/kit { tosses }
import ../rules/aim { Aim }
import ./design { Design, Title }
import ./own_room { OwnRoom }
import ./piece { Kind, Piece }
import ./plan { Plan }

pub fn at(kind: Kind, x: Int, y: Int = 0) -> Piece { Piece { kind, x, y } }

// She's at 150, and the cottage is at 950, wanting 4.
pub fn floor_with(pieces: [Piece]) -> Plan {
  Plan { pieces: [at(:doll, 150), at(:cottage(4), 950)] + pieces }
}

pub fn my_arch() -> Plan { floor_with([at(:arch(4), 600)]) }

pub fn well() -> Plan {
  Plan {
    pieces: [
      at(:doll, 200, y: 440),
      at(:cottage(4), 1050),
      at(:toy(:books, 300, 440), 0),
      at(:toy(:drum, 150, 72), 300),
      at(:toy(:books, 150, 440), 450),
    ],
  }
}

pub fn titled(title: Title, plan: Plan) -> Design { Design { title, plan } }

// Each of these wins My Arch, and The Low Arch too.
pub const in_two = tosses([(20, 100), (85, 95)])
pub const in_three = tosses([(0, 30), (20, 100), (85, 95)])

// A room that its maker has won by these tosses.
pub fn won(design: Design, aims: [Aim]) -> OwnRoom {
  var room = OwnRoom(design, 0)
  room.record_win(aims)
  room
}

pub fn my_arch_won_by(aims: [Aim]) -> OwnRoom { won(titled("My Arch", my_arch()), aims) }
