// Adding, changing and removing a plan's pieces.
import ./footprint { footprint, right_wall }
import ./piece { GateIndex, Kind, Piece, Place, most_gates }
import ./plan { Plan, fixed_pieces, most_pieces }

// One of each piece that can be added, as it first appears.
pub const new_pieces: List<Piece> = [
  Piece { kind: :toy(:shelf, 240, 24), x: 0, y: 176 },
  Piece { kind: :cubes(1), x: 0 },
  Piece { kind: :toy(:books, 140, 66), x: 0 },
  Piece { kind: :toy(:cushion, 180, 44), x: 0 },
  Piece { kind: :toy(:drum, 150, 72), x: 0 },
  Piece { kind: :arch(4), x: 0 },
  Piece { kind: :gate, x: 0 },
  Piece { kind: :plate(1, none), x: 0 },
  Piece { kind: :bell(none), x: 0, y: 200 },
]

pub fn can_add(plan: Plan, kind: Kind) -> Bool {
  plan.pieces.size < fixed_pieces + most_pieces
    and (kind != :gate or plan.gate_count() < most_gates)
}

// It goes last in the plan. A switch works the gate that has fewest, and a gate takes the switches
// that work none.
pub fn with_added(plan: Plan, piece: Piece) -> Plan {
  require can_add(plan, piece.kind)

  gates = List.filled_by(plan.gate_count(), number => GateIndex(number))
  added = Piece { ..piece, x: clear_place(plan, piece) }.wired_to(
    gates.min_by(gate => plan.switches_of(gate).size)
  )
  others = plan.pieces.map(other => {
    is_adopted = piece.kind == :gate and not plan.is_wired(other)
    if is_adopted { other.wired_to(GateIndex(gates.size)) } else { other }
  })

  Plan { pieces: others + [added] }
}

// The nearest place to the middle of the room where it overlaps nothing, if there is one.
fn clear_place(plan: Plan, piece: Piece) -> Place {
  middle = right_wall / 2
  List
      .filled_by(right_wall / 10, step => 10 * step)
      .filter(x => {
        area = footprint(Piece { ..piece, x })
        area.is_in_room() and not plan.pieces.any(other => area.overlaps(footprint(other)))
      })
      .min_by(x => (x - middle).abs())
    else middle
}

pub fn with_changed(plan: Plan, index: Int, piece: Piece) -> Plan {
  var pieces: List<Piece> = plan.pieces
  pieces[index] = piece
  Plan { pieces }
}

// A gate leaves its switches working no gate, and the other switches keep theirs.
pub fn without(plan: Plan, index: Int) -> Plan {
  require index >= fixed_pieces

  others = plan.pieces[..index] + plan.pieces[index + 1..]
  removed = plan.gate_at(index) else return Plan { pieces: others }
  Plan {
    pieces: others.map(piece => match piece.gate() {
      some(gate) if gate == removed => piece.wired_to(none)
      some(gate) if gate > removed => piece.wired_to(GateIndex(gate - 1))
      else => piece
    }),
  }
}
