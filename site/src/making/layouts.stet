// Between a maker's plan and the layout that a game is played in.
import ../rooms/kit { cube_side }
import ../rules/blocks { Block, Toy, cabinet, fits, room_height }
import ../rules/game { Layout }
import ../rules/gate { Gate, Switch }
import ../rules/geometry { Rect, Vector, vector }
import ../rules/sizes { clearance, most_layers, radius }
import ./piece { GateIndex, Kind, Piece, Stuff, whole }
import ./plan { Plan }

table toy_of(stuff: Stuff) -> Toy {
  :shelf   => :plank
  :books   => :books
  :cushion => :cushion
  :drum    => :drum
}

// Any plan has a layout, which can be drawn even if it can't be played.
pub fn layout_of(plan: Plan) -> Layout {
  (doll, cottage) = (plan.pieces[0], plan.pieces[1])
  :cottage(wants) = cottage.kind else panic("a plan's second piece is the cottage")
  solids = plan.pieces.filter_map(block_of)
  var gates = List<Gate>()
  for index, piece in plan.pieces {
    number = plan.gate_at(index) else continue
    switches = plan.switches_of(number).filter_map(switch_of)
    gates.push(kit.gate(F64(piece.x), switches, base: F64(piece.y)))
  }

  Layout {
    start: start_of(doll, solids),
    blocks: solids,
    gates,
    exit: kit.exit_at(F64(cottage.x), wants, base: F64(cottage.y)),
  }
}

// She starts a hair above what she stands on, unless something is touching her head.
fn start_of(doll: Piece, solids: [Block]) -> Vector {
  (start, reach) = (kit.start_at(F64(doll.x), base: F64(doll.y)), radius(most_layers))
  if fits(start, reach, cabinet + solids) { return start }
  vector(start.x, room_height - F64(doll.y) - reach)
}

// A gate's block is the wall above it.
pub fn block_of(piece: Piece) -> Block? {
  (left, base) = (F64(piece.x), F64(piece.y))
  match piece.kind {
    :toy(stuff, width, height) => kit.toy(toy_of(stuff), left, F64(width), F64(height), base: base)
    :cubes(count) => kit.toy(:cubes, left, cube_side, cube_side * F64(count), base: base)
    :arch(size) => kit.arch(left, size, base: base)
    :gate => kit.gatehouse(left, base: base)
    :doll | :cottage(_) | :plate(_, _) | :bell(_) => none
  }
}

pub fn switch_of(piece: Piece) -> Switch? {
  match piece.kind {
    :plate(needs, _) => kit.plate(F64(piece.x), least: needs, base: F64(piece.y))
    :bell(_) => kit.bell(F64(piece.x), F64(piece.y))
    else => none
  }
}

// The plan of one of the twelve rooms, to make a copy from.
pub fn plan_of(layout: Layout) -> Plan {
  (start, door) = (layout.start, layout.exit.door)
  var pieces: List<Piece> = [
    piece_at(:doll, start.x, start.y + radius(most_layers)),
    piece_at(:cottage(layout.exit.wanted), door.middle(), door.bottom()),
  ]
  for block in layout.blocks { pieces.push(piece_of(block, layout.gates)) }
  for number, gate in layout.gates {
    for switch in gate.switches {
      kind: Kind = match switch.trigger {
        :plate(needs) => :plate(needs, GateIndex.of(number))
        :bell => :bell(GateIndex.of(number))
      }

      pieces.push(piece_at(kind, switch.at.x, switch.at.y))
    }
  }

  Plan { pieces }
}

fn piece_of(block: Block, gates: [Gate]) -> Piece {
  area = block.area
  if gates.first_where(gate => is_above(area, gate.doorway)) is some(gate) {
    return piece_at(:gate, area.left, gate.doorway.bottom())
  }

  (width, height) = (whole(area.width), whole(area.height))
  kind: Kind = match block.toy {
    :arch(size) => return piece_at(:arch(size), area.left, area.bottom() + clearance(size))
    :cubes => :cubes(height / whole(cube_side))
    :plank => :toy(:shelf, width, height)
    :books => :toy(:books, width, height)
    :cushion => :toy(:cushion, width, height)
    :drum => :toy(:drum, width, height)
  }

  piece_at(kind, area.left, area.bottom())
}

fn is_above(wall: Rect, doorway: Rect) -> Bool {
  wall.left == doorway.left and wall.bottom() == doorway.top
}

// `down` is from the ceiling, as in a layout.
fn piece_at(kind: Kind, across: F64, down: F64) -> Piece {
  Piece { kind, x: whole(across), y: whole(room_height - down) }
}
