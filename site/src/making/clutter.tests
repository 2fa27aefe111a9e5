// Generated rooms that keep the rules, and leave tags and lamps little room.
import random
import ./faults { is_sound }
import ./piece { GateIndex, Kind, Piece, Stuff }
import ./plan { Plan }
import ./samples { at, floor_with }

// With a thin shelf to stand on, unless it's on the floor.
fn standing(kind: Kind, x: Int, y: Int) -> List<Piece> {
  shelf: List<Piece> = if y == 0 { [] } else { [at(:toy(:shelf, 60, 1), x - 20, y: y - 1)] }
  [at(kind, x, y: y)] + shelf
}

// A gate and its switch, or else something that's put about where a plate's tag would hang.
fn draw_pieces(plan: Plan, edit rng: random.Rng) -> List<Piece> {
  (x, gates) = (rng.below(1200), plan.gate_count())
  plates = plan.pieces.filter(it => it.kind is :plate(_, _))
  if plates.is_empty() or (gates < 3 and rng.below(8) == 0) {
    return standing(:gate, x, [0, 484 - rng.below(140), 484][rng.below(3)])
      + standing(:plate(5, GateIndex(gates)), rng.below(1200), [0, rng.below(613)][rng.below(2)])
  }

  below = plates[rng.below(plates.size)]
  (near, above) = (below.x - 120 + rng.below(180), below.y + 9 + rng.below(140))
  (gate, size) = (GateIndex(rng.below(gates)), 1 + rng.below(5))
  match rng.below(10) {
    0 => standing(:doll, near, above)
    1 => standing(:cottage(size), near, above)
    2 => standing(:arch(size), near, above)
    3 => standing(:plate(size, gate), near, above)
    4 => [at(:bell(gate), near, y: above)]
    else => [
      at(:toy(Stuff.all[rng.below(4)], 1 + rng.below(400), 1 + rng.below(300)), near, y: above),
    ]
  }
}

// Pieces are kept whenever the plan stays sound.
pub fn draw_cluttered_plan(edit rng: random.Rng) -> Plan {
  var plan = floor_with([])
  for _ in 0..200 {
    var pieces: List<Piece> = copy plan.pieces
    for piece in draw_pieces(plan, edit rng) {
      match piece.kind {
        :doll => pieces[0] = piece
        :cottage(_) => pieces[1] = piece
        else => pieces.push(piece)
      }
    }

    if pieces.size <= 42 and is_sound(Plan { pieces }) { plan = Plan { pieces } }
  }

  plan
}
