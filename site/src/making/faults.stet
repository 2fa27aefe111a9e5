// The rules of building, and the words for a piece that breaks one.
import ./footprint { footprint }
import ./piece { Piece }
import ./plan { Plan }

const most_switches = 3

pub type Fault =
  | leaves_room
  | overlaps(Piece)
  | stands_on_nothing
  | has_no_switch
  | has_too_many_switches
  | works_no_gate

pub fn is_sound(plan: Plan) -> Bool {
  claim result == every index in 0..plan.pieces.size { keeps_the_rules(plan, index) }

  for index in 0..plan.pieces.size {
    if fault_of(plan, index) is not none { return false }
  }

  true
}

// The first rule that the piece at `index` breaks.
pub fn fault_of(plan: Plan, index: Int) -> Fault? {
  require 0 <= index < plan.pieces.size
  claim (result is none) == keeps_the_rules(plan, index)

  piece = plan.pieces[index]
  area = footprint(piece)
  if not area.is_in_room() { return :leaves_room }
  for at, other in plan.pieces {
    if at != index and area.overlaps(footprint(other)) { return :overlaps(other) }
  }

  if must_stand(piece) and piece.y != 0 and not plan.pieces.any(it => holds_up(it, piece)) {
    return :stands_on_nothing
  }

  if piece.is_switch() and not plan.is_wired(piece) { return :works_no_gate }

  switches = plan.switches_of(try plan.gate_at(index)).size
  if switches == 0 { return :has_no_switch }
  if switches > most_switches { :has_too_many_switches } else { none }
}

pub fn must_stand(piece: Piece) -> Bool { piece.kind is not :toy(_, _, _) | :cubes(_) | :bell(_) }

pub fn is_wood(piece: Piece) -> Bool { piece.kind is :toy(:shelf | :books, _, _) | :cubes(_) }

fn holds_up(support: Piece, piece: Piece) -> Bool {
  area = footprint(support)
  is_wood(support) and area.top == piece.y and area.left <= footprint(piece).middle() <= area.right
}

pub fn reason(piece: Piece, fault: Fault) -> Text {
  match fault {
    :leaves_room => "Leaves the room."
    :overlaps(other) => match (piece.kind, other.kind) {
      (:doll, :plate(_, _)) | (:plate(_, _), :doll) => "She can't start on a plate."
      (_, :doll) => "Overlaps her."
      else => "Overlaps the {other.name().lower_ascii()}."
    }
    :stands_on_nothing => "Stands on nothing. It takes the floor or wood."
    :has_no_switch => "Has no switch. Add a plate or a bell."
    :has_too_many_switches => "Has more than three switches."
    :works_no_gate => "Works no gate."
  }
}

// The rules as the maker is told them. They're kept apart from `fault_of`, so that a slip can't
// change both.
pub spec fn keeps_the_rules(plan: Plan, index: Int) -> Bool {
  (pieces, piece) = (plan.pieces, plan.pieces[index])
  own = footprint(piece)
  is_inside = 0 <= own.left and own.right <= 1200 and 0 <= own.bottom and own.top <= 620
  is_apart = every at in 0..pieces.size {
    other = footprint(pieces[at])
    at == index
      or own.right <= other.left
      or other.right <= own.left
      or own.top <= other.bottom
      or other.top <= own.bottom
  }

  is_standing = own.bottom == 0 or any other in pieces {
    below = footprint(other)
    other.kind is :toy(:shelf, _, _) | :toy(:books, _, _) | :cubes(_)
      and below.top == own.bottom
      and 2 * below.left <= own.left + own.right <= 2 * below.right
  }

  gates = pieces.count(it => it.kind == :gate)
  is_inside and is_apart and match piece.kind {
    :doll | :cottage(_) | :arch(_) => is_standing
    :gate => {
      number = pieces[..index].count(it => it.kind == :gate)
      is_standing and 1 <= pieces.count(it => it.gate() == number) <= 3
    }
    :plate(_, gate) => is_standing and gate is some(number) and number < gates
    :bell(gate) => gate is some(number) and number < gates
    :toy(_, _, _) | :cubes(_) => true
  }
}
