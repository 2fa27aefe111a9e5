// Where everything is in a room that a player is making. A plan may break the rules of building.
import json { Json }
import ./piece { GateIndex, Piece, most_gates }

pub const most_pieces = 40

// She and the cottage come first in every plan, and don't count toward the limit.
pub const fixed_pieces = 2

pub type Pieces = List<Piece>
  where fixed_pieces <= it.size <= fixed_pieces + most_pieces
    and it[0].kind == :doll
    and it[1].kind is :cottage(_)
    and it[fixed_pieces..].all(piece => piece.kind is not :doll | :cottage(_))
    and it.count(piece => piece.kind == :gate) <= most_gates

pub data Plan { pieces: Pieces }
pub Plan is Json

pub const bare_floor = Plan {
  pieces: [Piece { kind: :doll, x: 150 }, Piece { kind: :cottage(4), x: 1050 }],
}

pub fn Plan.gate_count(self) -> Int { @pieces.count(piece => piece.kind == :gate) }

// Which gate the piece at `index` is, if it's one.
pub fn Plan.gate_at(self, index: Int) -> GateIndex? {
  if @pieces[index].kind != :gate { return none }
  GateIndex.of(@pieces[..index].count(piece => piece.kind == :gate))
}

pub fn Plan.switches_of(self, gate: GateIndex) -> List<Piece> {
  @pieces.filter(piece => piece.gate() == gate)
}

// Whether the piece is a switch that works one of the plan's gates.
pub fn Plan.is_wired(self, piece: Piece) -> Bool {
  piece.gate() is some(gate) and gate < @gate_count()
}

// A piece's name, with a number if there are others of that name.
pub fn Plan.label(self, index: Int) -> Text {
  name = @pieces[index].name()
  if @pieces.count(it => it.name() == name) == 1 { return name }
  "{name} {@pieces[..index].count(it => it.name() == name) + 1}"
}
