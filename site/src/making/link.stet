// A room as text for a link. The text holds all of the room, and the tosses that win it.
import codec
import json { Json }
import ../rules/aim { Aim }
import ./design { Design, is_solution }
import ./own_room { OwnRoom }
import ./piece { Piece }
import ./plan { Plan }

// Links are kept in people's messages, so every later version has to go on reading this.
data Letter { design: Design, tosses: List<Aim> }
Letter is Json { is_saved = true }

pub fn link_text(room: OwnRoom) -> Text? {
  claim (result is none) == (room.par() is none)

  if room.par() is none { return none }
  codec.base64_url(json.encode(Letter { design: room.design, tosses: room.solution }))
}

// The room as it's first added to Your rooms.
pub fn read_link(text: Str, added_at: Int) -> OwnRoom? {
  // Whatever the text, its room keeps the rules, and is won at par by what Show me plays.
  claim if result is some(room) {
    is_solution(room.design.plan, room.solution)
      and room.par() == room.solution.size
      and room.is_shared
      and room.best is none
  }

  letter = try json.try_decode<Letter>(try (try codec.from_base64(text)).utf8())
  OwnRoom.shared(letter.design, letter.tosses, added_at)
}

// No link is made that wouldn't open, and it opens the room as it was.
pub proof fn links_open(room: OwnRoom, added_at: Int) {
  claim if link_text(room) returns some(text) and read_link(text, added_at) returns found {
    found is some(opened) and opened.design == room.design and opened.solution == room.solution
  }

  letter = Letter { design: room.design, tosses: room.solution }
  written = json.encode(letter)
  proof codec.base64_round_trip(written, codec.base64_url_safe)
  prove codec.from_base64(codec.base64_url(written)) == written.bytes
}

// Whether a link's room is one that the player has already. The order of pieces can settle a tie in
// the physics, so the link's tosses have to win this one too.
pub fn is_same_room(own: OwnRoom, sent: OwnRoom) -> Bool {
  claim if result {
    own.design.title == sent.design.title and is_solution(own.design.plan, sent.solution)
  }

  claim if own.design == sent.design and sent.par() is not none { result }

  own.design.title == sent.design.title
    and (own.design.plan == sent.design.plan
      or wiring_of(own.design.plan) == wiring_of(sent.design.plan))
    and is_solution(own.design.plan, sent.solution)
}

// Each piece, with the gate that it works in place of that gate's number. So it doesn't matter what
// order they were added in.
fn wiring_of(plan: Plan) -> List<(Piece, Piece?)> {
  gates = plan.pieces.filter(piece => piece.kind == :gate)
  plan.pieces
    .sorted_by(piece => (piece.x, piece.y, piece.name()))
    .map(piece => (piece.wired_to(none), piece.gate().map(number => gates.get(number)) else none))
}
