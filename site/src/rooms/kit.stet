// What a room is, and the pieces that rooms are built from. Here `base` is a height above the
// floor, which is easier to design with than a distance from the ceiling.
import ../rules/aim { Aim }
import ../rules/blocks { Block, Toy, room_height }
import ../rules/game { Exit, Layout }
import ../rules/gate { Gate, Switch }
import ../rules/geometry { Rect, Vector, vector }
import ../rules/sizes { Layers, clearance, most_layers, radius }
import ./room_key { OwnId, RoomKey }

pub const usual_window_x = 200.0

pub const cube_side = 64.0
pub const arch_width = 72.0
pub const gate_width = 56.0
pub const gate_height = 136.0

// `dressed_tip` takes the tip's place while she wears what the exit wants. `par` is the most tosses
// that earn three stars, and `solution` is one way through. The window is only scenery, and goes
// wherever the wall is bare. Only one of Your rooms has an `own_id`, or may have no par.
pub data Room {
  title: Text,
  tip: Text,
  dressed_tip: Text? = none,
  layout: Layout,
  par: Int?,
  solution: List<Aim>,
  window_x: F64 = usual_window_x,
  own_id: OwnId? = none,
}

pub fn Room.key(self) -> RoomKey {
  if @own_id is some(id) { :own(id) } else { :built_in(@title) }
}

pub fn Room.tip_for(self, layers: Layers) -> Text {
  if layers == @layout.exit.wanted and @dressed_tip is some(tip) { tip } else { @tip }
}

fn standing(left: F64, width: F64, height: F64, base: F64) -> Rect {
  Rect { left, top: room_height - base - height, width, height }
}

pub fn start_at(x: F64, base: F64 = 0.0) -> Vector {
  vector(x, room_height - base - radius(most_layers) - 0.001)
}

pub fn exit_at(x: F64, wanted: Layers, base: F64 = 0.0) -> Exit {
  Exit { door: standing(x - 42.0, 84.0, 112.0, base), wanted }
}

pub fn toy(kind: Toy, left: F64, width: F64, height: F64, base: F64 = 0.0) -> Block {
  Block { toy: kind, area: standing(left, width, height, base) }
}

// A shelf whose top is at `level`.
pub fn shelf(left: F64, width: F64, level: F64) -> Block {
  toy(:plank, left, width, 24.0, base: level - 24.0)
}

// A wall that comes down from `ceiling`, and leaves room under it for a doll of `size`.
pub fn arch(left: F64, size: Layers, base: F64 = 0.0, ceiling: F64 = room_height) -> Block {
  underside = base + clearance(size)
  toy(:arch(size), left, arch_width, ceiling - underside, base: underside)
}

pub fn gate(left: F64, switches: [Switch], base: F64 = 0.0) -> Gate {
  Gate { doorway: standing(left, gate_width, gate_height, base), switches }
}

// The wall that a gate slides up into.
pub fn gatehouse(left: F64, base: F64 = 0.0, ceiling: F64 = room_height) -> Block {
  underside = base + gate_height
  toy(:plank, left, gate_width, ceiling - underside, base: underside)
}

pub fn plate(x: F64, least: Layers = 1, base: F64 = 0.0) -> Switch {
  Switch { trigger: :plate(least), at: vector(x, room_height - base) }
}

pub fn bell(x: F64, level: F64) -> Switch {
  Switch { trigger: :bell, at: vector(x, room_height - level) }
}

// Each toss is a lean and a strength.
pub fn tosses(aims: [(Int, Int)]) -> List<Aim> {
  aims.map(((lean, strength)) => Aim { lean, strength })
}
