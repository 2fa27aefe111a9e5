// Gates and their switches. A gate, its switches and the cords between them share a color.
import ../rules/gate { Gate, Switch, plate_width }
import ../rules/geometry { Rect, Vector, vector }

const lamp_radius = 14.0

// A gate has a lamp for each switch, on the wall above it. Any that a short wall has no room for
// hang in the doorway.
fn lamp_y(doorway: Rect, index: Int) -> F64 {
  spare = F64(index) - lamps_on_wall(doorway)
  if spare < 0.0 {
    doorway.top - 30.0 - 40.0 * F64(index)
  } else {
    doorway.top + 22.0 + 36.0 * spare
  }
}

fn lamps_on_wall(doorway: Rect) -> F64 { max(((doorway.top - 6.0) / 40.0).floor(), 0.0) }

// The parts that are behind her: the cords, the bells, the gate itself and any lamps on it.
pub view GateBack(gate: Gate, number: Int) {
  <g class="circuit-{number}">
    for i, switch in gate.switches key i {
      rail = min(switch.at.y - 150.0, lamp_y(gate.doorway, i))
      <g class.on={switch.is_on}>
        <path class="cord" d="M {switch.at.x} {switch.at.y} V {rail} H {gate.doorway.middle()}"/>
        if switch.trigger == :bell { <Bell at={switch.at}/> }
      </g>
    }
    <Grille area={gate.block().area}/>
    <Lamps gate={gate} on_wall={false}/>
  </g>
}

// The parts that are set into the woodwork: the plates and the lamps.
pub view GateFront(gate: Gate, number: Int) {
  <g class="circuit-{number}">
    <Lamps gate={gate} on_wall={true}/>
    for i, switch in gate.switches key i {
      if switch.trigger is :plate(_) { <g class.on={switch.is_on}><Plate switch={switch}/></g> }
    }
  </g>
}

view Lamps(gate: Gate, on_wall: Bool) {
  for i, switch in gate.switches key i {
    y = lamp_y(gate.doorway, i)
    if (y < gate.doorway.top) != on_wall { continue }
    <g class.on={switch.is_on}>
      <circle class="lamp" cx={gate.doorway.middle()} cy={y} r={lamp_radius}/>
    </g>
  }
}

// A switch in the workshop that works no gate yet.
pub view LooseSwitch(switch: Switch) {
  <g class="no-circuit">
    if switch.trigger == :bell { <Bell at={switch.at}/> } else { <Plate switch={switch}/> }
  </g>
}

pub view Grille(area: Rect) {
  <g class="grille" transform="translate({area.left} {area.top})">
    <rect x="3" width={area.width - 6.0} height={area.height - 2.0} rx="3"/>
    <path d="M 20 0 V {area.height - 3.0} M 36 0 V {area.height - 3.0}"/>
    for i in 1..5 {
      <path d="M 4 {area.height * F64(i) / 5.0} H {area.width - 4.0}"/>
    }
  </g>
}

view Plate(switch: Switch) {
  <g transform="translate({switch.at.x - plate_width / 2.0} {switch.at.y})">
    <rect class="socket" x="-3" width={plate_width + 6.0} height="17" rx="3"/>
    <rect class="plate" y="-8" width={plate_width} height="14" rx="5"/>
  </g>
}

pub fn lamp_areas(gate: Gate) -> List<Rect> {
  List.filled_by(gate.switches.size, index => {
    Rect.around(vector(gate.doorway.middle(), lamp_y(gate.doorway, index)), lamp_radius)
  })
}

// A plate's takes in its socket, and an empty shell that's too light to work it.
pub fn switch_area(switch: Switch) -> Rect {
  (x, y) = (switch.at.x, switch.at.y)
  match switch.trigger {
    :bell => Rect { left: x - 26.0, top: y - 35.0, width: 52.0, height: 64.0 }
    :plate(_) => Rect { left: x - 63.0, top: y - 40.0, width: 126.0, height: 57.0 }
  }
}

view Bell(at: Vector) {
  <g transform="translate({at.x} {at.y})">
    <g class="bell">
      <circle cy="22" r="7"/>
      <path d="M -26 19 Q -17 10 -17 -6 A 17 19 0 0 1 17 -6 Q 17 10 26 19 Z"/>
      <path class="ribbon" d="M 0 -26 l -15 -9 v 17 l 30 -17 v 17 Z"/>
    </g>
  </g>
}
