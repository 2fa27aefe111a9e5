// Each heavy plate's tag, and where it hangs. A maker may have put anything in its usual place.
import ../rules/game { Layout }
import ../rules/gate { Switch }
import ../rules/geometry { Rect, Vector, vector }
import ../rules/placing { nearest_clear }
import ../rules/sizes { Layers, most_layers, radius }
import ./machinery
import ./signs { sign_areas }

// `circuit` is the number of the gate that the plate works, if it works one.
pub data Tag { plate: Vector, least: Layers, circuit: Int?, area: Rect }

// Things are drawn a little past their areas, by their outlines and trimmings.
const overhang = 3.0

// How far a tag goes to get off the toys. Any further, and it's put on them instead.
const furthest_move = 100.0

// It hangs no higher than the ceiling.
fn usual_area(plate: Vector) -> Rect {
  Rect { left: plate.x - 52.0, top: max(plate.y - 136.0, 0.0), width: 104.0, height: 34.0 }
}

// Only the workshop has switches that are `unwired`.
pub fn tags_in(layout: Layout, unwired: [Switch] = []) -> List<Tag> {
  var switches = List<(Switch, Int?)>()
  for number, gate in layout.gates { switches.extend(gate.switches.map(it => (it, some(number)))) }
  for switch in unwired { switches.push((switch, none)) }

  solids = (layout.blocks.map(it => it.area) + layout.gates.map(it => it.doorway)).map(as_drawn)
  machines = layout.gates.flat_map(machinery.lamp_areas)
    + switches.map(((switch, _)) => machinery.switch_area(switch))
  start = Rect.around(layout.start, radius(most_layers))
  var taken = (sign_areas(layout.blocks, layout.exit, machines) + [start]).map(as_drawn)
  var tags = List<Tag>()
  for (switch, circuit) in switches {
    :plate(least) = switch.trigger else continue
    if least == 1 { continue }
    area = place(usual_area(switch.at), taken, solids)
    taken.push(as_drawn(area))
    tags.push(Tag { plate: switch.at, least, circuit, area })
  }

  tags
}

// It stays off what's `taken`, unless heaps of pieces that break the rules leave no room at all.
fn place(usual: Rect, taken: [Rect], solids: [Rect]) -> Rect {
  reach = usual.grown_by(furthest_move)
  nearby = (taken + solids).filter(it => not it.is_apart_from(reach))
  if nearest_clear(usual, nearby) is some(area)
      and vector(area.left - usual.left, area.top - usual.top).length() <= furthest_move {
    return area
  }

  nearest_clear(usual, taken) else usual
}

pub fn has_tag_on(area: Rect, tags: [Tag]) -> Bool {
  tags.any(tag => not tag.area.is_apart_from(as_drawn(area)))
}

fn as_drawn(area: Rect) -> Rect { area.grown_by(overhang) }

// A tag that has had to move is tied to its plate.
pub view Tags(tags: [Tag]) {
  for i, tag in tags key i {
    (plate, area) = (tag.plate, tag.area)
    <g
      class={if tag.circuit is some(number) { "circuit-{number}" } else { "no-circuit" }}
      transform="translate({plate.x} {plate.y})"
    >
      (left, top) = (area.left - plate.x, area.top - plate.y)
      if area != usual_area(plate) {
        <path class="cord" d="M 0 0 L {left + area.width / 2.0} {top + area.height / 2.0}"/>
      }
      <g class="weight-tag size-{tag.least}">
        <rect x={left} y={top} width={area.width} height={area.height} rx="8"/>
        <text x={left + area.width / 2.0} y={top + 24.0}>"NEEDS {tag.least}"</text>
      </g>
    </g>
  }
}
