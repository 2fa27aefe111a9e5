// The picture of the room that's being built, which is also what the maker drags pieces in.
import ../art/cabinet { BackWall, view_box }
import ../art/drawn_plan { DrawnPlan }
import ../building
import ../making/faults { fault_of }
import ../making/footprint { ceiling, footprint }
import ../making/moving { can_resize }
import ../making/plan { Plan }
import ../rooms/kit { usual_window_x }
import ../scene { wallpaper }
import ./hand { handle_offset }

pub view Picture(plan: Plan) {
  <svg
    id="picture"
    class="picture {wallpaper(none)}"
    class.dragging={hand.is_dragging}
    viewBox={view_box}
    role="img"
    aria-label="The toy shelf"
    tabindex="0"
    on.pointerdown={hand.grab(event)}
    on.pointermove={hand.drag(event)}
    on.pointerup={hand.release(event)}
    on.pointercancel={hand.cancel()}
    on.contextmenu={if event.touch { event.prevent_default() } else { hand.cancel() }}
  >
    <BackWall window_x={usual_window_x}/>
    <DrawnPlan plan={plan}/>
    for index in 0..plan.pieces.size { <Outline plan={plan} index={index}/> }
    if plan.pieces.get(building.chosen) is some(piece) and can_resize(piece) {
      area = footprint(piece)
      <g
        class="handle"
        transform="translate({area.right + handle_offset} {ceiling - area.top - handle_offset})"
      >
        <circle r="12"/>
        <path d="M -5 5 L 5 -5 M -5 0 V 5 H 0 M 0 -5 H 5 V 0"/>
      </g>
    }
  </svg>
}

view Outline(plan: Plan, index: Int) {
  area = footprint(plan.pieces[index])
  is_broken = fault_of(plan, index) is not none

  <g
    class="outline"
    class.chosen={index == building.chosen}
    class.marked={is_broken}
    transform="translate({area.left} {ceiling - area.top})"
  >
    <rect width={area.width()} height={area.height()} rx="4"/>
    if is_broken {
      <g class="warning-sign">
        <circle r="17"/>
        <path d="M 0 -9 v 10 m 0 8 v 0"/>
      </g>
    }
  </g>
}
