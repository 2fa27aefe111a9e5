// The picture of the room that's being built.
import ../art/cabinet { BackWall, view_box }
import ../art/drawn_plan { DrawnPlan }
import ../building
import ../making/faults { fault_of }
import ../making/footprint { ceiling, footprint }
import ../making/plan { Plan }
import ../rooms/kit { usual_window_x }
import ../scene { wallpaper }

pub view Picture(plan: Plan) {
  <svg class="picture {wallpaper(none)}" viewBox={view_box} role="group" aria-label="The toy shelf">
    <g aria-hidden="true">
      <BackWall window_x={usual_window_x}/>
      <DrawnPlan plan={plan}/>
    </g>
    for index in 0..plan.pieces.size { <Outline plan={plan} index={index}/> }
  </svg>
}

view Outline(plan: Plan, index: Int) {
  area = footprint(plan.pieces[index])
  is_broken = fault_of(plan, index) is not none

  <g
    class="outline"
    class.chosen={index == building.chosen}
    class.marked={is_broken}
    transform="translate({area.left} {ceiling - area.top})"
  >
    <rect width={area.width()} height={area.height()} rx="4"/>
    if is_broken {
      <g class="warning-sign">
        <circle r="17"/>
        <path d="M 0 -9 v 10 m 0 8 v 0"/>
      </g>
    }
  </g>
}
