// The exit is a little cottage, whose door opens when she's the size that it asks for.
import ../rules/game { Exit }
import ../rules/geometry { Rect }
import ../rules/sizes { radius }
import ./matryoshka { Silhouette }

const doorway = "M -44 0 V -72 A 44 42 0 0 1 44 -72 V 0 Z"
const sign_y = -148.0
const sign_radius = 24.0

// Where the cottage shows its number.
pub fn sign_area(exit: Exit) -> Rect {
  Rect {
    left: exit.door.middle() - sign_radius,
    top: exit.door.bottom() + sign_y - sign_radius,
    width: 2.0 * sign_radius,
    height: 2.0 * sign_radius,
  }
}

pub view Cottage(exit: Exit, is_open: Bool) {
  <g
    class="cottage size-{exit.wanted}"
    class.open={is_open}
    transform="translate({exit.door.middle()} {exit.door.bottom()})"
  >
    <path class="chimney" d="M 34 -170 V -212 H 54 V -150 Z"/>
    <path class="logs" d="M -68 0 V -136 L 0 -200 L 68 -136 V 0 Z"/>
    <path class="seams" d={"M -66 -134" + " h 132 m -132 22.4".repeat(6)}/>
    <path class="roof" d="M -88 -130 L 0 -218 L 88 -130 L 76 -118 L 0 -194 L -76 -118 Z"/>
    <path class="trim" d="M -76 -130 L 0 -206 L 76 -130"/>
    <circle class="sign" cy={sign_y} r={sign_radius}/>
    <text class="wanted" y={sign_y + 12.0}>{exit.wanted}</text>
    <path class="inside" d={doorway}/>
    <g class="door">
      <path d={doorway}/>
      <g transform="translate(0 {-4.0 - radius(exit.wanted)})"><Silhouette size={exit.wanted}/></g>
    </g>
  </g>
}
