// The cabinet that every room is set in. Nothing on its back wall is solid, so that's kept dim.
import ../rules/blocks { room_height, room_width }
import ../rules/geometry { Vector, vector }

const side = 20.0
const floor = 40.0

pub const picture_width = room_width + 2.0 * side
pub const view_box = "{-side} {-side} {picture_width} {room_height + side + floor}"

const flags_a_swag = 7

// An event gives pixels on the screen, and the picture may be drawn at any size.
pub fn picture_point(event: PointerEvent) -> Vector {
  vector(event.x, event.y) * (picture_width / event.width) - side
}

pub view BackWall(window_x: F64) {
  <defs>
    <pattern id="wallpaper" width="100" height="124" patternUnits="userSpaceOnUse">
      <Sprig x={25} y={34}/>
      <Sprig x={75} y={96}/>
    </pattern>
    <pattern id="grain" width="230" height="26" patternUnits="userSpaceOnUse">
      <path class="grain" d="M 6 9 q 40 -4 84 0 t 50 0 M 110 19 q 50 4 110 -1 M 24 20 h 36"/>
    </pattern>
    <radialGradient id="lamplight" cx="0.5" cy="0.62" r="0.75">
      <stop offset="0" stop-color="#ffd98a" stop-opacity="0.2"/>
      <stop offset="0.6" stop-color="#ffd98a" stop-opacity="0"/>
      <stop offset="0.6" stop-color="#05030f" stop-opacity="0"/>
      <stop offset="1" stop-color="#05030f" stop-opacity="0.5"/>
    </radialGradient>
  </defs>
  <rect class="wall" width={room_width} height={room_height}/>
  <rect fill="url(#wallpaper)" width={room_width} height={room_height}/>
  <MoonWindow x={window_x}/>
  for swag in 0..3 { <Bunting left={F64(swag) * 400.0}/> }
  <rect fill="url(#lamplight)" width={room_width} height={room_height}/>
}

view Sprig(x: Int, y: Int) {
  <g class="sprig" transform="translate({x} {y})">
    <path d="M 0 16 q -14 -2 -15 -14 q 13 1 15 14 q 2 -13 15 -14 q -1 12 -15 14"/>
    <path d="M 0 2 q -10 -4 -8 -16 l 5 5 l 3 -8 l 3 8 l 5 -5 q 2 12 -8 16"/>
  </g>
}

view MoonWindow(x: F64) {
  <g class="window" transform="translate({x} 205)">
    <circle class="night" r="74"/>
    <path class="moon" d="M 36 -52 A 22 22 0 1 0 54 -20 A 19 19 0 0 1 36 -52"/>
    <path class="stars" d="M -40 -30 v 0 M -18 -50 v 0 M -48 20 v 0 M -20 44 v 0 M 30 28 v 0"/>
    <path class="bars" d="M -74 0 H 74 M 0 -74 V 74"/>
  </g>
}

view Bunting(left: F64) {
  <g class="bunting" transform="translate({left} 8)">
    <path class="string" d="M 0 0 Q 200 110 400 0"/>
    for flag in 1..=flags_a_swag {
      along = F64(flag) / F64(flags_a_swag + 1)
      sag = 220.0 * along * (1.0 - along)
      <path
        class="flag size-{flag % 5 + 1}"
        transform="translate({400.0 * along} {sag}) rotate({28.0 - 56.0 * along})"
        d="M -16 0 H 16 L 0 36 Z"
      />
    }
  </g>
}

pub view Frame() {
  outside = "M {-side} {-side} H {room_width + side} V {room_height + floor} H {-side} Z"
  frame = "{outside} M 0 0 V {room_height} H {room_width} V 0 Z"

  <path class="frame" d={frame}/>
  <path fill="url(#grain)" d={frame}/>
  <path class="sheen" d="M 0 {room_height + 4.0} H {room_width}"/>
  <path class="beading" d="M 4 {room_height + 24.0} H {room_width}"/>
}
