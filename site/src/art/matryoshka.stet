// The doll and her shells. Each is drawn 200 units tall round the origin, and then scaled.
import ../rules/geometry { Rect, Vector }
import ../rules/sizes { Layers, radius }

pub type Mood = calm | thrilled | asleep

const lid_outline = "M -84 15 C -81 -6 -68 -14 -57 -27 C -64 -72 -36 -100 0 -100"
  + " C 36 -100 64 -72 57 -27 C 68 -14 81 -6 84 15 Z"

const cup_outline = "M -84 15 C -90 52 -76 82 -52 100 H 52 C 76 82 90 52 84 15 Z"

const scarf = "M -57 -27 C -64 -72 -36 -100 0 -100 C 36 -100 64 -72 57 -27 C 62 -21 68 -16 72 -10"
  + " C 50 6 20 4 0 -6 C -20 4 -50 6 -72 -10 C -68 -16 -62 -21 -57 -27 Z"

const scarf_dots = [(-45, -68), (-28, -87), (0, -93), (28, -87), (45, -68), (-50, -16), (50, -16)]

fn scale(size: Layers) -> Text { "scale({radius(size) / 100.0})" }

// The square round the face of a doll who stands upright at `center`.
pub fn face_area(center: Vector, size: Layers) -> Rect {
  unit = radius(size) / 100.0
  Rect {
    left: center.x - 39.0 * unit,
    top: center.y - 88.0 * unit,
    width: 78.0 * unit,
    height: 78.0 * unit,
  }
}

pub view Figure(size: Layers, mood: Mood = :calm) {
  <g class="painted size-{size}" transform={scale(size)}>
    <Cup size={size}/>
    <Lid mood={mood}/>
  </g>
}

// Her outline alone, for showing a size that she has to match.
pub view Silhouette(size: Layers) {
  <path class="silhouette" transform={scale(size)} d="{lid_outline} {cup_outline}"/>
}

// An empty shell is drawn in two parts, so that she can drop in between them.
// Its lid is set down `lid_shift` radii to the right.
pub view ShellBack(size: Layers, lid_shift: F64) {
  <g class="painted size-{size}" transform={scale(size)}>
    <g class="loose-lid" style.translate="{lid_shift * 100.0}px 85px"><Lid mood={:asleep}/></g>
    <ellipse class="hollow" cy="15" rx="80" ry="15"/>
  </g>
}

pub view ShellFront(size: Layers) {
  <g class="painted size-{size}" transform={scale(size)}><Cup size={size} is_open={true}/></g>
}

view Cup(size: Layers, is_open: Bool = false) {
  if is_open {
    <path class="dress" d="{cup_outline.strip_suffix(" Z") else ""} A 84 16 0 0 1 -84 15 Z"/>
    <path class="rim" d="M -80 15 A 80 14 0 0 0 80 15"/>
  } else {
    <path class="dress" d={cup_outline}/>
    <path class="belt" d="M -80 21 H 80"/>
  }
  <path class="shade" d="M 84 24 C 88 55 74 83 52 99 H 28 C 56 84 74 58 72 26 Z"/>
  <ellipse class="apron" cy="64" rx="36" ry="30"/>
  <text class="numeral" y="82">{size}</text>
  for x in [-58, 58] {
    <g transform="translate({x} 54)">
      <path class="leaf" d="M 0 6 q {-x / 12} 20 {-x / 4} 26 q {x / 20} -18 {x / 4} -26"/>
      <path class="petals" d="M 0 -8 v 0 M 8 -2 v 0 M 5 7 v 0 M -5 7 v 0 M -8 -2 v 0"/>
      <circle class="pollen" r="4.5"/>
    </g>
  }
}

view Lid(mood: Mood) {
  <path class="dress" d={lid_outline}/>
  <path class="scarf" d={scarf}/>
  for i, (x, y) in scarf_dots key i { <circle class="dot" cx={x} cy={y} r="3.6"/> }
  <path class="scarf" d="M 0 -6 q -24 2 -26 18 q 20 0 26 -18 q 6 18 26 18 q -2 -16 -26 -18"/>
  <circle class="face" cy="-49" r="37"/>
  <path
    class="hair"
    d="M -37 -49 A 37 37 0 0 1 37 -49 C 24 -56 8 -62 0 -76 C -8 -62 -24 -56 -37 -49"
  />
  <circle class="cheek" cx="-22" cy="-34" r="8"/>
  <circle class="cheek" cx="22" cy="-34" r="8"/>
  <Expression mood={mood}/>
}

view Expression(mood: Mood) {
  if mood == :asleep {
    <path class="lashes" d="M -21 -48 q 7 7 14 0 M 7 -48 q 7 7 14 0"/>
  } else {
    <g class="eyes">
      for x in [-14, 14] {
        <ellipse cx={x} cy="-47" rx="5.5" ry="7"/>
        <circle class="glint" cx={x + 2} cy="-50" r="2"/>
      }
    </g>
  }
  if mood == :thrilled {
    <ellipse class="lips" cy="-26" rx="6" ry="8"/>
  } else {
    <path class="lips" d="M -9 -30 q 9 3 18 0 q -9 14 -18 0"/>
  }
}
