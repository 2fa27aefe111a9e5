// The solid things in a room. Each is drawn from its own top left corner, and fills its area.
import ../rooms/kit { cube_side }
import ../rules/blocks { Block }
import ../rules/geometry { Rect }
import ../rules/sizes { Layers, clearance }
import ./matryoshka { Silhouette }

const book_thickness = 22.0
const lintel_height = 80.0
const least_width = 40.0
const letters = ["A", "B", "C", "D", "E", "F", "G"]

pub view Toy(block: Block) {
  // A maker's toy may be too small for its trimmings, so it's drawn larger and then squeezed.
  area = block.area
  (width, height) = (max(area.width, least_width), max(area.height, least_height(block)))
  squeeze = "scale({area.width / width} {max(area.height, 0.0) / height})"
  is_squeezed = (width, height) != (area.width, area.height)

  // Toys in different places get different colors and letters.
  seed = (block.area.left / 8.0).to_int_clamped(0, 1000)

  <g
    class="toy"
    transform="translate({area.left} {area.top}){if is_squeezed { squeeze } else { "" }}"
  >
    match block.toy {
      :plank => <Plank width={width} height={height}/>
      :cubes => <Cubes height={height} seed={seed}/>
      :books => <Books width={width} height={height} seed={seed}/>
      :arch(size) => <Arch width={width} height={height} size={size}/>
      :cushion => <Cushion width={width} height={height}/>
      :drum => <Drum width={width} height={height}/>
    }
  </g>
}

fn least_height(block: Block) -> F64 {
  if block.toy is :arch(_) { lintel_height } else { book_thickness }
}

// How many pieces of about `length` make up `whole`.
fn pieces(whole: F64, length: F64) -> Int { (whole / length).round().to_int_clamped(1, 100) }

view Plank(width: F64, height: F64) {
  <rect class="wood" width={width} height={height} rx="3"/>
  <rect fill="url(#grain)" width={width} height={height}/>
  <path class="sheen" d="M 4 4 H {width - 4.0}"/>
}

view Cubes(height: F64, seed: Int) {
  for row in 0..pieces(height, cube_side) {
    <g class="paint-{(seed + row) % 5}" transform="translate(0 {F64(row) * cube_side})">
      <rect class="cube" width={cube_side} height={cube_side} rx="5"/>
      <rect class="cube-face" x="8" y="8" width="48" height="48" rx="4"/>
      <text class="letter" x="32" y="45">{letters[(seed + row) % letters.size]}</text>
    </g>
  }
}

view Books(width: F64, height: F64, seed: Int) {
  count = pieces(height, book_thickness)
  thickness = height / F64(count)

  for row in 0..count {
    inset = if row == 0 { 0.0 } else { F64((seed + row * row) % 4) * 1.5 }
    <g class="paint-{(seed + 2 * row) % 5}" transform="translate(0 {F64(row) * thickness})">
      <rect class="book" x={inset} width={width - 1.5 * inset} height={thickness} rx="5"/>
      <path class="tooling" d="M 16 3 V {thickness - 3.0} M {width - 16.0} 3 V {thickness - 3.0}"/>
      if (seed + row) % 3 != 0 {
        <rect class="book-label" x={width * 0.32} y="7" width={width * 0.36} height="8" rx="2"/>
      }
    </g>
  }
}

// It wears the color and the number of the largest doll that fits under it. Its posts stand
// behind her, so they don't get in her way.
view Arch(width: F64, height: F64, size: Layers) {
  <g class="arch size-{size}">
    <rect class="wood" width={width} height={height} rx="3"/>
    <rect
      class="carving"
      x="10"
      y="10"
      width={width - 20.0}
      height={max(height - 100.0, 0.0)}
      rx="6"
    />
    for i in 0..pieces(height - 130.0, 44.0) if height >= 132.0 {
      <path
        class="diamond"
        d="M {width / 2.0} {height - 104.0 - F64(i) * 44.0} l 11 -14 l -11 -14 l -11 14 Z"
      />
    }
    <rect class="lintel" y={height - lintel_height} width={width} height={lintel_height} rx="3"/>
    <text class="fits" x={width / 2.0} y={height - 55.0}>"FITS"</text>
    <text class="fits-size" x={width / 2.0} y={height - 14.0}>{size}</text>
  </g>
}

// Where an arch shows its number. No other toy has one.
pub fn sign_area(block: Block) -> Rect? {
  if block.toy is not :arch(_) { return none }
  Rect { ..block.area, top: block.area.bottom() - lintel_height, height: lintel_height }
}

// The far side of an arch's gap, which is drawn behind her.
pub view ArchPosts(block: Block) {
  :arch(size) = block.toy else return
  area = block.area

  <g class="posts size-{size}" transform="translate({area.left} {area.bottom()})">
    <rect width="9" height={clearance(size)}/>
    <rect x={area.width - 9.0} width="9" height={clearance(size)}/>
    <g transform="translate({area.width / 2.0} {clearance(size) / 2.0 + 4.5})">
      <Silhouette size={size}/>
    </g>
  </g>
}

view Cushion(width: F64, height: F64) {
  <rect class="cushion" width={width} height={height} rx={height / 2.2}/>
  <rect class="stitches" x="8" y="7" width={width - 16.0} height={height - 14.0} rx="14"/>

  count = pieces(width, 48.0)

  for i in 1..count {
    <path
      class="tuft"
      d="M {width * F64(i) / F64(count)} {height / 2.0} m -5 -5 l 10 10 m 0 -10 l -10 10"
    />
  }
}

view Drum(width: F64, height: F64) {
  step = width / 8.0
  zigzag = " l {step} {height - 20.0} l {step} {20.0 - height}".repeat(4)

  <rect class="drum" width={width} height={height} rx="6"/>
  <path class="cords" d="M 0 10{zigzag}"/>
  <rect class="drumskin" x="-2" width={width + 4.0} height="12" rx="5"/>
  <rect class="hoop" x="-2" y={height - 11.0} width={width + 4.0} height="11" rx="5"/>
}
