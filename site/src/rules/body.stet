// How a doll or an empty shell flies, bounces, slides and stops. Time moves in fixed ticks, so the
// same toss always ends the same way, whatever the screen's frame rate.
import ./blocks { Block, Material, fits, is_in_room, material_of }
import ./geometry { Vector, vector }

pub const ticks_a_second = 240

const tick_seconds = 1.0 / F64(ticks_a_second)
const gravity = 1500.0

// A body rests once it has been slower than this for a tenth of a second. The top of a toss is over
// well before that.
const creeping_speed = 12.0
const ticks_to_rest = 24

// A body reaches this speed by falling about 137 units.
const hard_speed = 640.0

// Anything slower than this doesn't bounce, or it would patter on for ever.
const least_bounce_speed = 90.0

// A body is pushed out a little further than it sank in, so that rounding can't leave it inside.
const skin = 0.001

// A drum always sends her a little sideways too, so that she can't bounce on it for ever.
const least_drum_drift = 110.0

// `drum_speed` is how fast a drum throws the body upward, if it does.
pub data Build { radius: F64, bounciness: F64, drum_speed: F64? = none }

// `speed` is only the part of `velocity` that went into the surface. In a jam, the body was stopped
// by both sides of a gap that's too small for it.
pub data Impact {
  material: Material,
  normal: Vector,
  velocity: Vector,
  speed: F64,
  is_jam: Bool = false,
}

pub type Body { pub readonly position: Vector, pub readonly velocity: Vector, slow_ticks: Int }
  claim is_in_room(@position)

pub fn Body.resting_at(position: Vector) -> Body {
  require is_in_room(position)

  Body { position, velocity: vector(0.0, 0.0), slow_ticks: ticks_to_rest }
}

pub fn Body.is_resting(self) -> Bool { @slow_ticks >= ticks_to_rest }

pub fn Body.launch(edit self, velocity: Vector) {
  @velocity = velocity
  @slow_ticks = 0
}

// Moves the body on by one tick, and returns what it hit.
pub fn Body.advance(edit self, build: Build, blocks: [Block]) -> Impact? {
  claim if old @is_resting() { identical(self, old self) and result is none }

  // It never moves into a block, so no speed can squeeze it along a gap that's too small.
  claim identical(@position, old @position) or fits(@position, build.radius, blocks)

  if @is_resting() { return none }

  velocity = @velocity + vector(0.0, gravity * tick_seconds)
  ahead = @position + velocity * tick_seconds
  var step = propose_step(ahead, velocity, build, blocks)
  if fits(step.position, build.radius, blocks) {
    @position = step.position
  } else {
    step = jam(@position, velocity, material_in_way(ahead, velocity, build.radius, blocks))
  }

  @slow_ticks = if step.velocity.length() < creeping_speed { @slow_ticks + 1 } else { 0 }
  @velocity = if @is_resting() { vector(0.0, 0.0) } else { step.velocity }
  step.impact
}

data Step { position: Vector, velocity: Vector, impact: Impact? = none }

// Pushes the body out of up to two blocks, as a corner needs. Two that it meets in the same tick
// count as one impact, which is the harder of them.
fn propose_step(position: Vector, velocity: Vector, build: Build, blocks: [Block]) -> Step {
  var step = Step { position, velocity }
  for _ in 0..2 {
    block = deepest_block(step.position, build.radius, blocks) else break
    impact = impact_on(block, step.position, step.velocity)
    depth = build.radius + skin - block.area.offset_of(step.position).length()
    step.position += impact.normal * depth

    if not (impact.speed > 0.0) { continue }
    step.velocity = rebound(impact, build)
    if step.impact is some(first) and impact.hardness() <= first.hardness() { continue }
    step.impact = impact
  }

  step
}

// Its speed is negative if the body is already on its way out of the block.
fn impact_on(block: Block, center: Vector, velocity: Vector) -> Impact {
  normal = block.area.offset_of(center).normalize_or_zero()
  Impact { material: material_of(block.toy), normal, velocity, speed: -velocity.dot(normal) }
}

// Taking the deepest first keeps a body from tripping on the seam between two level blocks.
fn deepest_block(center: Vector, radius: F64, blocks: [Block]) -> Block? {
  blocks
    .filter(block => not block.area.is_clear_of(center, radius))
    .min_by(block => block.area.offset_of(center).length_squared())
}

// What a jam counts as, which is the block that the body runs into the hardest. The proposed step's
// impact won't do, since it may come from a rebound that never happens. With no block in the way,
// the body was leaving the room, which is made of wood.
fn material_in_way(center: Vector, velocity: Vector, radius: F64, blocks: [Block]) -> Material {
  in_way = blocks
    .filter(block => not block.area.is_clear_of(center, radius))
    .max_by(block => impact_on(block, center, velocity).hardness())
  in_way.map(block => material_of(block.toy)) else :wood
}

fn jam(position: Vector, velocity: Vector, material: Material) -> Step {
  normal = -velocity.normalize_or_zero()
  impact = Impact { material, normal, velocity, speed: velocity.length(), is_jam: true }
  Step { position, velocity: velocity * -0.15, impact }
}

pub fn Impact.is_hard(self) -> Bool { @material == :wood and @speed >= hard_speed }

// For ranking impacts. A hard one outranks any on a cushion or a drum, however fast that is.
fn Impact.hardness(self) -> (Bool, F64) { (@is_hard(), @speed) }

pub fn Impact.is_on_top(self) -> Bool { @normal.y < -0.999 }

// The part of the velocity that ran along the surface.
pub fn Impact.glide(self) -> Vector { @velocity + @normal * @speed }

fn rebound(impact: Impact, build: Build) -> Vector {
  if impact.material == :drumskin and impact.is_on_top() and build.drum_speed is some(speed) {
    drift = max(impact.velocity.x.abs(), least_drum_drift)
    return vector(drift.copysign(impact.velocity.x), -speed)
  }

  is_dull = impact.material == :felt or impact.speed < least_bounce_speed
  bounce = if is_dull { 0.0 } else { impact.speed * build.bounciness }

  // Only level tops have friction, so a body slips off a corner and doesn't hang from it.
  friction = if impact.is_on_top() { grip(impact.material) * (impact.speed + bounce) } else { 0.0 }
  glide = impact.glide()
  glide.normalize_or_zero() * max(glide.length() - friction, 0.0) + impact.normal * bounce
}

table grip(material: Material) -> F64 {
  :wood or :drumskin => 0.5
  :felt              => 1.2
}
