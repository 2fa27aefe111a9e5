// How a doll or an empty shell flies, bounces, slides and stops. Time moves in fixed ticks, so the
// same toss always ends the same way, whatever the screen's frame rate.
import ./blocks { Block, Material, fits, is_in_room, material_of }
import ./geometry { Vector, vector }

pub const ticks_a_second = 240

const tick_seconds = 1.0 / F64(ticks_a_second)
const gravity = 1500.0

// A body rests once it has been slower than this for a tenth of a second. The top of a toss is over
// well before that.
const creeping_speed = 12.0
const ticks_to_rest = 24

// A body reaches this speed by falling about 137 units.
const hard_speed = 640.0

// Anything slower than this doesn't bounce, or it would patter on for ever.
const least_bounce_speed = 90.0

// A body is pushed out a little further than it sank in, so that rounding can't leave it inside.
const skin = 0.001

// A drum always sends her a little sideways too, so that she can't bounce on it for ever.
const least_drum_drift = 110.0

// `drum_speed` is how fast a drum throws the body upward, if it does.
pub data Build { radius: F64, bounciness: F64, drum_speed: F64? = none }

// `speed` is only the part of `velocity` that went into the surface. In a jam, the body was stopped
// by both sides of a gap that's too small for it.
pub data Impact {
  material: Material,
  normal: Vector,
  velocity: Vector,
  speed: F64,
  is_jam: Bool = false,
}

pub type Body { pub readonly position: Vector, pub readonly velocity: Vector, slow_ticks: Int }
  claim is_in_room(@position)

pub fn Body.resting_at(position: Vector) -> Body {
  require is_in_room(position)

  Body { position, velocity: vector(0.0, 0.0), slow_ticks: ticks_to_rest }
}

pub fn Body.is_resting(self) -> Bool { @slow_ticks >= ticks_to_rest }

pub fn Body.launch(edit self, velocity: Vector) {
  @velocity = velocity
  @slow_ticks = 0
}

// Moves the body on by one tick, and returns what it hit.
pub fn Body.advance(edit self, build: Build, blocks: [Block]) -> Impact? {
  claim if old @is_resting() { identical(self, old self) and result is none }

  // It never moves into a block, so no speed can squeeze it along a gap that's too small.
  claim identical(@position, old @position) or fits(@position, build.radius, blocks)

  // Every hard impact is reported, and none is made up.
  claim is_hard_contact(result) == (old self).will_hit_hard(build, blocks)

  // Open air is never an impact, and never stops it.
  spec free = (old self).free_step()
  claim if not old @is_resting() and fits(free.position, build.radius, blocks) {
    result is none and identical(@position, free.position)
  }

  // Whichever way it's going, it can't run hard into wood unnoticed. Here that's all it runs into.
  spec in_way = blocks.filter(block => not block.area.is_clear_of(free.position, build.radius))
  claim if not old @is_resting()
      and not in_way.is_empty()
      and in_way.all(block => is_hard_contact(contact(block, free.position, free.velocity))) {
    result is some(impact) and impact.material == :wood and (impact.is_jam or impact.speed >= 640.0)
  }

  if @is_resting() { return none }

  velocity = @velocity + vector(0.0, gravity * tick_seconds)
  ahead = @position + velocity * tick_seconds
  var step = propose_step(ahead, velocity, build, blocks)
  if fits(step.position, build.radius, blocks) {
    @position = step.position
  } else {
    step = jam(@position, velocity, material_in_way(ahead, velocity, build.radius, blocks))
  }

  @slow_ticks = if step.velocity.length() < creeping_speed { @slow_ticks + 1 } else { 0 }
  @velocity = if @is_resting() { vector(0.0, 0.0) } else { step.velocity }
  step.impact
}

data Step { position: Vector, velocity: Vector, impact: Impact? = none }

// Pushes the body out of up to two blocks, as a corner needs. Two that it meets in the same tick
// count as one impact, which is the harder of them.
fn propose_step(position: Vector, velocity: Vector, build: Build, blocks: [Block]) -> Step {
  spec first = collision(Step { position, velocity }, build, blocks)
  spec second = collision(first, build, blocks)
  claim identical(result.position, second.position) and identical(result.velocity, second.velocity)
  claim identical(result.impact, harder(first.impact, second.impact))

  var step = Step { position, velocity }
  for round in 0..2 {
    invariant identical(step, match round {
      0 => Step { position, velocity }
      1 => first
      else => Step { ..second, impact: harder(first.impact, second.impact) }
    })

    block = deepest_block(step.position, build.radius, blocks) else break
    impact = impact_on(block, step.position, step.velocity)
    depth = build.radius + skin - block.area.offset_of(step.position).length()
    step.position += impact.normal * depth

    if not (impact.speed > 0.0) { continue }
    step.velocity = rebound(impact, build)
    if step.impact is some(first) and impact.hardness() <= first.hardness() { continue }
    step.impact = impact
  }

  step
}

// Its speed is negative if the body is already on its way out of the block.
fn impact_on(block: Block, center: Vector, velocity: Vector) -> Impact {
  claim identical(result, contact(block, center, velocity))

  normal = block.area.offset_of(center).normalize_or_zero()
  Impact { material: material_of(block.toy), normal, velocity, speed: -velocity.dot(normal) }
}

// Taking the deepest first keeps a body from tripping on the seam between two level blocks.
fn deepest_block(center: Vector, radius: F64, blocks: [Block]) -> Block? {
  claim (result is none) == every block in blocks { block.area.is_clear_of(center, radius) }
  claim if result is some(found) {
    not found.area.is_clear_of(center, radius) and any block in blocks { identical(block, found) }
  }

  claim if result is some(found) {
    distance = found.area.offset_of(center).length_squared()
    every block in blocks {
      not (block.area.offset_of(center).length_squared() < distance)
    }
  }

  blocks
    .filter(block => not block.area.is_clear_of(center, radius))
    .min_by(block => block.area.offset_of(center).length_squared())
}

// What a jam counts as, which is the block that the body runs into the hardest. The proposed step's
// impact won't do, since it may come from a rebound that never happens. With no block in the way,
// the body was leaving the room, which is made of wood.
fn material_in_way(center: Vector, velocity: Vector, radius: F64, blocks: [Block]) -> Material {
  // It's one of the blocks that the body would overlap, and none of those is hit harder.
  claim if blocks.all(block => block.area.is_clear_of(center, radius)) {
    result == :wood
  } else {
    any block in blocks {
      material_of(block.toy) == result
        and not block.area.is_clear_of(center, radius)
        and every other in blocks {
          other.area.is_clear_of(center, radius)
            or not is_harder(contact(other, center, velocity), contact(block, center, velocity))
        }
    }
  }

  in_way = blocks
    .filter(block => not block.area.is_clear_of(center, radius))
    .max_by(block => impact_on(block, center, velocity).hardness())
  prove if in_way is some(block) {
    not block.area.is_clear_of(center, radius) and any it in blocks { identical(it, block) }
  }

  prove if in_way is some(block) {
    every other in blocks {
      other.area.is_clear_of(center, radius)
        or not (impact_on(other, center, velocity).hardness()
          > impact_on(block, center, velocity).hardness())
    }
  }

  prove if in_way is some(block) {
    every other in blocks {
      other.area.is_clear_of(center, radius)
        or not is_harder(contact(other, center, velocity), contact(block, center, velocity))
    }
  }

  in_way.map(block => material_of(block.toy)) else :wood
}

fn jam(position: Vector, velocity: Vector, material: Material) -> Step {
  normal = -velocity.normalize_or_zero()
  impact = Impact { material, normal, velocity, speed: velocity.length(), is_jam: true }
  Step { position, velocity: velocity * -0.15, impact }
}

pub fn Impact.is_hard(self) -> Bool { @material == :wood and @speed >= hard_speed }

// For ranking impacts. A hard one outranks any on a cushion or a drum, however fast that is.
fn Impact.hardness(self) -> (Bool, F64) { (@is_hard(), @speed) }

pub fn Impact.is_on_top(self) -> Bool { @normal.y < -0.999 }

// The part of the velocity that ran along the surface.
pub fn Impact.glide(self) -> Vector { @velocity + @normal * @speed }

fn rebound(impact: Impact, build: Build) -> Vector {
  if impact.material == :drumskin and impact.is_on_top() and build.drum_speed is some(speed) {
    drift = max(impact.velocity.x.abs(), least_drum_drift)
    return vector(drift.copysign(impact.velocity.x), -speed)
  }

  is_dull = impact.material == :felt or impact.speed < least_bounce_speed
  bounce = if is_dull { 0.0 } else { impact.speed * build.bounciness }

  // Only level tops have friction, so a body slips off a corner and doesn't hang from it.
  friction = if impact.is_on_top() { grip(impact.material) * (impact.speed + bounce) } else { 0.0 }
  glide = impact.glide()
  glide.normalize_or_zero() * max(glide.length() - friction, 0.0) + impact.normal * bounce
}

table grip(material: Material) -> F64 {
  :wood or :drumskin => 0.5
  :felt              => 1.2
}

// The rest says what an impact is, for the claims above. It's kept apart from the code that finds
// one, so that a slip can't change both.

// Whether the next tick takes the body into wood at 640 or more.
pub spec fn Body.will_hit_hard(self, build: Build, blocks: [Block]) -> Bool {
  if @is_resting() { return false }
  free = @free_step()
  first = collision(free, build, blocks)
  second = collision(first, build, blocks)
  if fits(second.position, build.radius, blocks) {
    is_hard_contact(first.impact) or is_hard_contact(second.impact)
  } else {
    free.velocity.length() >= 640.0
      and material_in_way(free.position, free.velocity, build.radius, blocks) == :wood
  }
}

// Where the next tick would take the body if nothing were in its way.
spec fn Body.free_step(self) -> Step {
  velocity = @velocity + vector(0.0, gravity * tick_seconds)
  Step { position: @position + velocity * tick_seconds, velocity }
}

// The body is pushed out of the block that it's deepest in, and rebounds if it was going into it.
spec fn collision(from: Step, build: Build, blocks: [Block]) -> Step {
  (center, velocity) = (from.position, from.velocity)
  block = deepest_block(center, build.radius, blocks)
    else return Step { position: center, velocity }
  impact = contact(block, center, velocity)
  position = center + impact.normal * (build.radius + skin - block.area.offset_of(center).length())
  if impact.speed > 0.0 {
    Step { position, velocity: rebound(impact, build), impact }
  } else {
    Step { position, velocity }
  }
}

spec fn contact(block: Block, center: Vector, velocity: Vector) -> Impact {
  normal = block.area.offset_of(center).normalize_or_zero()
  material: Material = match block.toy {
    :cushion => :felt
    :drum => :drumskin
    else => :wood
  }

  Impact { material, normal, velocity, speed: -velocity.dot(normal) }
}

spec fn is_hard_contact(found: Impact?) -> Bool {
  found is some(impact) and impact.material == :wood and impact.speed >= 640.0
}

spec fn is_harder(one: Impact, other: Impact) -> Bool {
  if is_hard_contact(one) == is_hard_contact(other) {
    one.speed > other.speed
  } else {
    is_hard_contact(one)
  }
}

spec fn harder(first: Impact?, second: Impact?) -> Impact? {
  if first is some(one) and not (second is some(other) and is_harder(other, one)) {
    first
  } else {
    second
  }
}
