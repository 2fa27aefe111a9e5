// Gates, and the switches that lift them.
import ./blocks { Block }
import ./body { Body }
import ./doll { Doll }
import ./geometry { Rect, Vector }
import ./sizes { Layers, radius }

pub const plate_width = 120.0
pub const bell_radius = 24.0

// A gate is quick, so that she can't step off a plate and dash under it before it falls.
pub const ticks_to_lift = 40

// A plate is on only while something of at least its size lies on it. A bell stays on once she has
// touched it.
pub type Trigger = plate(Layers) | bell

// `at` is the middle of a plate's top, or of a bell.
pub data Switch { trigger: Trigger, at: Vector, is_on: Bool = false }

pub type Lift = Int where 0 <= it <= ticks_to_lift

pub data Gate { doorway: Rect, switches: List<Switch>, lift: Lift = 0 }

// The gate slides up into the wall above its doorway.
pub fn Gate.block(self) -> Block {
  raised = @doorway.height * F64(@lift) / F64(ticks_to_lift)
  Block { toy: :plank, area: Rect { ..@doorway, top: @doorway.top - raised } }
}

pub fn Gate.is_moving(self) -> Bool { 0 < @lift < ticks_to_lift }

// Reads the switches, and moves the gate on by one tick.
pub fn Gate.advance(edit self, doll: Doll) {
  // A shut gate stays shut until every one of its switches is on.
  claim if old @lift == 0 { (@lift > 0) == @switches.all(it => it.is_on) }

  // It never comes down on her or on a shell.
  claim if @lift < old @lift { doll.is_clear_of(@doorway) }

  // It rises while its switches are on, and falls as soon as one is off and the way is clear.
  claim if @switches.all(it => it.is_on) {
    @lift == min(old @lift + 1, ticks_to_lift)
  } else if doll.is_clear_of(@doorway) {
    @lift == max(old @lift - 1, 0)
  }

  // Each switch is read afresh, and nothing is moved.
  claim identical(@doorway, old @doorway) and @switches.size == old @switches.size
  claim every i, switch in old @switches {
    identical(@switches[i], Switch { ..switch, is_on: switch.should_be_on(doll) })
  }

  for edit switch in @switches { switch.is_on = switch.senses(doll) }

  is_held = @switches.all(it => it.is_on) or (@lift > 0 and not is_empty(@doorway, doll))
  @lift = if is_held { min(@lift + 1, ticks_to_lift) } else { max(@lift - 1, 0) }
}

// The claims use `Doll.is_clear_of` in place of this, so that a slip can't change both.
fn is_empty(doorway: Rect, doll: Doll) -> Bool {
  doorway.is_clear_of(doll.body.position, doll.radius())
    and doll.nest.loose.all(shell => doorway.is_clear_of(shell.body.position, radius(shell.size)))
}

fn Switch.senses(self, doll: Doll) -> Bool {
  claim result == @should_be_on(doll)

  match @trigger {
    :bell => @is_on or (doll.body.position - @at).length() <= doll.radius() + bell_radius
    :plate(least) => @load(doll) >= least
  }
}

// The size of the largest thing that's at rest on a plate, or 0 if it's bare.
fn Switch.load(self, doll: Doll) -> Int {
  var sizes = doll.nest.loose.filter(it => @bears(it.body, it.size)).map(it => it.size)
  if @bears(doll.body, doll.layers()) { sizes.push(doll.layers()) }
  sizes.max() else 0
}

fn Switch.bears(self, body: Body, size: Layers) -> Bool {
  body.is_resting()
    and (body.position.x - @at.x).abs() <= plate_width / 2.0 + 0.4 * radius(size)
    and (body.position.y + radius(size) - @at.y).abs() < 2.0
}

// The rest is for the claims. It's kept apart from `senses`, so that a slip can't change both.

// Only she can ring a bell, and weights don't add up on a plate.
pub spec fn Switch.should_be_on(self, doll: Doll) -> Bool {
  layers = doll.nest.layers
  match @trigger {
    :bell => @is_on or (doll.body.position - @at).length() <= radius(layers) + 24.0
    :plate(least) => (layers >= least and lies_on(@at, doll.body, layers))
      or any shell in doll.nest.loose {
        shell.size >= least and lies_on(@at, shell.body, shell.size)
      }
  }
}

// A plate is 120 wide, and a body's base reaches 0.4 of its radius to each side.
spec fn lies_on(plate: Vector, body: Body, size: Layers) -> Bool {
  body.is_resting()
    and (body.position.x - plate.x).abs() <= 60.0 + 0.4 * radius(size)
    and (body.position.y + radius(size) - plate.y).abs() < 2.0
}
