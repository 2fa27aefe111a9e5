// The doll in flight: when a knock takes a shell off her, and when a drop puts one back on.
import ./aim { Aim }
import ./blocks { Block }
import ./body { Body, Build, Impact }
import ./geometry { Rect, Vector, vector }
import ./nest { Nest, Shell }
import ./sizes { Layers, bounciness, radius, top_speed }

const gentle_speed = 620.0

// Contact that's slower than this is only her own weight, and isn't worth reporting.
const faint_speed = 90.0

// The doll inside takes a few ticks to reach whatever her shell was stopped by, and up to 14 in a
// jam. So a knock lasts a sixteenth of a second, and anything that she hits meanwhile is part of
// it.
const ticks_a_knock = 15

// Why a shell that she dropped into didn't go on.
pub type Miss = too_fast | too_big

// `knocked` and `dressed` are the only events that change her size.
pub type Event = knocked(Impact) | bumped(Impact) | dressed | missed(Miss)

// `knock_ticks` is how much longer her last knock lasts.
pub type Doll { pub readonly body: Body, pub readonly nest: Nest, pub readonly knock_ticks: Size }

pub fn Doll.new(body: Body) -> Doll {
  claim result.layers() == 5 and result.knock_ticks == 0

  Doll { body, nest: Nest(), knock_ticks: 0 }
}

pub fn Doll.layers(self) -> Layers { @nest.layers }
pub fn Doll.radius(self) -> F64 { radius(@layers()) }

pub fn Doll.feet(self) -> Vector {
  claim identical(result, @body.position + vector(0.0, radius(@nest.layers)))

  @body.position + vector(0.0, @radius())
}

// Whether the next tick takes her into wood hard, while she has a shell to lose and her last knock
// is over.
pub spec fn Doll.will_shed(self, blocks: [Block]) -> Bool {
  @nest.layers > 1 and @knock_ticks == 0 and @body.will_hit_hard(build_of(@nest.layers), blocks)
}

// Whether neither she nor any loose shell overlaps the area.
pub spec fn Doll.is_clear_of(self, area: Rect) -> Bool {
  area.is_clear_of(@body.position, radius(@nest.layers))
    and every shell in @nest.loose { area.is_clear_of(shell.body.position, radius(shell.size)) }
}

pub fn Doll.toss(edit self, aim: Aim) {
  claim @layers() == old @layers() and @knock_ticks == old @knock_ticks
  claim every i, shell in old @nest.loose { identical(@nest.loose[i].body, shell.body) }
  claim every shell in @nest.loose { not shell.is_fresh }

  // She leaves as she was aimed, by the top speed of the size that she is now.
  claim identical(@body.velocity, aim.velocity(top_speed(@layers()))) and not @body.is_resting()

  @body.launch(aim.velocity(top_speed(@layers())))
  @nest.ready_shells()
}

pub fn Doll.drop_shells(edit self, blocks: [Block]) {
  claim @knock_ticks == old @knock_ticks
  claim every block in blocks {
    if (old self).is_clear_of(block.area) { @is_clear_of(block.area) }
  }

  @nest.drop_shells(blocks)
}

// Moves her on by one tick.
pub fn Doll.advance(edit self, blocks: [Block]) -> Event? {
  // A hard impact takes off exactly one shell, if she has one, and nothing else takes any off.
  spec sheds = (old self).will_shed(blocks)
  claim (@layers() < old @layers()) == sheds
  claim old @layers() - 1 <= @layers() <= old @layers() + 1

  // One bang never costs two shells, since she keeps the next for 15 ticks, and for no longer.
  claim @knock_ticks == if @layers() < old @layers() { 15 } else { max(old @knock_ticks - 1, 0) }
  claim if old @knock_ticks > 0 { @layers() >= old @layers() }

  // She grows just when she drops gently into the shell that's one size larger, and she ends up in
  // its place.
  spec is_catch = any shell in old @nest.loose {
    shell.size == old @layers() + 1
      and shell.body.is_resting()
      and not shell.is_fresh
      and old @body.velocity.length() <= 620.0
      and shell.is_entered(old @feet(), (old self).next_step(blocks).0.feet())
  }

  claim (@layers() > old @layers()) == (is_catch and not sheds)
  claim every shell in old @nest.loose {
    if shell.size == @layers() { identical(@body, shell.body) }
  }

  // A shell that she doesn't put on is left as it was.
  claim every i, shell in old @nest.loose {
    shell.size == @layers() or identical(@nest.loose[i], shell)
  }

  // A shell that comes off starts from where she is, and can't catch her until the next toss.
  claim every shell in @nest.loose {
    if shell.size == old @layers() {
      identical(shell.body.position, @body.position) and shell.is_fresh
    }
  }

  // Neither moving nor changing size puts her or a shell inside a block.
  claim every block in blocks {
    if (old self).is_clear_of(block.area) { @is_clear_of(block.area) }
  }

  claim (result is some(:knocked(_))) == (@layers() < old @layers())
  claim (result is some(:dressed)) == (@layers() > old @layers())

  (feet, speed) = (@feet(), @body.velocity.length())
  (moved, contact) = @next_step(blocks)
  @body = moved.body
  if @knock_ticks > 0 {
    @knock_ticks -= 1
  } else if contact is some(impact) and impact.is_hard() and @layers() > 1 {
    // The doll inside fits wherever the shell did.
    prove every block in blocks {
      if block.area.is_clear_of(@body.position, @radius()) {
        block.area.is_clear_of(@body.position, radius(@layers() - 1))
      }
    } by {
      smaller_fits(block.area, @body.position, @layers())
    }

    @nest.shed(@body)
    @body.launch(onward_velocity(impact))
    @knock_ticks = ticks_a_knock
    return :knocked(impact)
  }

  if @nest.next_shell() is some(shell) and @has_dropped_into(shell, feet) {
    if not (speed <= gentle_speed) { return :missed(:too_fast) }
    @body = shell.body
    @nest.put_on_next_shell()
    return :dressed
  }

  if @has_dropped_into_wrong_shell(feet) { return :missed(:too_big) }
  if contact is some(impact) and impact.speed > faint_speed { :bumped(impact) } else { none }
}

// Where the next tick takes her if no shell comes off or goes on, and what she hits on the way.
fn Doll.next_step(self, blocks: [Block]) -> (Doll, Impact?) {
  claim identical(result.0.nest, @nest)
  claim every block in blocks {
    if @is_clear_of(block.area) { result.0.is_clear_of(block.area) }
  }

  var moved = self
  impact = moved.body.advance(build_of(@layers()), blocks)
  (moved, impact)
}

proof fn smaller_fits(area: Rect, center: Vector, size: Layers) {
  require size > 1
  claim if area.is_clear_of(center, radius(size)) { area.is_clear_of(center, radius(size - 1)) }
}

fn build_of(size: Layers) -> Build {
  claim result.radius == radius(size) and result.bounciness == bounciness(size)

  Build { radius: radius(size), bounciness: bounciness(size), drum_speed: 1.3 * top_speed(size) }
}

fn Doll.has_dropped_into(self, shell: Shell, feet_before: Vector) -> Bool {
  not shell.is_fresh and shell.body.is_resting() and shell.is_entered(feet_before, @feet())
}

// Shells can lie one inside another, and it's no mistake to pass a larger rim on the way to the
// right one.
fn Doll.has_dropped_into_wrong_shell(self, feet_before: Vector) -> Bool {
  if @nest.next_shell() is some(next) and next.is_in_line(@feet()) { return false }
  @nest.loose.any(shell => @has_dropped_into(shell, feet_before))
}

// The shell takes the blow, so the doll inside springs away with no friction. If it was the shell
// that jammed in a gap, she carries straight on.
fn onward_velocity(impact: Impact) -> Vector {
  if impact.is_jam { return impact.velocity * 0.85 }
  impact.glide() + impact.normal * (0.5 * impact.speed)
}
