// What the player chooses for a toss. It's in whole numbers, so that a toss can be repeated
// exactly.
import ./geometry { Vector, vector }

// Degrees from straight up, with the right positive.
pub type Lean = Int where -90 <= it <= 90

// A percentage of her top speed.
pub type Strength = Int where 10 <= it <= 100

pub data Aim { lean: Lean, strength: Strength }

pub fn Aim.velocity(self, top_speed: F64) -> Vector {
  angle = F64(@lean).to_radians()
  vector(angle.sin(), -angle.cos()) * (top_speed * F64(@strength) / 100.0)
}
