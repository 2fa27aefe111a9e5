// What the player chooses for a toss. It's in whole numbers, so that a toss can be repeated
// exactly.
import json { Json }
import ./geometry { Vector, vector }

// Degrees from straight up, with the right positive.
pub type Lean = Int where -90 <= it <= 90

// A percentage of her top speed.
pub type Strength = Int where 10 <= it <= 100

pub data Aim { lean: Lean, strength: Strength }
pub Aim is Json

pub fn Aim.velocity(self, top_speed: F64) -> Vector {
  angle = F64(@lean).to_radians()
  vector(angle.sin(), -angle.cos()) * (top_speed * F64(@strength) / 100.0)
}

// A slingshot's aim. `pull` leads from the pointer back to where it went down, and a length of 1 is
// full strength. It's none for a pull so short that it was only a click, or has been taken back.
pub fn Aim.from_pull(pull: Vector) -> Aim? {
  strength = try Strength.of((pull.length() * 100.0).round().to_int_clamped(0, 100))
  Aim { lean: pull.x.atan2(-pull.y).to_degrees().round().to_int_clamped(-90, 90), strength }
}

pub fn Aim.nudged(self, lean: Int, strength: Int) -> Aim {
  Aim { lean: (@lean + lean).clamp(-90, 90), strength: (@strength + strength).clamp(10, 100) }
}
