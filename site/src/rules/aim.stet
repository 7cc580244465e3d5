// A throw is chosen in whole numbers, so that there are few enough for a test to try them all.
import ./vector { Vector }

pub const least_strength = 20

// Degrees are counted up from straight ahead, and strength is a percentage.
pub type Degrees = Int where 0 <= it <= 180
pub type Strength = Int where least_strength <= it <= 100
pub data Aim { degrees: Degrees, strength: Strength }

// The nearest aim that's allowed.
pub fn Aim.new(degrees: Int, strength: Int) -> Aim {
  Aim { degrees: degrees.clamp(0, 180), strength: strength.clamp(least_strength, 100) }
}

// The aim for pulling the box back by `pull`, where a length of 1 is a full pull. A very short pull
// is no throw at all, and one that would send the box into the ground sends it level.
pub fn Aim.from_pull(pull: Vector) -> Aim? {
  strength = (pull.length() * 100.0).round().to_int_clamped(0, 100)
  if strength < least_strength { return none }
  downward = if pull.y > 0.0 { pull.y } else { 0.0 }
  Aim(downward.atan2(0.0 - pull.x).to_degrees().round().to_int_clamped(0, 180), strength)
}

pub fn Aim.label(self) -> Text { "{@degrees}° at {@strength}%" }

// The direction of the throw, with a length of 1 at full strength.
pub fn Aim.heading(self) -> Vector {
  Vector(F64(@strength) / 100.0, 0.0).turned(-F64(@degrees).to_radians())
}

expect Aim.from_pull(Vector(-0.3, 0.4)) == Aim(53, 50)
expect Aim.from_pull(Vector(3.0, 3.0)) == Aim(135, 100)
expect Aim.from_pull(Vector(0.0, -0.5)) == Aim(0, 50)
expect Aim.from_pull(Vector(-0.1, 0.1)) is none
