// One person, standing upright in their good clothes and facing left.
import browser
import ../rules/vector { Vector }
import ./ink { Pen }

type Headwear = cap | braid | shawl | fur_hat | bun

pub type Person {
  skin: Text,
  hair: Text,
  robe: Text,
  trim: Text,
  headwear: Headwear,
  is_elder: Bool,
}

// `hand` is measured from between the feet, and `stride` is how far apart those are.
pub data Posture { hand: Vector, stride: F64 = 0.0 }

pub const hand_at_waist = Vector(-13.0, -48.0)
pub const hands_in_greeting = Vector(-14.0, -59.0)

const skins = ["#c68c5e", "#a9714a", "#d6a273", "#b97d52"]
const robes = ["#7d2436", "#35557c", "#c98a2a", "#2f6a58", "#5a4468", "#b5472f", "#54463c"]
const trims = [ink.gold, ink.snow, ink.crimson, ink.pink, "#6fb0ae", ink.paper]

// The lists differ in length, so no two people on the roll are dressed alike.
pub fn Person.new(number: Int) -> Person {
  is_elder = number % 8 == 0 or number % 11 == 6
  Person {
    skin: skins[number % skins.size],
    hair: if is_elder { "#e4e2dc" } else { ink.black },
    robe: robes[(number + 1) % robes.size],
    trim: trims[number % trims.size],
    headwear: Headwear.all[(number + 3) % Headwear.all.size],
    is_elder,
  }
}

pub fn Person.draw(self, pen: Pen, posture: Posture) {
  if @is_elder { ink.rod(pen, Path2D("M-15 0L-13 -52"), 0.9, ink.timber) }
  for foot in [-2.5 - posture.stride, 3.0 + posture.stride] {
    ink.rod(pen, Path2D("M{foot / 2.0} -30L{foot} -4"), 3.4, ink.paper)
    ink.shape(pen, "M{foot + 2.6} -5v5h-9q0 -3 4 -5Z", "#4a2f28", width: 0.8)
  }

  @draw_clothes(pen)
  ink.placed(pen, Vector(0.0, -75.0), () => @draw_head(pen))

  hand = posture.hand
  elbow = Vector(1.0, -61.0).toward(hand, 0.4) + Vector(3.0, 12.0)
  ink.rod(pen, Path2D("M1 -61Q{elbow.x} {elbow.y} {hand.x + 3.0} {hand.y + 2.0}"), 4.4, @robe)
  ink.solid(pen, ink.circle(hand, 2.7), @skin, width: 0.8)
}

fn Person.draw_clothes(self, pen: Pen) {
  is_in_coat = @headwear is :cap | :fur_hat
  hem = if is_in_coat { -24 } else { -7 }
  ink.shape(
    pen,
    "M-3 -68Q-9 -65 -8 -46L-11 {hem}Q0 {hem + 3} 12 {hem}L8 -46Q10 -66 3 -68Z",
    @robe,
    width: 1.0,
  )
  ink.line(pen, "M4 -42L6 {hem}M6.5 -42L9 {hem}", 0.5)
  ink.line(pen, "M2 -66L-6 -55", 1.8, color: @trim)
  if not is_in_coat {
    for stripe in 0..9 {
      ink.line(
        pen,
        "M{-7.0 - F64(stripe) / 5.0} {-41 + stripe * 3}H-1",
        2.2,
        color: trims[stripe % trims.size],
      )
    }
  }

  ink.shape(pen, "M-8 -48H8V-43H-8Z", @trim, width: 0.7)
}

fn Person.draw_head(self, pen: Pen) {
  ink.shape(
    pen,
    "M-2 9V7Q-7 7 -6.6 2.4L-8 1.4L-6.4 -2C-6 -10 7 -10 7 -1Q7 4 3 6V9Z",
    @skin,
    width: 0.8,
  )
  ink.shape(pen, "M-6.4 -4C-4 -12 9 -10 7.4 0Q7 4 3.6 5Q4 -4 -6.4 -4Z", @hair, width: 0.7)
  ink.fill(pen, ink.circle(Vector(-3.6, -0.8), 0.85), ink.black)
  ink.line(pen, "M-5.6 4Q-4 4.6 -2.8 3.4", 0.6)
  match @headwear {
    :cap => ink.shape(pen, "M-7 -4L-5 -14L6 -11L7.6 -3Z", @trim, width: 0.8)
    :braid => ink.rod(pen, Path2D("M6 2Q11 12 10 27"), 1.8, @hair)
    :shawl =>
      ink.shape(pen, "M-7 -4C-5 -14 10 -12 9 0L12 24Q3 18 1 7Q4 -4 -7 -4Z", @trim, width: 0.8)
    :fur_hat => {
      ink.shape(pen, "M-5 -7L-4 -16H5L6 -7Z", @trim, width: 0.8)
      ink.rod(pen, Path2D("M-7 -6.5H7.5"), 3.0, "#b08a5a")
    }
    :bun => ink.solid(pen, ink.circle(Vector(8.6, -2.0), 3.8), @hair, width: 0.7)
  }
}
