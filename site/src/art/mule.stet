// The mule, who chews through everything.
import browser
import math { pi }
import ../rules/pair { Body }
import ../rules/vector { Vector }
import ./ink { Pen }

const coat = "#84604a"
const dark_coat = "#553d33"
const mealy = "#ead9b8"

const trunk = "M-50 -8C-50 -28 -30 -29 -12 -24C4 -21 16 -25 24 -29C34 -38 46 -48 58 -48L66 -24C54 -18 49 -6 45 6C41 20 30 22 20 21C4 27 -14 26 -26 19C-42 21 -50 8 -50 -8Z"
const skull = "M-8 -8C0 -15 12 -13 20 -9L44 -3C53 0 52 12 44 12L24 14C12 22 -4 19 -9 8Z"

pub fn draw(pen: Pen, mule: Body, is_aloft: Bool, seconds: F64) {
  // Its stride follows the ground that it covers, and in the air its legs only dangle.
  stride = if is_aloft { seconds * 3.0 } else { mule.position.x / 17.0 }
  reach = if is_aloft { 0.14 } else { min(mule.velocity.x.abs() / 400.0, 0.6) }
  ink.placed(pen, mule.position, () => {
    draw_leg(pen, Vector(-29.0, 6.0), -5.0, stride + pi, reach, dark_coat)
    draw_leg(pen, Vector(24.0, 6.0), 1.0, stride, reach, dark_coat)
    ink.placed(pen, Vector(-47.0, -17.0), () => draw_tail(pen), turn: 0.16 * (seconds * 1.7).sin())
    draw_leg(pen, Vector(-38.0, 6.0), -5.0, stride, reach, coat)
    draw_leg(pen, Vector(34.0, 6.0), 1.0, stride + pi, reach, coat)
    draw_trunk(pen)
    draw_saddle(pen)
    ink.placed(
      pen,
      Vector(60.0, -40.0),
      () => draw_head(pen, seconds),
      turn: 0.55 + 0.12 * reach * stride.sin(),
    )
  }, turn: mule.turn)
}

fn draw_leg(pen: Pen, hip: Vector, knee: F64, stride: F64, reach: F64, color: Str) {
  ink.placed(pen, hip, () => {
    ink.placed(
      pen,
      Vector(knee, 27.0),
      () => {
        ink.shape(pen, "M-4 -2L-2.6 15L-3.6 20H4L3 15L4 -2Z", color)
        ink.shape(pen, "M-3.6 19.5L-4 24H6.5L4 19.5Z", ink.black)
      },
      turn: reach * 1.3 * max(0.0, -stride.cos()),
    )
    ink.shape(pen, "M-10 0Q-8 16 {knee - 4.4} 27Q{knee} 32 {knee + 4.4} 27Q6 16 9 0Z", color)
  }, turn: reach * stride.sin())
}

fn draw_tail(pen: Pen) {
  ink.rod(pen, Path2D("M0 0Q-11 4 -11 22"), 3.0, coat)
  ink.shape(pen, "M-11 14C-21 28 -16 40 -13 48C-6 38 -3 26 -11 14Z", ink.black)
}

fn draw_trunk(pen: Pen) {
  ink.shape(pen, "M19 -26C28 -42 42 -56 58 -56L60 -44Z", ink.black)
  outline = Path2D(trunk)
  ink.fill(pen, outline, coat)
  ink.inside(pen, outline, () => {
    ink.fill(pen, Path2D("M-28 22Q-2 8 26 22V30H-28Z"), mealy)
    for x in -52..66 by 3 {
      top = if x < 30 { -2 + x * x % 5 } else { 28 - x - x % 4 }
      ink.line(pen, "M{x} {top}q1 14 -8 28", 0.5)
    }
  })

  ink.stroke(pen, outline, 1.6)
  ink.rod(pen, Path2D("M37 -40Q42 -22 53 -12"), 2.6, ink.crimson)
  ink.shape(pen, "M54 -11Q49 -9 48 0H60Q59 -9 54 -11Z", ink.gold)
}

fn draw_saddle(pen: Pen) {
  ink.rod(pen, Path2D("M-2 6V24M-24 -14Q-38 -8 -49 -12"), 2.4, ink.gold)
  ink.shape(pen, "M-27 -27Q-4 -21 20 -27L18 7Q-4 11 -25 7Z", ink.crimson)
  ink.line(pen, "M-22 -22L-21 3Q-4 6 14 3L15 -22", 1.6, color: ink.gold)
  ink.shape(pen, "M-4 -17L4 -9L-4 -1L-12 -9Z", ink.paper, width: 0.8)
  for x in -23..18 by 8 { ink.line(pen, "M{x} 10v4", 2.2, color: ink.gold) }
  ink.shape(pen, "M-29 -32H21L18 -24Q-4 -20 -26 -24Z", ink.timber)
}

fn draw_head(pen: Pen, seconds: F64) {
  flick = 0.3 * (seconds * 0.6).sin().powi(60)
  draw_ear(pen, Vector(2.0, -9.0), -0.35, dark_coat)
  ink.placed(
    pen,
    Vector(18.0, 11.0),
    () => draw_jaw(pen),
    turn: 0.08 + 0.09 * (seconds * 7.0).sin(),
  )

  outline = Path2D(skull)
  ink.fill(pen, outline, coat)
  ink.inside(pen, outline, () => ink.fill(pen, ink.circle(Vector(49.0, 6.0), 16.0), mealy))
  ink.stroke(pen, outline, 1.5)
  ink.line(pen, "M43 2q3 0 3 3", 1.5)
  ink.line(pen, "M29 -6L27 13M28 5L2 8L-4 -9", 2.0, color: ink.crimson)

  // Its eyelid is never more than half open.
  ink.fill(pen, ink.circle(Vector(13.0, -2.0), 5.4), mealy)
  ink.shape(pen, "M10 -0.5A3 3 0 0 0 16 -3Z", ink.black, width: 0.5)
  ink.line(pen, "M8.4 0L17.6 -3.8", 1.4)
  draw_ear(pen, Vector(-4.0, -7.0), -0.85 - flick, coat)
}

fn draw_jaw(pen: Pen) {
  ink.shape(pen, "M-2 -2H28Q29 6 20 7L0 6Z", mealy)
  ink.line(pen, "M18 1Q32 2 42 -3", 1.5, color: ink.green)
  ink.shape(
    pen,
    "M33 1Q40 1 44 8Q35 9 33 1ZM39 -2Q42 -11 51 -10Q48 -2 39 -2Z",
    ink.meadow,
    width: 0.8,
  )
}

fn draw_ear(pen: Pen, root: Vector, turn: F64, color: Str) {
  ink.placed(pen, root, () => {
    ink.shape(pen, "M-3 0C-9 -14 -5 -28 0 -36C6 -27 8 -13 3 0Z", color)
    ink.fill(pen, Path2D("M0 -4Q-4 -16 0 -28Q4 -16 0 -4Z"), mealy)
  }, turn: turn)
}
