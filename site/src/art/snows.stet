// Mountains as an engraver cuts them: lit from the left, with the shaded side ruled in fine lines.
import browser
import random { Rng }
import ../rules/vector { Vector }
import ./ink { Pen }

pub data Tint { light: Text, shade: Text, line: Text }

pub const snowy = Tint { light: ink.snow, shade: ink.pale_blue, line: ink.blue }
pub const wooded = Tint { light: "#b9cba4", shade: "#8fb09c", line: "#4c7a6c" }

// A main summit, with lesser spurs in front of it.
pub fn draw_massif(pen: Pen, summit: Vector, spread: Vector, tint: Tint, seed: Int) {
  var rng = random.new(seed)
  draw_peak(pen, summit, spread, tint, edit rng)
  for i in 0..7 {
    drop = 0.2 + 0.085 * F64(i)
    side = (if i % 2 == 0 { -1.0 } else { 1.0 }) * (0.25 + 0.55 * rng.float())
    spur = summit + Vector(side * spread.x, spread.y) * drop
    draw_peak(pen, spur, spread * (1.0 - drop), tint, edit rng)
  }
}

fn draw_peak(pen: Pen, summit: Vector, spread: Vector, tint: Tint, edit rng: Rng) {
  left = ridge(summit, summit + Vector(-spread.x, spread.y), 0.035, edit rng)
  right = ridge(summit, summit + spread, 0.035, edit rng)
  spine = ridge(summit, summit + Vector(spread.x * 0.15, spread.y), 0.06, edit rng)

  whole = ink.path_through(left.reversed() + right)
  ink.fill(pen, whole, tint.light)
  ink.inside(pen, whole, () => ink.stroke(pen, drifts(spine, edit rng), 0.6, color: tint.line))

  shaded = ink.path_through(spine.reversed() + right)
  ink.fill(pen, shaded, tint.shade)
  ink.inside(
    pen,
    shaded,
    () => ink.stroke(pen, ruling(summit, spread, edit rng), 0.75, color: tint.line),
  )
  ink.stroke(pen, ink.path_through(spine), 1.0, color: tint.line)
  ink.stroke(pen, whole, 1.2, color: tint.line)
}

fn ridge(from: Vector, to: Vector, roughness: F64, edit rng: Rng) -> List<Vector> {
  var points: List<Vector> = [from]
  for i in 1..=18 {
    jog = (rng.float() - 0.5) * roughness * (to - from).length() * min(F64(i) / 2.0, 1.5)
    points.push(from.toward(to, F64(i) / 18.0) + Vector(jog, 0.0))
  }

  points
}

// The lines on the shaded side. They're crossed near the ridge, where the shadow is deepest.
fn ruling(summit: Vector, spread: Vector, edit rng: Rng) -> Path2D {
  lines = Path2D()
  for depth in -200..spread.y.to_int_clamped(0, 4000) by 7 {
    start = summit + Vector(-40.0, F64(depth))
    ink.add_line(lines, start, start + Vector(spread.x, spread.y * 1.25))
    reach = 45.0 + F64(depth) * (0.22 + 0.14 * rng.float())
    ink.add_line(lines, start, start + Vector(reach, -0.3 * reach))
  }

  lines
}

// A few broken strokes that run down the lit side.
fn drifts(spine: [Vector], edit rng: Rng) -> Path2D {
  lines = Path2D()
  for i in 1..spine.size {
    length = 14.0 + 60.0 * rng.float()
    for stroke in 0..4 {
      start = spine[i - 1].toward(spine[i], F64(stroke) / 5.0)
      ink.add_line(lines, start, start + Vector(-0.7, 0.75) * (length / F64(stroke + 1)))
    }
  }

  lines
}
