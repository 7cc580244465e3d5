// The ground that the mule walks on: engraved rock, capped with turf below and snow above.
import browser
import random
import ../area { Area }
import ../rules/land { course_of, ground_at, outline }
import ../rules/vector { Vector }
import ./ink { Pen }
import ./snows

pub const snow_line = -860.0

const crag_spacing = 84.0

pub fn draw_ground(pen: Pen, area: Area) {
  near = area.grown(Vector(60.0, 60.0))
  surface = [ground_at(near.left)]
    + outline.filter(point => near.left < point.x < near.right)
    + [ground_at(near.right)]
  body = ink.path_through(surface + [Vector(near.right, 9000.0), Vector(near.left, 9000.0)])

  wash = pen.create_linear_gradient(0, -1800, 0, 300)
  wash.add_color_stop(0, "#8fa3ba")
  wash.add_color_stop(0.5, "#a58a86")
  wash.add_color_stop(0.8, "#bf8a52")
  wash.add_color_stop(1, "#a5703f")
  pen.fill_style = wash
  pen.fill(body)

  ink.inside(pen, body, () => {
    draw_strata(pen, near)
    draw_crags(pen, area, "rgb(45 32 38 / 0.75)")
    draw_cap(pen, near)
    draw_great_peak(pen, area)
  })

  ink.stroke(pen, ink.path_through(surface), 2.6)
}

// Evenly spaced numbers that cover a span, and fall in the same places for any span.
pub fn steps(from: F64, to: F64, step: F64) -> List<F64> {
  first = (from / step).floor()
  List.filled_by(((to - from) / step).to_int_clamped(0, 9999) + 3, i => (first + F64(i)) * step)
}

fn draw_strata(pen: Pen, area: Area) {
  for y in steps(area.top, area.bottom, 7.0) {
    points = steps(area.left, area.right, 24.0).map(
      x => Vector(x, y + 22.0 * (x / 170.0 + y / 210.0).sin() + 5.0 * (x / 41.0 - y / 60.0).sin())
    )
    ink.stroke(
      pen,
      ink.path_through(points),
      0.9 + 0.6 * (y / 19.0).sin(),
      color: "rgb(60 38 36 / 0.3)",
    )
  }
}

// Cracks in a rock face, each with a hatched shadow to its right.
pub fn draw_crags(pen: Pen, area: Area, color: Str) {
  for x in steps(area.left - 140.0, area.right, crag_spacing) {
    for y in steps(area.top - 260.0, area.bottom, crag_spacing * 1.5) {
      draw_crag(pen, Vector(x, y), color)
    }
  }
}

fn draw_crag(pen: Pen, corner: Vector, color: Str) {
  var rng = random.new((corner.x * 7919.0 + corner.y).to_int_clamped())
  var point = corner + Vector(rng.float(), rng.float() * 1.3) * crag_spacing, lean = 0.0
  (crack, shadow) = (Path2D(), Path2D())
  (rows, width) = (rng.between(10, 28), 14.0 + 26.0 * rng.float())
  crack.move_to(point.x + width * 1.2, point.y - width * 0.4)
  for row in 0..rows {
    if row % 5 == 0 { lean = rng.float() * 3.4 - 1.9 }
    crack.line_to(point.x, point.y)
    reach = width * (1.0 - F64(row) / F64(rows)) * (0.7 + 0.3 * rng.float())
    ink.add_line(shadow, point, point + Vector(reach, -reach / 3.0))
    point += Vector(lean, 4.4)
  }

  ink.stroke(pen, crack, 1.5, color: color)
  ink.stroke(pen, shadow, 0.9, color: color)
}

fn draw_cap(pen: Pen, area: Area) {
  tops = steps(area.left, area.right, 5.0).map(x => ground_at(x))
  hem = tops.map(top => top + Vector(0.0, cap_depth(top)))
  cap = ink.path_through(tops.reversed().map(top => top - Vector(0.0, 60.0)) + hem)
  wash = pen.create_linear_gradient(0, snow_line + 60.0, 0, snow_line + 190.0)
  wash.add_color_stop(0, ink.snow)
  wash.add_color_stop(1, ink.meadow)
  pen.fill_style = wash
  pen.fill(cap)

  for top in tops {
    depth = cap_depth(top)
    length = depth * (0.42 + 0.2 * (top.x * 0.9).sin())
    color = if top.y < snow_line + 100.0 { ink.blue } else { ink.green }
    ink.line(pen, "M{top.x} {top.y + depth}l{length * 0.4} {-length}", 0.9, color: color)
  }

  ink.stroke(pen, ink.path_through(hem), 1.4)
}

fn cap_depth(top: Vector) -> F64 {
  thickness = (-top.y / 18.0).clamp(34.0, 100.0)
  thickness * (1.0 + 0.2 * (top.x / 47.0).sin() + 0.25 * (top.x / 17.0).sin().abs())
}

fn draw_great_peak(pen: Pen, area: Area) {
  course = course_of(:peak)
  if area.right < course.stand.x or area.left > course.next_stand.x { return }
  summit = course.ground.min_by(point => point.y) else return
  snowfield = Path2D(
    "M{summit.x} {summit.y - 50.0}h-700v700l130 30l110 70l90 -60l120 110l110 -90l130 140l120 -120l100 70l110 -100l90 40l90 -50v-740z"
  )
  ink.inside(
    pen,
    snowfield,
    () => snows.draw_massif(pen, summit - Vector(0.0, 20.0), Vector(900.0, 900.0), snows.snowy, 8),
  )
  ink.stroke(pen, snowfield, 1.4)
}
