// The ballot box or the practice box, and the rope that ties it to the mule.
import browser
import ../rules/land { ground_at }
import ../rules/pair { Body, Pair, rope_length, saddle }
import ../rules/vector { Vector }
import ./ink { Pen }
import ./mule

const enamel = "#1f6f6b"
const deal = "#dcb074"
const hemp = "#e8c678"

// The box swells as it fills, upward from the base that rests on the saddle.
const box_base = Vector(0.0, 20.0)

pub const slot = Vector(0.0, -38.0)

fn box_size(ballots: Int) -> F64 { 1.0 + F64(ballots) / 100.0 }

// Where a point of the box's drawing is in the mountains.
pub fn on_box(box: Body, ballots: Int, point: Vector) -> Vector {
  box.position + (box_base + point * box_size(ballots)).turned(box.turn)
}

pub fn draw_pair(pen: Pen, pair: Pair, ballots: Int, seconds: F64, is_practice: Bool = false) {
  mule.draw(pen, pair.mule, pair.is_mule_aloft(), seconds)
  draw_rope(pen, pair)
  ink.placed(pen, pair.box.position, () => {
    ink.placed(pen, box_base, () => {
      if is_practice { draw_crate(pen) } else { draw_box(pen, ballots) }
    }, size: box_size(ballots))
  }, turn: pair.box.turn)
}

fn knot_of(mule: Body) -> Vector { mule.position + (saddle * 0.6).turned(mule.turn) }

pub fn points_along_rope(pair: Pair) -> List<Vector> {
  knot = knot_of(pair.mule)
  span = (pair.box.position - knot).length()
  sag = min(max(0.0, pair.rope - span), max(0.0, span - 30.0)) * 0.5
  List.filled_by(25, i => {
    share = F64(i) / 24.0
    point = knot.toward(pair.box.position, share)
    Vector(point.x, min(point.y + sag * 4.0 * share * (1.0 - share), ground_at(point.x).y - 2.0))
  })
}

fn draw_rope(pen: Pen, pair: Pair) {
  rope = ink.path_through(points_along_rope(pair))

  // Stretching thins the rope, and draws out its twist.
  stretch = max(1.0, (pair.box.position - knot_of(pair.mule)).length() / rope_length)
  width = 4.6 / stretch.sqrt()
  ink.rod(pen, rope, width, hemp)
  pen.save()
  pen.line_cap = :butt
  pen.set_line_dash([2.0 * stretch, 5.0 * stretch])
  ink.stroke(pen, rope, width, color: ink.crimson)
  pen.restore()
}

fn draw_box(pen: Pen, ballots: Int) {
  side = 22.0 + F64(ballots) / 7.0
  ink.rod(pen, Path2D("M-9 -41C-9 -53 9 -53 9 -41"), 1.6, ink.gold)
  tin = Path2D("M-22 -36Q{-side} -18 -22 0H22Q{side} -18 22 -36Z")
  ink.solid(pen, tin, enamel, width: 1.6)
  ink.inside(pen, tin, () => for y in -34..6 by 3 { ink.line(pen, "M15 {y}l14 -5", 0.6) })
  ink.shape(pen, "M-24 -42H24V-34H-24Z", enamel)
  ink.line(pen, "M-9 {slot.y}H9", 2.4)
  ink.shape(pen, "M-22 0V-8L-14 0ZM22 0V-8L14 0Z", ink.gold, width: 0.9)
  ink.shape(pen, "M-13 -28H13V-8H-13Z", ink.paper, width: 0.9)
  ink.letter(pen, "{ballots}", Vector(0.0, -17.5), 16.0)

  // The lid is tied down with tape and sealed with wax.
  ink.line(pen, "M18 -42V-26", 2.6, color: ink.paper)
  ink.solid(pen, ink.circle(Vector(18.0, -31.0), 4.2), ink.crimson, width: 0.8)
}

// The practice box is an open crate of stones, with no slot, count or seal.
fn draw_crate(pen: Pen) {
  for (x, y, radius) in [(-12.0, -35.0, 8.0), (12.0, -35.0, 8.0), (0.0, -39.0, 9.5)] {
    ink.solid(pen, ink.circle(Vector(x, y), radius), "#a9adb3")
  }

  ink.shape(pen, "M-24 -34H24V0H-24Z", deal, width: 1.6)
  ink.line(pen, "M-24 -23H24M-24 -11H24", 0.7)
  ink.rod(pen, Path2D("M-16 -3L16 -31M-16 -31L16 -3"), 3.0, ink.timber)
}
