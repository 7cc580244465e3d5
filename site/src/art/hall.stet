// The counting hall, at the end of the road.
import browser
import ../area { Area }
import ../rules/land { course_of }
import ../rules/vector { Vector }
import ./ink { Pen }
import ./village

pub const doorstep = course_of(:hall).stand + Vector(330.0, 0.0)

pub fn draw(pen: Pen, area: Area) {
  if (area.center().x - doorstep.x).abs() > 900.0 { return }
  ink.placed(pen, doorstep, () => {
    for side in [-1.0, 1.0] {
      ink.rod(pen, Path2D("M{side * 480.0} 0v-250"), 4.0, ink.gold)
      village.draw_flags(pen, Vector(side * 480.0, -245.0), Vector(0.0, -440.0))
    }

    ink.shape(pen, "M-16 -400Q-18 -424 -5 -428L0 -465L5 -428Q18 -424 16 -400Z", ink.gold)
    ink.placed(pen, Vector(0.0, -300.0), () => draw_storey(pen, 60, 62))
    ink.placed(pen, Vector(0.0, -198.0), () => draw_storey(pen, 120, 64))
    draw_storey(pen, 200, 160)
    ink.shape(pen, "M-42 0V-70Q0 -118 42 -70V0Z", ink.gold)
    ink.shape(pen, "M-33 0V-66Q0 -104 33 -66V0Z", ink.black)
    ink.shape(pen, "M-120 -146H120V-110H-120Z", ink.paper)
    ink.letter(pen, "COUNTING HALL", Vector(0.0, -127.0), 23.0)
    for x in [-160.0, -100.0, 100.0, 160.0] { village.draw_window(pen, Vector(x, -72.0)) }
  })
}

fn draw_storey(pen: Pen, reach: Int, height: Int) {
  ink.shape(pen, "M{-reach} 0V{-height}H{reach}V0Z", "#c9774f")
  for y in 6..height by 6 { ink.line(pen, "M{-reach} {-y}H{reach}", 0.35) }
  for x in 20 - reach..reach by 40 { village.draw_window(pen, Vector(F64(x), F64(34 - height))) }

  (eave, ridge) = (reach + 56, reach - 44)
  ink.placed(pen, Vector(0.0, F64(-height)), () => {
    roof = Path2D(
      "M{-eave} -12Q{-reach} -10 {-ridge} -42H{ridge}Q{reach} -10 {eave} -12l-14 14H{14 - eave}Z"
    )
    ink.solid(pen, roof, ink.gold, width: 1.6)
    ink.inside(
      pen,
      roof,
      () => for x in -eave..eave by 7 { ink.line(pen, "M{x} 2L{x * 2 / 3} -42", 0.7) },
    )
    ink.shape(pen, "M{14 - eave} 2H{eave - 14}v8H{14 - eave}Z", ink.crimson)
  })
}
