// A cliffside village: its crag, its houses, and the gallery where people line up to vote.
// Everything here but the pole is measured from its site, beside the ring that catches the box.
import browser
import random
import ../area { Area }
import ../rules/land { course_of }
import ../rules/route { Stage }
import ../rules/vector { Vector }
import ./rhododendrons { Trusses }
import ./ink { Pen }
import ./rock

// The gallery's floor is this far below the site.
pub const floor_y = 84.0

const flag_colors = [ink.blue, ink.snow, ink.crimson, ink.green, ink.gold]

// A village stands back from the box, and over a gorge it stands above the mule's swing too.
pub fn site_of(stage: Stage, ring: Vector) -> Vector {
  ring
    + (if course_of(stage).far_ledge is none { Vector(16.0, -14.0) } else { Vector(48.0, -56.0) })
}

pub fn draw(pen: Pen, stage: Stage, ring: Vector, trusses: Trusses, area: Area) {
  site = site_of(stage, ring)
  if area.right < ring.x - 40.0 or area.left > site.x + 720.0 { return }
  draw_crag(pen, stage, site, area)
  trusses.stamp(pen, :scarlet, site + Vector(455.0, -150.0), 150.0)
  trusses.stamp(pen, :rose, site + Vector(480.0, 70.0), 130.0)
  ink.placed(pen, site, () => {
    draw_houses(pen, stage)
    draw_gallery(pen, stage)
    tip = ring - site - Vector(0.0, 84.0)
    ink.rod(pen, Path2D("M128 {floor_y}C126 -110 40 -140 {tip.x} {tip.y}"), 4.0, ink.gold)
    ink.line(pen, "M{tip.x} {tip.y}v64", 1.6)
    halfway_up_pole = Vector(78.0, -83.0) + tip / 8.0
    draw_flags(pen, halfway_up_pole, Vector(350.0, -235.0))
  })
}

// The crag stands behind the path, so it's paler than rock that can be hit.
fn draw_crag(pen: Pen, stage: Stage, site: Vector, area: Area) {
  corners = [
    (190, 1000), (215, 700), (262, 520), (235, 400), (250, 290), (190, 200), (140, 100), (215, 10),
    (240, -110), (300, -160), (350, -255), (410, -275), (470, -170), (485, -50), (530, 60),
    (515, 230), (560, 420), (570, 700), (620, 1000),
  ]
  var rng = random.new(Int(stage))
  crag =
    ink.path_through(corners.map(((x, y)) => site + Vector(F64(x + rng.between(-16, 16)), F64(y))))
  ink.fill(pen, crag, if site.y < -1200.0 { "#c2c3c8" } else { "#d9b98b" })
  ink.inside(pen, crag, () => {
    rock.draw_crags(pen, area, "rgb(84 62 60 / 0.7)")
    for y in rock.steps(area.top, area.bottom + 90.0, 5.0) {
      x = site.x + 440.0 + (y - site.y) * 0.06 + 22.0 * (y / 37.0).sin() + 9.0 * y.sin()
      ink.line(pen, "M{x} {y}l240 -80", 1.0, color: "rgb(84 62 60 / 0.55)")
    }
  })

  ink.stroke(pen, crag, 1.6)
}

// A larger village has more houses, which are stacked up the crag.
fn draw_houses(pen: Pen, stage: Stage) {
  plots = [
    Vector(262.0, floor_y),
    Vector(378.0, floor_y),
    Vector(330.0, -34.0),
    Vector(428.0, -46.0),
    Vector(384.0, -150.0),
  ]
  walls = [ink.snow, "#ecc987", ink.snow, "#dba081"]
  for i in reverse 0..min(plots.size, 1 + stage.voters / 2 + stage.voters / 3) {
    ink.placed(pen, plots[i], () => draw_house(pen, walls[(i + Int(stage)) % walls.size]))
  }
}

fn draw_house(pen: Pen, wall: Str) {
  ink.shape(pen, "M-56 0H56L48 14H-48Z", "#9b8672")
  ink.shape(pen, "M-52 0L-47 -104H47L52 0Z", wall)
  for y in -90..0 by 4 { ink.line(pen, "M38 {y}h10", 0.5) }
  ink.shape(pen, "M-48 -104H48V-92H-48Z", ink.crimson)
  for x in -42..44 by 12 {
    ink.fill(pen, ink.circle(Vector(F64(x), -98.0), 2.2), ink.snow)
  }

  ink.shape(pen, "M-62 -104L-40 -124H40L62 -104Z", "#66707c")
  for x in -50..51 by 10 { ink.line(pen, "M{x} -104L{x * 7 / 10} -124", 0.7) }
  for x in [-25.0, 20.0] { draw_window(pen, Vector(x, -70.0)) }
  ink.shape(pen, "M-13 0V-42H9V0ZM-17 -42H13V-47H-17Z", ink.timber)
}

pub fn draw_window(pen: Pen, at: Vector) {
  ink.placed(pen, at, () => {
    ink.shape(pen, "M-12 12L-10 -11H10L12 12Z", ink.black)
    ink.shape(pen, "M-7 -8H7V9H-7Z", ink.gold, width: 0.6)
    ink.line(pen, "M0 -8V9M-7 -2H7", 1.2)
    ink.shape(pen, "M-14 -11H14V-15H-14Z", ink.crimson, width: 0.9)
  })
}

fn draw_gallery(pen: Pen, stage: Stage) {
  ink.rod(pen, Path2D("M62 92L215 215M130 92L205 160"), 6.0, ink.timber)
  for x in 50..200 by 22 { ink.rod(pen, Path2D("M{x} {floor_y}v-30"), 1.8, ink.timber) }
  ink.rod(pen, Path2D("M46 {floor_y - 30.0}H208"), 2.6, ink.crimson)
  ink.shape(pen, "M38 {floor_y}H446v11H38Z", ink.timber)
  ink.shape(pen, "M176 101H424L414 115L424 129H176L186 115Z", ink.paper)
  ink.letter(pen, stage.title.upper_ascii(), Vector(300.0, 116.0), 16.0)
}

pub fn draw_flags(pen: Pen, from: Vector, to: Vector) {
  count = ((to - from).length() / 19.0).to_int_clamped(2, 100)
  knots = List.filled_by(count + 1, i => {
    share = F64(i) / F64(count)
    from.toward(to, share) + Vector(0.0, 90.0 * share * (1.0 - share))
  })

  ink.stroke(pen, ink.path_through(knots), 1.0)
  for i in 1..count {
    edge = (knots[i + 1] - knots[i]) * 0.7
    flag = "M{knots[i].x} {knots[i].y}l{edge.x} {edge.y}l2 16l{-edge.x} {-edge.y}z"
    ink.shape(pen, flag, flag_colors[i % flag_colors.size], width: 0.7)
  }
}
