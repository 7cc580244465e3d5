// The hall is too far from the last ledge to share a picture with the mule. So it's shown as if
// through a spyglass, on the line from the mule to the hall, with an arrow that points on to it.
import browser
import ../area { Area }
import ../camera { Camera }
import ../rules/game { Game }
import ../rules/vector { Vector }
import ./hall { doorstep }
import ./ink { Pen }

// It's measured in the canvas's pixels, so that it's as clear on a phone.
pub data Spyglass { center: Vector, radius: F64, bearing: Vector }

// How far from the middle of the lens the mountains are shown.
const field = 330.0

pub fn Spyglass.during(game: Game, camera: Camera, screen: Vector) -> Spyglass? {
  if game.progress.stage != :descent or not game.can_throw() { return none }
  mule = game.pose().mule.position
  bearing = (doorstep - mule).direction()
  center = camera.to_screen(mule + bearing * 690.0, screen)
  Spyglass { center, radius: 0.19 * min(screen.x, screen.y), bearing }
}

pub fn Spyglass.draw(self, pen: Pen) {
  ink.placed(pen, @center, () => {
    ink.placed(pen, Vector {}, () => draw_arrow(pen), turn: @bearing.y.atan2(@bearing.x))
    lens = ink.circle(Vector {}, field)
    ink.inside(pen, lens, () => draw_view(pen))
    ink.stroke(pen, lens, 26.0)
    ink.stroke(pen, lens, 16.0, color: ink.gold)
    ink.shape(pen, "M-345 250H345L325 290L345 330H-345L-325 290Z", ink.paper, width: 5.0)
    ink.letter(pen, "THE HALL, FAR BELOW", Vector(0.0, 293.0), 48.0)
  }, size: @radius / field)
}

fn draw_arrow(pen: Pen) {
  ink.shape(pen, "M{field} -26h70v-40l100 66l-100 66v-40h-70Z", ink.crimson, width: 5.0)
}

fn draw_view(pen: Pen) {
  ink.fill(pen, ink.circle(Vector {}, field), ink.pale_blue)
  ink.shape(pen, "M{-field} 190H{field}V{field}H{-field}Z", ink.meadow, width: 3.0)
  ink.placed(pen, Vector(0.0, 190.0) - doorstep, () => hall.draw(pen, Area.around([doorstep])))
}
