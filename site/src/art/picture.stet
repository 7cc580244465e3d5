// Puts the whole picture together, from the back to the front.
import browser
import ../camera { Camera }
import ../rules/aim { Aim }
import ../rules/album { Album }
import ../rules/game { Game }
import ../rules/pair { Pair }
import ../rules/vector { Vector }
import ../rules/visit { Visit }
import ./backdrop { Backdrop }
import ./wildflowers
import ./border
import ./rhododendrons { Trusses }
import ./guides { Hints }
import ./ink { Pen }
import ./load
import ./petals
import ./scenery { Scenery }
import ./spyglass { Spyglass }
import ./voters

// The parts that are painted ahead of time, for a canvas of one size.
pub type Picture { pub readonly pixels: Vector, backdrop: Backdrop, scenery: Scenery, border: Pen }

pub fn Picture.new(pixels: Vector) -> Picture {
  trusses = Trusses()
  Picture {
    pixels,
    backdrop: Backdrop(pixels),
    border: border.paint(pixels, trusses),
    scenery: Scenery(pixels, trusses),
  }
}

pub fn Picture.is_wiped(self) -> Bool {
  @backdrop.is_wiped() or @scenery.is_wiped() or ink.is_wiped(@border)
}

// `on_show` is the election, or the visit's own game if there's a visit.
pub fn Picture.draw(
  edit self,
  pen: Pen,
  on_show: Game,
  visit: Visit?,
  aim: Aim?,
  album: Album,
  camera: Camera,
  seconds: F64,
) {
  ink.round_the_nib(pen)
  @backdrop.draw(pen, camera, seconds)
  @scenery.draw(pen, camera, @pixels)
  if Spyglass.during(on_show, camera, @pixels) is some(lens) { lens.draw(pen) }
  ink.placed(pen, camera.to_screen(Vector {}, @pixels), () => {
    wildflowers.draw(pen, on_show, album)
    guides.draw(pen, on_show, aim, hints_for(on_show, visit, album), seconds)
    load.draw_pair(
      pen,
      pose_of(on_show, aim),
      on_show.progress.ballots,
      seconds,
      is_practice: visit is not none,
    )
    voters.draw(pen, on_show, camera.shown(@pixels), is_visit: visit is not none)
    petals.draw(pen, on_show, camera.shown(@pixels), seconds)
  }, size: camera.scale(@pixels))

  pen.draw_image(@border.canvas, 0, 0)
}

fn hints_for(on_show: Game, visit: Visit?, album: Album) -> Hints {
  visiting = visit else return Hints { passage: on_show.hint() }
  Hints { passage: visiting.hint(), flower: visiting.flower_hint(album) }
}

// While the box is pulled back, its rope has no slack.
fn pose_of(on_show: Game, aim: Aim?) -> Pair {
  pull = aim else return on_show.pose()
  Pair { ..Pair.flung_from(on_show.course().stand, pull), rope: 0.0 }
}
