// Puts the whole picture together, from the back to the front.
import browser
import ../camera { Camera }
import ../rules/aim { Aim }
import ../rules/album { Album }
import ../rules/game { Game }
import ../rules/pair { Pair }
import ../rules/vector { Vector }
import ./backdrop { Backdrop }
import ./blooms
import ./border
import ./flowers { Trusses }
import ./guides
import ./ink { Pen }
import ./load
import ./petals
import ./scenery { Scenery }
import ./spyglass { Spyglass }
import ./voters

// The parts that are painted ahead of time, for a canvas of one size.
pub type Picture { pub readonly pixels: Vector, backdrop: Backdrop, scenery: Scenery, border: Pen }

pub fn Picture.new(pixels: Vector) -> Picture {
  trusses = Trusses()
  Picture {
    pixels,
    backdrop: Backdrop(pixels),
    border: border.paint(pixels, trusses),
    scenery: Scenery(pixels, trusses),
  }
}

pub fn Picture.draw(
  edit self,
  pen: Pen,
  game: Game,
  aim: Aim?,
  album: Album,
  camera: Camera,
  seconds: F64,
) {
  ink.round_the_nib(pen)
  @backdrop.draw(pen, camera, seconds)
  @scenery.draw(pen, camera, @pixels)
  if Spyglass.during(game, camera, @pixels) is some(lens) { lens.draw(pen) }
  ink.placed(pen, camera.to_screen(Vector {}, @pixels), () => {
    blooms.draw(pen, game, album)
    guides.draw(pen, game, aim, seconds)
    load.draw_pair(pen, pose_of(game, aim), game.progress.ballots, seconds)
    voters.draw(pen, game, camera.shown(@pixels))
    petals.draw(pen, game, camera.shown(@pixels), seconds)
  }, size: camera.scale(@pixels))

  pen.draw_image(@border.canvas, 0, 0)
}

// While the box is pulled back, its rope has no slack.
fn pose_of(game: Game, aim: Aim?) -> Pair {
  pull = aim else return game.pose()
  Pair { ..Pair.flung_from(game.course().stand, pull), rope: 0.0 }
}
