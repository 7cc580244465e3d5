// The wildflowers in the mountains. Each is set in a roundel, which is all that has to be touched.
import browser
import ../rules/album { Album }
import ../rules/game { Game }
import ../rules/land { course_of }
import ../rules/vector { Vector }
import ../rules/wildflower { Wildflower }
import ./ink { Pen }
import ./sprigs

const night = "#22304a"

// Only this stage's flower can be picked, so no other is shown, except the one being left behind.
pub fn draw(pen: Pen, game: Game, album: Album) {
  stage = game.progress.stage
  for flower in Wildflower.all {
    is_left_behind = flower.stage.next() == stage and game.phase is :plodding(_, _)
    if flower.stage != stage and not is_left_behind { continue }
    if game.phase is :flying(flight) and flight.has_flower {
      box = flight.pair.box
      at = box.position + Vector(26.0, -48.0).turned(box.turn)
      ink.placed(pen, at, () => sprigs.draw(pen, flower), turn: box.turn + 0.5, size: 0.8)
    } else {
      spot = course_of(flower.stage).flower_spot else panic("a flower has no place")
      size = spot.radius / sprigs.radius
      ink.placed(pen, spot.center, () => draw_roundel(pen, flower, album.has(flower)), size: size)
    }
  }
}

fn draw_roundel(pen: Pen, flower: Wildflower, is_won: Bool) {
  rim = ink.circle(Vector {}, sprigs.radius - 2.0)
  ink.fill(pen, rim, if is_won { ink.paper } else { night })
  ink.rod(pen, rim, 3.0, if is_won { ink.green } else { ink.gold })
  ink.placed(pen, Vector {}, () => sprigs.draw(pen, flower), size: 0.92)
  if is_won {
    ink.shape(pen, "M-36 22H36L31 32L36 42H-36L-31 32Z", ink.green)
    ink.letter(pen, "WON", Vector(0.0, 33.0), 18.0, color: ink.paper)
  }
}
