// Polls to look on at, for the tests of the picture to share.
import ./rules/aim { Aim }
import ./rules/game { Game }
import ./rules/moves { swing_ticks }
import ./rules/progress { Progress }
import ./rules/route { Stage }

// Looks on from when the first voter steps up, until the box leaves or has swung twice more.
pub fn watch_poll(take game: Game, every_ticks: Int, look: fn(Game)) {
  while game.phase is :flying(_) { game.tick() }
  var ticks_left = 2 * swing_ticks
  while game.phase is :dangling(_, _) and ticks_left > 0 {
    if game.line_moved_at(game.progress.stage) > 0.0 and game.ticks % every_ticks == 0 {
      look(game)
    }

    if not game.progress.has_voters_waiting() { ticks_left -= 1 }
    game.tick()
  }
}

pub fn thrown(stage: Stage, aim: Aim) -> Game {
  var game = Game(Progress(stage))
  game.throw(aim)
  game
}
