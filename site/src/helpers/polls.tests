// Polls to look on at, for the tests of the picture to share.
import ../rules/aim { Aim }
import ../rules/flight { Flight }
import ../rules/game { Game }
import ../rules/moves { swing_ticks }
import ../rules/progress { Progress }
import ../rules/route { Stage }
import ./games { thrown }

// Looks on from when the first voter steps up, until the box leaves or has swung twice more.
pub fn watch_poll(take game: Game, every_ticks: Int, look: fn(Game)) {
  while game.phase is :flying(_) { game.tick() }
  var ticks_left = 2 * swing_ticks
  while game.phase is :dangling(_, _) and ticks_left > 0 {
    if game.line_moved_at(game.progress.stage) > 0.0 and game.ticks % every_ticks == 0 {
      look(game)
    }

    if not game.progress.has_voters_waiting() { ticks_left -= 1 }
    game.tick()
  }
}

pub const villages = Stage.all.filter(stage => stage.voters > 0)

// The ways that a poll can begin: by a spread of throws, and by a reload after each ballot.
pub fn polls_at(village: Stage) -> List<Game> {
  var polls = List<Game>()
  for degrees in 0..=180 by 4 {
    for strength in 20..=100 by 10 {
      var flight = Flight(Progress(village), Aim(degrees, strength))
      if flight.finish() == :caught { polls.push(thrown(village, Aim(degrees, strength))) }
    }
  }

  expect not polls.is_empty()
  var progress = Progress(village)
  while progress.has_voters_waiting() {
    progress.take_ballot()
    polls.push(Game(progress))
  }

  polls
}
