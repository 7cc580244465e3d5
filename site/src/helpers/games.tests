// Ways to play the rules without a page.
import ../rules/aim { Aim }
import ../rules/album { Album }
import ../rules/flight { longest_flight }
import ../rules/game { Game }
import ../rules/land { WildflowerSpot, course_of, ground_at }
import ../rules/pair { Pair }
import ../rules/progress { Progress }
import ../rules/route { Stage }
import ../rules/visit { Visit }
import ../rules/wildflower { Wildflower }

pub fn sure_aim(stage: Stage) -> Aim {
  course_of(stage).sure_aim else panic("the stage has no throw")
}

pub fn spot_of(flower: Wildflower) -> WildflowerSpot {
  course_of(flower.stage).flower_spot else panic("the flower has no place")
}

pub fn thrown(stage: Stage, aim: Aim) -> Game {
  var game = Game(Progress(stage))
  game.throw(aim)
  game
}

// Runs the game until the player has something to do.
pub fn run_on(edit game: Game) {
  for _ in 0..longest_flight + 3000 {
    if game.phase is :ready or game.release() is not none { return }
    game.tick()
  }

  panic("the game is stuck")
}

pub fn throw_surely(edit game: Game) {
  game.throw(sure_aim(game.progress.stage))
  run_on(edit game)
}

pub fn would_land(game: Game) -> Bool {
  var flight = game.release() else return false
  flight.finish() == :landed
}

// The village has voted, and the pair are back on the near ledge.
pub fn after_a_missed_swing(stage: Stage) -> Game {
  var game = Game(Progress(stage))
  throw_surely(edit game)
  while would_land(game) { game.tick() }
  game.let_go()
  run_on(edit game)
  game
}

// Expects that neither of the pair jumps in a tick, or ends it inside the rock.
pub fn expect_smooth_step(before: Pair, after: Pair) {
  for (from, to) in [(before.mule, after.mule), (before.box, after.box)] {
    expect (to.position - from.position).length() < 30.0
    expect to.position.y < ground_at(to.position.x).y
  }
}

pub fn visit_to(stage: Stage) -> Visit {
  Visit.begin(stage, Album().at(:hall), Game(Progress(:hall))) else panic("the stage is closed")
}

// Makes a throw, and expects that the pair neither jump nor enter the rock on their way back.
pub fn throw_and_return(edit visit: Visit, aim: Aim) {
  ledge = visit.game.pose()
  visit.throw(aim)
  while not visit.game.can_throw() {
    before = visit.game.pose()
    visit.tick()
    expect_smooth_step(before, visit.game.pose())
  }

  expect visit.game.pose() == ledge
}
