// The proof that the route can be traveled. The compiler plays the game itself, by the methods that
// the page calls, and these claims are about how it got on.
import ./aim { Aim }
import ./game { Game, poll_ticks_left }
import ./land { course_of }
import ./moves { swing_ticks }
import ./pair { ticks_per_second }
import ./progress { Progress }
import ./route { Stage }
import ./wildflower { Wildflower }

const delivered = play_from_the_start()

const swings =
  Stage.all.filter(stage => stage.voters > 0 and course_of(stage).far_ledge is not none)

const is_every_swing_forgiving = swings.all(can_cross_after_a_missed_swing)

const is_every_flower_winnable = Wildflower.all.all(is_won_by_its_throw)

const won_by_gold_dots = Stage.all.filter_map(flower_won_surely)

// Every village and ledge can be reached with the weight that was gathered before it.
claim delivered == 49

// A missed swing strands nobody, though the box is heavier when it's thrown at that ring again.
claim is_every_swing_forgiving

// Every flower can be won with the weight that was gathered before its stage.
claim is_every_flower_winnable

// The gold dots' throws lead to the first flower, and to no other.
claim won_by_gold_dots == [Wildflower.musk_rose]

// Returns the number of ballots that reach the hall, or none if a stage isn't passed at first try.
fn play_from_the_start() -> Int? {
  var game = Game(Progress(:apricot_terrace))
  while not game.is_delivered() {
    if not pass_stage(edit game) { return none }
  }

  game.progress.ballots
}

fn can_cross_after_a_missed_swing(stage: Stage) -> Bool {
  var game = Game(Progress(stage))
  throw_surely(edit game)
  let_go_when(edit game, is_landing: false)
  game.misses == 1 and not game.progress.has_voters_waiting() and pass_stage(edit game)
}

// The listed throw can be made by the keys, which change the strength by two, and may be a degree
// off.
fn is_won_by_its_throw(flower: Wildflower) -> Bool {
  aim = course_of(flower.stage).flower_spot?.aim else return false
  aim.strength % 2 == 0
    and [-1, 0, 1].all(
      slip => flower_won(flower.stage, Aim(aim.degrees + slip, aim.strength)) == flower
    )
}

fn flower_won_surely(stage: Stage) -> Wildflower? {
  flower_won(stage, try course_of(stage).sure_aim)
}

fn flower_won(stage: Stage, aim: Aim) -> Wildflower? {
  var game = Game(Progress(stage))
  game.throw(aim)
  while game.phase is :flying(_) {
    if game.tick() is some(flower) { return flower }
  }

  none
}

fn pass_stage(edit game: Game) -> Bool {
  next = game.progress.stage.next()
  throw_surely(edit game)
  let_go_when(edit game, is_landing: true)
  game.progress.stage == next
}

fn throw_surely(edit game: Game) {
  game.throw(game.course().sure_aim else return)
  watch(edit game)
}

// If the mule is swinging, lets go at the first moment that leads to a landing, or to a miss.
fn let_go_when(edit game: Game, is_landing: Bool) {
  for _ in 0..swing_ticks {
    var flight = game.release() else return
    if (flight.finish() == :landed) == is_landing { break }
    game.tick()
  }

  game.let_go()
  watch(edit game)
}

// Runs the game until the player has something to do.
fn watch(edit game: Game) {
  // Whatever is going on, the player's turn comes round.
  claim terminates

  while game.phase is not :ready and game.release() is none {
    decreases (phases_left(game), ticks_left(game))

    game.tick()
  }
}

spec fn phases_left(game: Game) -> Int {
  match game.phase {
    :flying(_) => 3
    :dangling(_, _) => 2
    :rebounding(_) | :plodding(_, _) => 1
    :ready => 0
  }
}

spec fn ticks_left(game: Game) -> Int {
  match game.phase {
    :flying(flight) => max(flight.ticks_left, 0)
    :dangling(_, _) => poll_ticks_left(game)
    else => max(8 * ticks_per_second - game.ticks, 0)
  }
}
