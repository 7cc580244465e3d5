import ../helpers/games {
  after_a_missed_swing, expect_smooth_step, run_on, sure_aim, throw_surely, would_land,
}
import ./route { Stage }

fn play_to_the_end(edit game: Game) {
  for _ in 0..10 * moves.swing_ticks {
    run_on(edit game)
    if game.is_delivered() { return }
    if game.can_throw() {
      throw_surely(edit game)
    } else if would_land(game) {
      game.let_go()
    } else {
      game.tick()
    }
  }
}

type Step = throw(Aim) | throw_well | let_go | wait(u8) | reload

test "whatever a player has done, all 49 ballots can still be delivered" (
  stage: Stage,
  steps: List<Step>,
) {
  set_time_limit(120s)
  var game = Game(Progress(stage))
  for step in steps {
    match step {
      :throw(aim) => game.throw(aim)
      :throw_well => if game.course().sure_aim is some(aim) { game.throw(aim) }
      :let_go => game.let_go()
      :wait(time) => for _ in 0..Int(time) * 5 { game.tick() }
      :reload => game = Game(game.progress)
    }

    expect game.pose().mule.position.length().is_finite()
  }

  play_to_the_end(edit game)
  expect game.is_delivered() and game.progress.ballots == 49
}

test "a village votes, and the mule plods on to the next" {
  var game = Game(Progress(:apricot_terrace))
  throw_surely(edit game)
  expect game.can_throw() and game.progress.stage == :millstone and game.progress.ballots == 3
}

test "a throw into the gorge changes nothing but the count of misses" {
  var game = Game(Progress(:gorge))
  before = game.pose()
  game.throw(Aim(30, 55))
  run_on(edit game)
  expect game.pose() == before and game.progress == Progress(:gorge) and game.misses == 1
}

test "each swing gives over a third of a second in which to let go" {
  var game = Game(Progress(each(Stage.swallows_eave, Stage.last_barley)))
  throw_surely(edit game)
  var run = 0, longest = 0
  for _ in 0..2 * moves.swing_ticks {
    run = if would_land(game) { run + 1 } else { 0 }
    longest = max(longest, run)
    game.tick()
  }

  expect longest > 40
}

test "after a missed swing, the heavier box still reaches the ring, and nobody votes again" {
  stage = each(Stage.swallows_eave, Stage.last_barley)
  var game = Game(Progress(stage))
  throw_surely(edit game)
  voted = copy game.progress
  while would_land(game) { game.tick() }
  game.let_go()
  run_on(edit game)
  expect game.can_throw() and game.progress == voted

  throw_surely(edit game)
  expect game.release() is not none and game.progress == voted
}

test "the line that's drawn keeps step with the ballots, even across a reload" (reload_at: u8) {
  var game = Game(Progress(:swallows_eave))
  game.throw(sure_aim(game.progress.stage))
  for tick in 0..1200 {
    if tick == 200 + Int(reload_at) * 3 { game = Game(game.progress) }
    game.tick()
    drawn = game.line_moved_at(:swallows_eave).floor().to_int_clamped(0, 8)
    expect drawn == game.progress.voted_at(:swallows_eave)
    expect game.line_moved_at(:saltgate) == 0.0 and game.line_moved_at(:millstone) > 5.0
  }
}

test "the pair never jump from place to place between phases" (
  stage: Stage,
  aim: Aim,
  is_sure: Bool,
) {
  var game = Game(Progress(stage))
  game.throw(if is_sure { game.course().sure_aim else aim } else { aim })
  for tick in 0..3000 {
    before = game.pose()
    if tick == 1400 + aim.degrees { game.let_go() }
    game.tick()
    if game.ticks > 1 { continue }
    expect (game.pose().mule.position - before.mule.position).length() < 30.0
    expect (game.pose().box.position - before.box.position).length() < 30.0
  }
}

// Like `run_on`, and expects at every tick that neither of the pair jumps or is inside the rock.
fn run_smoothly(edit game: Game) {
  while game.phase is not :ready and game.release() is none {
    before = game.pose()
    game.tick()
    expect_smooth_step(before, game.pose())
  }
}

fn throw_smoothly(stage: Stage, aim: Aim) {
  var game = Game(Progress(stage))
  game.throw(aim)
  run_smoothly(edit game)
}

test "a rebound or a landing that goes over a cliff doesn't jump" {
  throw_smoothly(:saltgate, Aim(153, 40))
  throw_smoothly(:saltgate, Aim(166, 42))
  throw_smoothly(:last_barley, Aim(127, 99))
  throw_smoothly(:needle, Aim(68, 88))
  throw_smoothly(:stair, Aim(36, 98))
}

test "every tick from one throw to the next is smooth, all across a stage's throws" {
  set_time_limit(120s)
  stage = Stage.all[each(0..Int(Stage.hall))]
  for degrees in 0..=180 by 5 {
    for strength in 20..=100 by 10 { throw_smoothly(stage, Aim(degrees, strength)) }
  }
}

test "every tick from one throw to the next is smooth, for any throw" (stage: Stage, aim: Aim) {
  throw_smoothly(stage, aim)
}

test "every tick after a swing is smooth, whenever it's let go" {
  set_time_limit(120s)
  var swinging = Game(Progress(each(Stage.swallows_eave, Stage.last_barley)))
  throw_surely(edit swinging)
  for _ in 0..moves.swing_ticks {
    var game = copy swinging
    game.let_go()
    run_smoothly(edit game)
    swinging.tick()
  }
}

test "once a village over a gorge has voted, a throw to the far ledge is a crossing" {
  (stage, aim, next, ballots) = each(
    (Stage.swallows_eave, Aim(40, 100), Stage.stair, 29),
    (Stage.last_barley, Aim(25, 100), Stage.icefall, 48),
    (Stage.last_barley, Aim(45, 100), Stage.icefall, 48),
  )
  var game = after_a_missed_swing(stage)
  game.throw(aim)
  run_on(edit game)
  expect game.can_throw() and game.progress.stage == next and game.progress.ballots == ballots
}

test "the ring still catches a throw that would have crossed, and the mule swings until it's let go" {
  var game = after_a_missed_swing(:last_barley)
  game.throw(Aim(40, 100))
  for _ in 0..10 * moves.swing_ticks { game.tick() }
  expect game.release() is not none
  expect game.progress.stage == :last_barley and game.progress.ballots == 48
}

test "every tick is smooth, all across the throws that follow a missed swing" {
  set_time_limit(120s)
  ready = after_a_missed_swing(each(Stage.swallows_eave, Stage.last_barley))
  for degrees in 0..=180 by 5 {
    for strength in 20..=100 by 10 {
      var game = copy ready
      game.throw(Aim(degrees, strength))
      run_smoothly(edit game)
    }
  }
}
