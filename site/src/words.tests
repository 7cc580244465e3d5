import ./rules/aim { Aim }
import ./rules/progress { Progress }

test "a miss is put down to the village just when one of the pair got to the far ledge" {
  set_time_limit(120s)
  ready = Game(Progress(each(Stage.swallows_eave, Stage.last_barley)))
  ledge = ready.course().far_ledge else panic("the village has no gorge")
  var explained = 0
  for degrees in 0..=90 {
    for strength in 80..=100 {
      var game = copy ready, has_touched = false
      game.throw(Aim(degrees, strength))
      while game.phase is :flying(flight) {
        var pair = copy flight.pair
        touches = pair.tick(flight.box_kg)
        if [touches.mule, touches.box].any(touch => touch is some(point) and ledge.has(point)) {
          has_touched = true
        }

        game.tick()
      }

      is_due = has_touched and game.misses == 1
      expect (degrees, strength, directions(game).contains("yet to vote"))
        == (degrees, strength, is_due)
      if is_due { explained += 1 }
    }
  }

  expect explained > 0
}

test "a village that was skipped isn't blamed for a missed swing after it has voted" {
  var game = Game(Progress(:swallows_eave))
  for aim in [Aim(40, 100), Aim(33, 74)] {
    game.throw(aim)
    while game.phase is not :ready and game.release() is none { game.tick() }
  }

  game.let_go()
  while game.phase is not :ready {
    game.tick()
    expect not directions(game).contains("yet to vote")
  }

  expect game.misses == 2
}
