import ./helpers/games { sure_aim, throw_and_return, visit_to }
import ./rules/aim { Aim }
import ./rules/progress { Progress }

test "a miss is put down to the village just when one of the pair got to the far ledge" {
  set_time_limit(120s)
  ready = Game(Progress(each(Stage.swallows_eave, Stage.last_barley)))
  ledge = ready.course().far_ledge else panic("the village has no gorge")
  var explained = 0
  for degrees in 0..=90 {
    for strength in 80..=100 {
      var game = copy ready, has_touched = false
      game.throw(Aim(degrees, strength))
      while game.phase is :flying(flight) {
        var pair = copy flight.pair
        touches = pair.tick(flight.box_kg)
        if [touches.mule, touches.box].any(touch => touch is some(point) and ledge.has(point)) {
          has_touched = true
        }

        game.tick()
      }

      is_due = has_touched and game.misses == 1
      expect (degrees, strength, directions(game).contains("yet to vote"))
        == (degrees, strength, is_due)
      if is_due { explained += 1 }
    }
  }

  expect explained > 0
}

test "a village that was skipped isn't blamed for a missed swing after it has voted" {
  var game = Game(Progress(:swallows_eave))
  for aim in [Aim(40, 100), Aim(33, 74)] {
    game.throw(aim)
    while game.phase is not :ready and game.release() is none { game.tick() }
  }

  game.let_go()
  while game.phase is not :ready {
    game.tick()
    expect not directions(game).contains("yet to vote")
  }

  expect game.misses == 2
}

test "nothing that's said on a visit is about voting or waiting, or names gold dots before the last" {
  stage = Stage.all[each(0..Int(Stage.hall))]
  var visit = visit_to(stage)
  sure = sure_aim(stage)
  for aim in [Aim(40, 100), Aim(25, 100), Aim(120, 30), sure, sure] {
    visit.throw(aim)
    while not visit.game.can_throw() {
      visit.tick()
      said = directions_on_visit(visit, Album())
      expect not ["vot", "wait", "poll", "ballot"].any(word => said.contains(word))
      expect said.contains("gold dots") == (stage == :descent and visit.game.can_throw())
    }
  }
}

test "the mule is said to pick the flower at five stages, and only while the violet dots show" {
  flower = each(Wildflower.all)
  is_for_mule = flower.stage is :gorge | :swallows_eave | :saltgate | :needle | :icefall
  var visit = visit_to(flower.stage), album = Album()
  for _ in 0..4 {
    expect not directions_on_visit(visit, album).contains("will pick")
    throw_and_return(edit visit, Aim(80, 30))
  }

  said = directions_on_visit(visit, album)
  expect said.contains("violet dots") and said.contains("The mule will pick") == is_for_mule

  album.enter(flower.stage, flower)
  expect not directions_on_visit(visit, album).contains("will pick")
}
