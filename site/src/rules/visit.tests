import ../helpers/games { spot_of, sure_aim, throw_and_return, visit_to }

test "every throw ends as it would on arriving, and the pair come back smoothly" {
  set_time_limit(120s)
  stage = Stage.all[each(0..Int(Stage.hall))]
  var visit = visit_to(stage), successes = 0
  for degrees in 0..=90 by 2 {
    for strength in 50..=100 by 10 {
      aim = Aim(degrees, strength)
      throw_and_return(edit visit, aim)
      var flight = Flight(Progress(stage), aim)
      outcome = flight.finish()
      is_won = flight.has_flower and outcome != :missed
      expect visit.ending
        == Ending { outcome, won: if is_won { Wildflower.at(stage) } else { none } }
      if outcome != :missed { successes += 1 }
    }
  }

  expect successes > 0
}

test "the way back from beyond the greatest peak doesn't end in a jump" {
  var visit = visit_to(:peak)
  throw_and_return(edit visit, Aim(63, 94))
  expect visit.ending?.outcome == :landed
}

test "the pair come back smoothly from any throw on a visit" (stage: Stage, aim: Aim) {
  var visit = visit_to(if stage == :hall { :descent } else { stage })
  throw_and_return(edit visit, aim)
}

test "a flower's throw is offered after four throws of any kind, and wins it" {
  flower = each(Wildflower.all)
  var visit = visit_to(flower.stage), album = Album()
  sure = sure_aim(flower.stage)
  for aim in [Aim(120, 30), Aim(120, 30), sure, Aim(120, 30)] {
    expect visit.flower_hint(album) is none and visit.hint() is none
    throw_and_return(edit visit, aim)
  }

  expect visit.flower_hint(album) == spot_of(flower).aim
  throw_and_return(edit visit, spot_of(flower).aim)
  expect visit.ending?.won == flower
  album.enter(flower.stage, flower)
  expect visit.flower_hint(album) is none
}

test "a visit is refused to a stage that isn't passed, and while the pair are on the move" {
  var game = Game(Progress(:stair))
  album = Album().at(:stair)
  expect Stage.all.filter(stage => Visit.begin(stage, album, game) is not none) == Stage.all[..7]
  game.throw(Aim(62, 100))
  while game.phase is not :ready {
    expect Visit.begin(:millstone, album, game) is none
    game.tick()
  }
}
