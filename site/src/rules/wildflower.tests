import ../helpers/games { after_a_missed_swing, spot_of, sure_aim }
import ./aim { Aim }
import ./flight { Flight }
import ./game { Game }
import ./land { course_of }
import ./moves { swing_ticks }
import ./pair { Pair, box_radius, mule_radius }
import ./progress { Progress }
import ./vector { Vector }

// All that's won from a throw until the player's next turn.
fn winnings(take game: Game, aim: Aim) -> List<Wildflower> {
  var won = List<Wildflower>()
  game.throw(aim)
  while game.phase is not :ready and game.release() is none {
    if game.tick() is some(flower) { won.push(flower) }
  }

  won
}

test "each flower's throw wins it once, give or take a degree" {
  flower = each(Wildflower.all)
  aim = spot_of(flower).aim
  slipped = Aim(aim.degrees + each(-1..=1), aim.strength)
  expect winnings(Game(Progress(flower.stage)), slipped) == [flower]
}

test "a flower is said to be the mule's just where its throw keeps the box clear of it" {
  flower = each(Wildflower.all)
  spot = spot_of(flower)
  var flight = Flight(Progress(flower.stage), spot.aim), has_box_touched = false, is_over = false
  while not is_over {
    is_over = flight.tick() is not none
    gap = (flight.pair.box.position - spot.center).length() - spot.radius
    if gap <= box_radius { has_box_touched = true }
  }

  expect flight.has_flower and spot.is_for_mule == not has_box_touched
}

test "the gold dots win nothing after a missed swing either, though the box is heavier" {
  game = after_a_missed_swing(each(Stage.swallows_eave, Stage.last_barley))
  expect winnings(game, sure_aim(game.progress.stage)).is_empty()
}

test "a flower that's picked on the way to a miss isn't won, by that throw or the next" {
  var game = Game(Progress(:millstone)), was_picked = false
  game.throw(Aim(82, 100))
  while game.phase is not :ready {
    if game.phase is :flying(flight) and flight.has_flower { was_picked = true }
    expect game.tick() is none
  }

  expect was_picked and game.misses == 1
  expect winnings(game, Aim(66, 90)).is_empty()
}

test "the mule picks a flower too, and in the very instant of a catch" {
  ring = course_of(:apricot_terrace).ring else panic("the stage has no ring")
  spot = spot_of(:musk_rose)
  (gap, is_picked) = each((-2.0, true), (2.0, false))
  var pair = Pair.standing_at(Vector {})
  pair.box.position = ring
  pair.mule.position = spot.center + Vector(spot.radius + mule_radius + gap, 0.0)
  var flight = Flight { stage: :apricot_terrace, box_kg: 10, pair, target: :ring }
  expect flight.tick() == :caught and flight.has_flower == is_picked
}

test "a flower that's carried changes nothing about a flight" (stage: Stage, aim: Aim) {
  var bare = Flight(Progress(stage), aim)
  var laden = Flight { ..bare, has_flower: true }
  expect bare.finish() == laden.finish()
  expect Flight { ..bare, has_flower: true } == laden
}

test "no flower is won from a swing, so the gold dots there lead to none" {
  var swinging = after_a_missed_swing(each(Stage.swallows_eave, Stage.last_barley))
  swinging.throw(sure_aim(swinging.progress.stage))
  while swinging.release() is none { swinging.tick() }
  for _ in 0..swing_ticks {
    var flight = swinging.release() else panic("the mule isn't swinging")
    expect flight.finish() == :missed or not flight.has_flower
    swinging.tick()
  }
}

const readme: [u8] = embed "../../../README.md"

test "the README lists each flower's throw" {
  for flower in Wildflower.all {
    expect readme.contains(
      "| {flower.stage.title} | {flower.title} | {spot_of(flower).aim.label()} |"
    )
  }
}
