import math { tau }
import ../helpers/games { sure_aim }
import ./aim { least_strength }
import ./vector { Vector }

fn sure_flight(stage: Stage) -> Flight { Flight(Progress(stage), sure_aim(stage)) }

test "every stage can be done with the weight gathered before it, give or take two degrees" {
  stage = Stage.all[each(0..Int(Stage.hall))]
  aim = sure_aim(stage)
  var flight = Flight(Progress(stage), Aim(aim.degrees + each(-2..=2), aim.strength))
  expect flight.finish() == (if stage.voters > 0 { :caught } else { :landed })
}

test "without the last voter's ballot, no throw at all reaches the hall" {
  set_time_limit(120s)
  for degrees in 0..=180 {
    for strength in least_strength..=100 {
      var flight = Flight {
        ..Flight(Progress(:descent), Aim(degrees, strength)),
        box_kg: box_kg(48),
      }

      expect flight.finish() == :missed
    }
  }
}

test "the empty box never lifts the mule" (aim: Aim) {
  var flight = Flight(Progress(:apricot_terrace), aim)
  while flight.tick() is none { expect not flight.pair.is_mule_aloft() }
}

test "two villages' ballots tug the mule into a trot" {
  var flight = sure_flight(:weavers_shelf)
  while flight.tick() is none { expect not flight.pair.is_mule_aloft() }
  expect flight.pair.mule.velocity.x > 150.0
}

test "in the high passes, the mule goes end over end" {
  var flight = sure_flight(each(Stage.needle, Stage.peak, Stage.descent))
  _ = flight.finish()
  expect flight.pair.mule.turn > tau
}

test "neither of the pair ever passes into the rock" (stage: Stage, aim: Aim) {
  var flight = Flight(Progress(stage), aim)
  while flight.tick() is none {
    for body in [flight.pair.mule, flight.pair.box] {
      expect body.position.y < land.ground_at(body.position.x).y
    }
  }
}

test "a throw that gets the mule safely across is never called a miss" {
  set_time_limit(120s)
  stage = each(Stage.brook, Stage.gorge, Stage.stair, Stage.needle, Stage.icefall, Stage.peak)
  ledge = course_of(stage).far_ledge else panic("the stage is no crossing")
  for degrees in 0..=90 {
    for strength in 60..=100 by 2 {
      var flight = Flight(Progress(stage), Aim(degrees, strength))
      if flight.finish() != :missed { continue }
      x = flight.pair.mule.position.x
      expect x < ledge.left or (x > ledge.right and course_of(stage.next()).far_ledge is not none)
    }
  }
}

test "a box that lands across the brook waits for the mule that's following it" {
  var flight = Flight(Progress(:brook), Aim(45, 59))
  expect flight.finish() == :landed
}

// Flies the bare pair, with nobody to call a miss.
fn does_mule_cross_cleanly(progress: Progress, aim: Aim) -> Bool {
  course = course_of(progress.stage)
  ledge = course.far_ledge else panic("the stage is no crossing")
  brink = course.ground[0].x
  var pair = Pair.flung_from(course.stand, aim)
  for _ in 0..longest_flight {
    hoof = pair.tick(box_kg(progress.ballots)).mule
    if hoof is some(point) and point.x > brink { return ledge.has(point) }
    if is_in_thicket(course, pair) { return false }
  }

  false
}

test "any throw that would carry the mule clean from one ledge to the other is a crossing" {
  set_time_limit(120s)
  stage = each(
    Stage.brook, Stage.gorge, Stage.stair, Stage.needle, Stage.icefall, Stage.peak, Stage.descent,
  )
  var crossings = 0
  for degrees in 0..=90 {
    for strength in least_strength..=100 {
      aim = Aim(degrees, strength)
      if not does_mule_cross_cleanly(Progress(stage), aim) { continue }
      var flight = Flight(Progress(stage), aim)
      expect (aim, flight.finish()) == (aim, :landed)
      crossings += 1
    }
  }

  expect crossings > 0
}

test "once a village has voted, a throw ends at the ring or the far ledge, whichever comes first" {
  set_time_limit(120s)
  var progress = Progress(each(Stage.swallows_eave, Stage.last_barley))
  while progress.has_voters_waiting() { progress.take_ballot() }
  var catches = 0, crossings = 0
  for degrees in 0..=180 {
    for strength in least_strength..=100 {
      aim = Aim(degrees, strength)
      var flight = Flight(progress, aim)
      var at_ring = Flight { ..flight, target: :ring }
      var at_ledge = Flight { ..flight, target: :far_ledge }
      (can_catch, can_land) = (at_ring.finish() == :caught, at_ledge.finish() == :landed)
      outcome = flight.finish()
      if can_catch and (not can_land or at_ring.ticks_left >= at_ledge.ticks_left) {
        expect (aim, outcome, flight.pair) == (aim, :caught, at_ring.pair)
        catches += 1
      } else if can_land or does_mule_cross_cleanly(progress, aim) {
        expect (aim, outcome, flight.pair) == (aim, :landed, at_ledge.pair)
        crossings += 1
      } else {
        expect (aim, outcome) == (aim, :missed)
      }
    }
  }

  expect catches > 0 and crossings > 0
}

test "the ring wins a tie" {
  course = course_of(:swallows_eave)
  ring = course.ring else panic("the stage has no ring")
  var pair = Pair.standing_at(course.next_stand + Vector(0.0, 500.0))
  pair.box.position = ring
  pair.rope = 2000.0
  (target, outcome) = each((Target.far_ledge, Outcome.landed), (Target.either, Outcome.caught))
  expect Flight { stage: :swallows_eave, box_kg: box_kg(29), pair, target }.next_outcome()
    == outcome
}
