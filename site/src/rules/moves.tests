import ./aim { Aim }
import ./flight { Flight }
import ./land { course_of }
import ./progress { Progress }

fn is_same_place(a: Pair, b: Pair) -> Bool {
  (a.mule.position - b.mule.position).length() + (a.box.position - b.box.position).length() < 1.0
}

test "a rebound starts where the throw ended, and ends upright on the ledge" (
  stage: Stage,
  aim: Aim,
) {
  var flight = Flight(Progress(stage), aim)
  _ = flight.finish()
  stand = course_of(stage).stand
  expect is_same_place(rebound(Leap { from: flight.pair }, stage), flight.pair)

  end = rebound(Leap { from: flight.pair, share: 1.0 }, stage)
  expect is_same_place(end, Pair.standing_at(stand)) and end.mule.turn == 0.0
}

test "the mule swings from behind the ring to ahead of it, and is fastest at the bottom" {
  expect swing(Vector {}, 0).mule.position.x < -250.0
  expect swing(Vector {}, swing_ticks / 2).mule.position.x > 250.0
  expect swing(Vector {}, 0).mule.velocity.length() == 0.0
  expect swing(Vector {}, swing_ticks / 4).mule.velocity.x > 500.0
}

test "a plod ends even if the mule's place is no number" {
  course = course_of(:saltgate)
  foothold = foothold_for(Body { position: Vector(F64.nan(), 0.0) }, course)
  expect is_plod_over(foothold, course.next_stand, 900)
}
