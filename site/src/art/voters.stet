// The voters, who wait their turn, vote, and step back to see the box off.
import browser
import ../area { Area }
import ../rules/game { Game }
import ../rules/land { course_of }
import ../rules/route { Stage, electorate }
import ../rules/vector { Vector }
import ./hall
import ./ink { Pen }
import ./person { Person, Posture, hand_at_waist, hands_in_greeting }
import ./village { floor_y }

const spacing = 33.0

const hand_at_box = Vector(-27.0, -70.0)

pub fn draw(pen: Pen, game: Game, shown: Area) {
  for stage in Stage.all {
    ring = course_of(stage).ring else continue
    if ring.x > shown.right or ring.x + 450.0 < shown.left { continue }
    moved = game.line_moved_at(stage)
    head_of_line = ring + Vector(52.0, floor_y)
    box = game.pose().box.position - head_of_line
    for i in 0..stage.voters {
      voter = Person(stage.voters_before() + i)
      turn = moved - F64(i)
      ink.placed(pen, head_of_line, () => {
        if turn < 1.0 {
          draw_in_line(pen, voter, turn, box)
        } else {
          draw_done(pen, voter, turn, stage.voters - i)
        }
      })
    }
  }

  if shown.right > hall.doorstep.x - 200.0 { draw_tellers(pen) }
}

// `turn` goes from 0 to 1 as this voter steps up and votes. It's negative further back in the line.
fn draw_in_line(pen: Pen, voter: Person, turn: F64, box: Vector) {
  step = share_between(turn.floor_mod(1.0), 0.0, 0.45)
  place = 1.0 - turn.floor() - step
  hand = hand_at_waist.toward(hand_at_box, share_between(turn, 0.35, 0.65))
  ballot = (hand - Vector(4.0, 3.0))
    .toward(box - Vector(0.0, 52.0), share_between(turn, 0.65, 0.85))
    .toward(box, share_between(turn, 0.85, 1.0))

  ink.placed(pen, Vector(place * spacing, 0.0), () => {
    ink.placed(pen, ballot, () => draw_ballot(pen))
    voter.draw(pen, Posture { hand, stride: 20.0 * step * (1.0 - step) })
  })
}

// Every ballot is drawn as the same sealed envelope.
fn draw_ballot(pen: Pen) {
  ink.shape(pen, "M-7 -5H7V5H-7Z", ink.snow, width: 0.8)
  ink.line(pen, "M-7 -5L0 1L7 -5", 0.6)
  ink.fill(pen, ink.circle(Vector(0.0, 1.0), 1.8), ink.crimson)
}

fn draw_done(pen: Pen, voter: Person, turn: F64, last_place: Int) {
  place = min((turn - 1.0) * 1.6, F64(last_place))
  ink.placed(pen, Vector(place * spacing, 0.0), () => {
    if place == F64(last_place) { return voter.draw(pen, Posture { hand: hands_in_greeting }) }
    pen.scale(-1, 1)
    voter.draw(pen, Posture { hand: Vector(-5.0, -40.0), stride: 5.0 * (place * 5.0).sin().abs() })
  })
}

fn draw_tellers(pen: Pen) {
  for i, x in [-150.0, -112.0, -70.0, 72.0, 118.0] {
    teller = Person(electorate + i)
    ink.placed(pen, hall.doorstep + Vector(x, 0.0), () => {
      teller.draw(pen, Posture { hand: hands_in_greeting })
    })
  }
}

fn share_between(value: F64, from: F64, to: F64) -> F64 {
  ((value - from) / (to - from)).clamp(0.0, 1.0)
}
