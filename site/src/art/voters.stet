// The voters, who wait their turn, vote, and step back to see the box off.
import browser
import ../area { Area }
import ../rules/game { Game }
import ../rules/land { course_of }
import ../rules/pair { Body }
import ../rules/route { Stage, electorate }
import ../rules/vector { Vector }
import ./hall
import ./ink { Pen }
import ./load
import ./person { Person, Posture, hand_at_waist, hands_in_greeting }
import ./village { floor_y }

const spacing = 33.0

const hand_at_box = Vector(-27.0, -70.0)
const hover = 16.0

// The middle of a ballot is `height` above the slot. Whatever is below the slot is in the box.
pub data Ballot { position: Vector, turn: F64, height: F64 }

// Where a voter is at this moment, and the ballot that they have yet to cast.
pub data Figure { feet: Vector, posture: Posture, is_leaving: Bool = false, ballot: Ballot? = none }

pub fn draw(pen: Pen, game: Game, shown: Area, is_visit: Bool = false) {
  for stage in Stage.all {
    ring = course_of(stage).ring else continue
    if ring.x > shown.right or ring.x + 500.0 < shown.left { continue }
    figures = if is_visit { onlookers_at(stage, ring) } else { figures_at(stage, game) }
    for i, figure in figures {
      if figure.ballot is some(ballot) { draw_ballot(pen, ballot) }
      ink.placed(pen, figure.feet, () => {
        if figure.is_leaving { pen.scale(-1, 1) }
        Person(stage.voters_before() + i).draw(pen, figure.posture)
      })
    }
  }

  if shown.right > hall.doorstep.x - 200.0 { draw_tellers(pen) }
}

fn voting_place(stage: Stage, ring: Vector) -> Vector {
  village.site_of(stage, ring) + Vector(52.0, floor_y)
}

// The top of the head of whoever is furthest from the box.
pub fn back_of_line(stage: Stage, ring: Vector) -> Vector {
  voting_place(stage, ring) + Vector(F64(stage.voters) * spacing, -90.0)
}

pub fn figures_at(stage: Stage, game: Game) -> List<Figure> {
  ring = course_of(stage).ring else return []
  head_of_line = voting_place(stage, ring)
  (moved, box) = (game.line_moved_at(stage), game.pose().box)
  slot = Body { ..box, position: load.on_box(box, game.progress.ballots, load.slot) }
  List.filled_by(stage.voters, i => {
    turn = moved - F64(i)
    if turn < 1.0 {
      in_line(head_of_line, turn, slot)
    } else {
      done(head_of_line, turn, stage.voters - i)
    }
  })
}

// On a visit there's no poll, so the villagers greet the pair as they do once they've voted.
fn onlookers_at(stage: Stage, ring: Vector) -> List<Figure> {
  List.filled_by(
    stage.voters,
    i => done(voting_place(stage, ring), F64.infinity(), stage.voters - i),
  )
}

// `turn` goes from 0 to 1 as this voter steps up and votes. It's negative further back in the line.
fn in_line(head_of_line: Vector, turn: F64, slot: Body) -> Figure {
  step = share_between(turn.floor_mod(1.0), 0.0, 0.45)
  feet = head_of_line + Vector((1.0 - turn.floor() - step) * spacing, 0.0)
  hand = hand_at_waist.toward(hand_at_box, share_between(turn, 0.2, 0.45))

  // The ballot is lined up over the slot, and then slides in.
  lined_up = share_between(turn, 0.5, 0.75)
  height = hover - (hover + 6.0) * share_between(turn, 0.75, 1.0)
  over_slot = slot.position - Vector(0.0, height).turned(slot.turn)
  position = (feet + hand - Vector(6.0, 4.0)).toward(over_slot, lined_up)
  ballot = Ballot { position, turn: slot.turn * lined_up, height }
  Figure { feet, posture: Posture { hand, stride: 20.0 * step * (1.0 - step) }, ballot }
}

fn done(head_of_line: Vector, turn: F64, last_place: Int) -> Figure {
  place = min((turn - 1.0) * 1.6, F64(last_place))
  feet = head_of_line + Vector(place * spacing, 0.0)
  if place == F64(last_place) {
    return Figure { feet, posture: Posture { hand: hands_in_greeting } }
  }

  posture = Posture { hand: Vector(-5.0, -40.0), stride: 5.0 * (place * 5.0).sin().abs() }
  Figure { feet, posture, is_leaving: true }
}

// Every ballot is drawn as the same paper, folded and sealed.
fn draw_ballot(pen: Pen, ballot: Ballot) {
  ink.placed(pen, ballot.position, () => {
    pen.clip(Path2D("M-9 -7H9V{ballot.height}H-9Z"))
    ink.shape(pen, "M-7 -5H7V5H-7Z", ink.snow, width: 0.8)
    ink.line(pen, "M-7 -5L0 1L7 -5", 0.6)
    ink.fill(pen, ink.circle(Vector(0.0, 1.0), 1.8), ink.crimson)
  }, turn: ballot.turn)
}

fn draw_tellers(pen: Pen) {
  for i, x in [-150.0, -112.0, -70.0, 72.0, 118.0] {
    teller = Person(electorate + i)
    ink.placed(pen, hall.doorstep + Vector(x, 0.0), () => {
      teller.draw(pen, Posture { hand: hands_in_greeting })
    })
  }
}

fn share_between(value: F64, from: F64, to: F64) -> F64 {
  ((value - from) / (to - from)).clamp(0.0, 1.0)
}
