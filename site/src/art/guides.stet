// The marks that help a player to aim. Each dotted line is traced by flying the real flight.
import browser
import ../rules/aim { Aim }
import ../rules/flight { Flight, ring_reach }
import ../rules/game { Game }
import ../rules/pair { Body, Pair, box_radius }
import ../rules/vector { Vector }
import ./ink { Pen }

// Only the start of a throw is shown, so the rest is left to judgment.
const preview_ticks = 66
const hint_ticks = 200

const violet = "#7a35c4"

// The throws that are offered, to pass the stage and to win its flower.
pub data Hints { passage: Aim?, flower: Aim? = none }

pub fn draw(pen: Pen, game: Game, aim: Aim?, hints: Hints, seconds: F64) {
  draw_targets(pen, game, seconds)
  if game.can_throw() and game.progress.ballots == 0 and aim is none {
    ink.placed(pen, game.pose().box.position, () => draw_invitation(pen, seconds))
  }

  if hints.passage is some(hint) {
    draw_trail(pen, Flight(game.progress, hint), hint_ticks, ink.gold, pair => pair.box)
  }

  if hints.flower is some(hint) {
    draw_trail(pen, Flight(game.progress, hint), hint_ticks, violet, pair => pair.box)
  }

  if aim is some(chosen) {
    draw_trail(pen, Flight(game.progress, chosen), preview_ticks, ink.crimson, pair => pair.box)
  }

  if game.release() is some(flight) {
    var trial = copy flight
    color = if game.misses > 0 and trial.finish() == :landed { ink.gold } else { ink.crimson }
    draw_trail(pen, flight, preview_ticks, color, pair => pair.mule)
  }
}

fn draw_invitation(pen: Pen, seconds: F64) {
  pen.rotate(-0.5)
  pen.translate(-46.0 + 6.0 * (seconds * 4.0).sin(), -34.0)
  ink.shape(pen, "M0 -12H-92V-22L-120 0L-92 22V12H0L-8 0Z", ink.crimson)
  ink.letter(pen, "PULL BACK", Vector(-56.0, 1.0), 14.0, color: ink.paper)
}

fn draw_targets(pen: Pen, game: Game, seconds: F64) {
  course = game.course()
  if not game.progress.has_voters_waiting() and course.far_ledge is some(ledge) {
    ink.placed(pen, Vector(ledge.left + 40.0, ledge.y), () => draw_pennant(pen, seconds))
  }

  ring = course.ring else return
  if game.phase is not :dangling(_, _) {
    ink.placed(pen, ring, () => draw_rosette(pen), turn: seconds * 0.3)
  }

  ink.rod(pen, ink.circle(ring, 19.0), 5.0, ink.gold)
}

// It marks how near the box has to come.
fn draw_rosette(pen: Pen) {
  halo = ink.circle(Vector {}, ring_reach - box_radius / 2.0)
  ink.fill(pen, halo, "rgb(255 240 180 / 0.55)")
  pen.set_line_dash([9.0, 9.85])
  ink.stroke(pen, halo, 3.0, color: ink.crimson)
}

fn draw_pennant(pen: Pen, seconds: F64) {
  ripple = 7.0 * (seconds * 3.0).sin()
  ink.shape(
    pen,
    "M0 -150q45 {ripple} 90 0t90 0l-18 22l18 22q-45 {-ripple} -90 0t-90 0Z",
    ink.crimson,
  )
  ink.letter(pen, "LAND HERE", Vector(82.0, -127.0), 21.0, color: ink.paper)
  ink.rod(pen, Path2D("M0 0V-158"), 4.0, ink.gold)
}

fn draw_trail(pen: Pen, start: Flight, ticks: Int, color: Str, traced: fn(Pair) -> Body) {
  var flight = copy start
  for tick in 1..=ticks {
    if flight.tick() is not none { return }
    if tick % 5 != 0 { continue }
    radius = 7.5 - 4.0 * F64(tick) / F64(ticks)
    ink.solid(pen, ink.circle(traced(flight.pair).position, radius), color)
  }
}
