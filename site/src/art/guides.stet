// The dotted lines that help a player to aim. Each is traced by flying the real flight.
import ../rules/aim { Aim }
import ../rules/flight { Flight }
import ../rules/game { Game }
import ../rules/pair { Body, Pair }
import ./ink { Pen }

// Only the start of a throw is shown, so the rest is left to judgment.
const preview_ticks = 66
const hint_ticks = 200

pub fn draw(pen: Pen, game: Game, aim: Aim?) {
  if game.hint() is some(hint) {
    draw_trail(pen, Flight(game.progress, hint), hint_ticks, ink.gold, pair => pair.box)
  }

  if aim is some(chosen) {
    draw_trail(pen, Flight(game.progress, chosen), preview_ticks, ink.crimson, pair => pair.box)
  }

  if game.release() is some(flight) {
    var trial = copy flight
    color = if game.misses > 0 and trial.finish() == :landed { ink.gold } else { ink.crimson }
    draw_trail(pen, flight, preview_ticks, color, pair => pair.mule)
  }
}

fn draw_trail(pen: Pen, take flight: Flight, ticks: Int, color: Str, traced: fn(Pair) -> Body) {
  for tick in 1..=ticks {
    if flight.tick() is not none { return }
    if tick % 5 != 0 { continue }
    radius = 7.5 - 4.0 * F64(tick) / F64(ticks)
    ink.solid(pen, ink.circle(traced(flight.pair).position, radius), color)
  }
}
