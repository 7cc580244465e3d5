// Petals fly up wherever the pair come down, and fall on the hall when the count is done. Where
// each one is follows from the time alone.
import browser
import random
import ../area { Area }
import ../rules/game { Game }
import ../rules/moves { Leap }
import ../rules/pair { tick_seconds }
import ../rules/vector { Vector }
import ./ink { Pen }

const colors = [ink.crimson, ink.pink, ink.snow, "#6f9fd8", ink.pink]
const burst_seconds = 1.2

pub fn draw(pen: Pen, game: Game, shown: Area, seconds: F64) {
  age = F64(game.ticks) * tick_seconds
  match game.phase {
    :rebounding(Leap { from, .. }) if from.is_mule_aloft() =>
      draw_burst(pen, from.mule.position, age)
    :plodding(Leap { from, .. }, _) if from.mule.velocity.length() > 0.0 =>
      draw_burst(pen, from.mule.position, age)
    else => if game.is_delivered() { draw_shower(pen, shown, seconds) }
  }
}

fn draw_burst(pen: Pen, origin: Vector, age: F64) {
  if age >= burst_seconds { return }
  var rng = random.new(1)
  for i in 0..30 {
    velocity = Vector(0.0, -200.0 - 320.0 * rng.float()).turned(2.4 * rng.float() - 1.2)
    at = origin + Vector(0.0, 40.0 + 240.0 * age * age) + velocity * age
    draw_petal(pen, i, at, age * 6.0, 1.5 * (1.0 - age / burst_seconds).sqrt())
  }
}

fn draw_shower(pen: Pen, shown: Area, seconds: F64) {
  var rng = random.new(2)
  for i in 0..50 {
    x = shown.left + shown.extent().x * rng.float() + 20.0 * (seconds + F64(i)).sin()
    fallen = (rng.float() + seconds * (0.06 + 0.05 * rng.float())).floor_mod(1.0)
    draw_petal(pen, i, Vector(x, shown.top + shown.extent().y * fallen), seconds, 0.8)
  }
}

fn draw_petal(pen: Pen, number: Int, at: Vector, turn: F64, size: F64) {
  color = colors[number % colors.size]
  ink.placed(pen, at, () => {
    ink.shape(pen, "M-9 0C-2 -9 9 -7 9 0C9 7 -2 9 -9 0Z", color, width: 0.8)
  }, turn: turn + F64(number), size: size)
}
