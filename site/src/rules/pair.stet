// The mule and the box as two weights on a springy rope. They move in fixed ticks, so the same
// throw always does the same thing, whatever the screen's frame rate.
import math { pi, tau }
import ./aim { Aim }
import ./land
import ./route { mule_kg }
import ./vector { Vector }

pub const ticks_per_second = 120
pub const tick_seconds = 1.0 / F64(ticks_per_second)
pub const gravity = 560.0

pub const mule_radius = 58.0
pub const box_radius = 24.0
pub const rope_length = 230.0

// Where the box rides, measured from the middle of the mule.
pub const saddle = Vector(-4.0, -52.0)

const top_speed = 1650.0
const longest_pull = 125.0

// The rope pulls harder and harder as it stretches, so that even a full box is brought up short.
const stiffness = 14_000.0
const stiffening = 45_000.0
const damping = 1.6

// With the mule in the air, the rope gathers itself in and sets the pair whirling.
const twist = 2.5
const whirl_speed = 2300.0
const reel_speed = 130.0
const shortest_rope = 95.0

// `turn` is in radians clockwise. It's only for show.
pub data Body { position: Vector, velocity: Vector = Vector {}, turn: F64 = 0.0 }
pub data Pair { mule: Body, box: Body, rope: F64 = rope_length }

// Where each of the two touched the ground during a tick.
pub data Touches { mule: Vector?, box: Vector? }

pub fn Pair.standing_at(ground: Vector) -> Pair {
  middle = ground - Vector(0.0, mule_radius)
  Pair { mule: Body { position: middle }, box: Body { position: middle + saddle } }
}

// The pair with the box pulled back, at the moment that it's let go.
pub fn Pair.flung_from(ground: Vector, aim: Aim) -> Pair {
  var pair = Pair.standing_at(ground)
  pulled = pair.box.position - aim.heading() * longest_pull
  pair.box.position = Vector(pulled.x, min(pulled.y, ground.y - box_radius - 2.0))
  pair.box.velocity = aim.heading() * top_speed
  pair
}

pub fn Pair.is_mule_aloft(self) -> Bool {
  land.ground_at(@mule.position.x).y - @mule.position.y > mule_radius + 25.0
}

pub fn Pair.tick(edit self, box_kg: Int) -> Touches {
  is_aloft = @is_mule_aloft()
  if is_aloft {
    @rope = max(shortest_rope, @rope - reel_speed * tick_seconds)
  }

  pull = @pull_on_mule(F64(box_kg), is_aloft)
  @mule.fall(pull / F64(mule_kg))
  @box.fall(pull / -F64(box_kg))

  along = @box.position - @mule.position
  rope_turn = along.x.atan2(-along.y)
  @mule.turn_toward(if is_aloft { rope_turn } else { 0.0 })
  @box.turn_toward(rope_turn)
  Touches { mule: @mule.collide(mule_radius, 0.25), box: @box.collide(box_radius, 0.45) }
}

// The rope's force on the mule. The box feels the opposite, so the lighter of them is swung more.
fn Pair.pull_on_mule(self, box_kg: F64, is_aloft: Bool) -> Vector {
  span = @box.position - @mule.position
  stretch = span.length() / @rope - 1.0
  if stretch <= 0.0 { return Vector {} }

  along = span.direction()
  box_share = box_kg / (box_kg + F64(mule_kg))
  reduced_kg = box_share * F64(mule_kg)
  parting = @box.velocity - @mule.velocity
  spring = (stiffness + stiffening * stretch * stretch) * stretch
  tension = along * max(0.0, spring + damping * reduced_kg * parting.dot(along))
  if not is_aloft { return tension }

  shortfall = whirl_speed * box_share - parting.dot(along.across())
  tension - along.across() * twist * reduced_kg * shortfall * @reeled_share()
}

fn Pair.reeled_share(self) -> F64 { (rope_length - @rope) / (rope_length - shortest_rope) }

fn Body.fall(edit self, acceleration: Vector) {
  @velocity += (acceleration + Vector(0.0, gravity)) * tick_seconds
  @position += @velocity * tick_seconds
}

// The same direction as `turn`, within half a turn of upright.
pub fn unwound(turn: F64) -> F64 { (turn + pi).floor_mod(tau) - pi }

fn Body.turn_toward(edit self, turn: F64) { @turn += unwound(turn - @turn) * 9.0 * tick_seconds }

// Keeps the body out of the ground, and returns the point that it touched.
fn Body.collide(edit self, radius: F64, bounce: F64) -> Vector? {
  contact = try land.contact_of(@position, radius)
  @position = contact.point + contact.normal * radius

  impact = max(0.0, -@velocity.dot(contact.normal))
  slope = contact.normal.across()
  grip = 0.4 * impact
  @velocity += contact.normal * impact * (1.0 + bounce)
  @velocity -= slope * @velocity.dot(slope).clamp(-grip, grip)
  contact.point
}
