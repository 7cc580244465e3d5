// What the pair do between flights. Each move is worked out from its starting pose and how far it
// has got, so it always ends in the same place.
import math { pi, tau }
import ./land { Course, ground_at }
import ./pair {
  Body, Pair, box_radius, mule_radius, saddle, tick_seconds, ticks_per_second, unwound,
}
import ./route { Stage }
import ./vector { Vector }

pub const swing_ticks = 400
const settle_ticks = 100

const plod_speed = 240.0

// The furthest that a leap carries either of the pair in a tick. The fastest flight goes about 24.
const longest_step = 26.0

// How far the box hangs below a ring, and the mule below the box.
const box_drop = 52.0
const mule_drop = 270.0
const swing_radians = 1.1

// How far short of a ring the mule may stand during a poll.
const furthest_wait = 260.0

// It's a long way back from the last flight, so that always takes longest.
pub fn rebound_ticks(stage: Stage, leap: Leap) -> Int {
  if stage == :descent { return 400 }
  if leap.has_extra_time { 240 } else { 160 }
}

// A leap through the air from the pose `from`, of which `share` has been made. It keeps to the
// ticks, except that it falls behind for a moment while one of the pair is hauled up a cliff. A
// rebound `has_extra_time` after a landing on a visit, to come all the way from the far ledge.
pub data Leap { from: Pair, share: F64 = 0.0, has_extra_time: Bool = false }

// Goes as far toward the share that's `due` as it can without either of the pair jumping.
fn Leap.advance(edit self, due: F64, pose_of: fn(Leap) -> Pair) {
  before = pose_of(self)
  var stride = due - @share
  for _ in 0..24 {
    after = pose_of(Leap { from: @from, share: @share + stride })
    mule_step = (after.mule.position - before.mule.position).length()
    box_step = (after.box.position - before.box.position).length()
    if max(mule_step, box_step) <= longest_step { break }
    stride *= 0.75
  }

  @share += stride
}

// The pair bounce back to the stage's ledge from wherever a throw left them, gathering speed.
pub fn rebound(leap: Leap, stage: Stage) -> Pair {
  mule = hop(leap.from.mule, land.course_of(stage).stand.x, leap.share * leap.share)
  with_box_snapping_home(mule, leap.from, leap.share)
}

pub fn Leap.tick_rebound(edit self, stage: Stage, ticks: Int) {
  @advance(share_of(ticks, rebound_ticks(stage, self)), leap => rebound(leap, stage))
}

fn settle(leap: Leap, foothold: F64) -> Pair {
  with_box_snapping_home(hop(leap.from.mule, foothold, leap.share), leap.from, leap.share)
}

pub fn Leap.tick_plod(edit self, foothold: F64, ticks: Int) {
  if ticks < settle_ticks {
    @advance(share_of(ticks, settle_ticks), leap => settle(leap, foothold))
  }
}

// The mule finds its feet at `foothold`, and walks on to `stand`.
pub fn plod(leap: Leap, foothold: F64, stand: Vector, ticks: Int) -> Pair {
  if ticks < settle_ticks { return settle(leap, foothold) }

  var walking = Pair.standing_at(ground_at(min(plodded_to(foothold, ticks), stand.x)))
  walking.mule.velocity.x = plod_speed
  walking
}

pub spec fn is_short_walk(foothold: F64, stand: Vector) -> Bool {
  0.0 <= stand.x <= 100_000.0 and stand.x - 1500.0 <= foothold <= stand.x
}

pub fn is_plod_over(foothold: F64, stand: Vector, ticks: Int) -> Bool {
  claim if is_short_walk(foothold, stand) and ticks >= 8 * ticks_per_second { result }

  plodded_to(foothold, ticks) >= stand.x
}

fn plodded_to(foothold: F64, ticks: Int) -> F64 {
  foothold + F64(ticks - settle_ticks) * tick_seconds * plod_speed
}

// The place on the path where a moving mule comes to rest.
pub fn foothold_for(mule: Body, course: Course) -> F64 {
  first = if course.far_ledge is some(ledge) { ledge.left + 70.0 } else { course.stand.x }
  skid = mule.position.x + mule.velocity.x * 0.25

  // `clamp` would let a NaN through, and a plod from there would never end.
  skid.max_ignoring_nan(first).min_ignoring_nan(course.next_stand.x)
}

// The box hangs from the village's ring. The mule waits on the path, or swings if there isn't one.
pub fn dangle(from: Pair, course: Course, ticks: Int) -> Pair {
  ring = course.ring else panic("the box is dangling at a stage that has no ring")
  share = share_of(ticks, settle_ticks)
  if course.far_ledge is not none {
    swinging = swing(ring, ticks)
    return Pair {
      mule: blend(from.mule, swinging.mule, share),
      box: blend(from.box, swinging.box, share),
    }
  }

  seconds = F64(ticks) * tick_seconds
  sway = 0.7 * (seconds * 6.0).sin() / (1.0 + 3.0 * seconds * seconds)

  // The mule comes near enough to be seen with the voters. If it went past the ring, its rope would
  // cross them.
  waiting_place = foothold_for(from.mule, course).clamp(ring.x - furthest_wait, ring.x)
  Pair {
    mule: hop(from.mule, waiting_place, share),
    box: blend(from.box, hanging(ring, box_drop, sway), share_of(ticks, 30)),
  }
}

// The mule swings under the ring. When it's let go, the springy pole flicks the box after it.
pub fn swing(ring: Vector, ticks: Int) -> Pair {
  cycle = tau * F64(ticks % swing_ticks) / F64(swing_ticks)
  angle = -swing_radians * cycle.cos()
  spin = swing_radians * cycle.sin() * tau / (F64(swing_ticks) * tick_seconds)

  var box = hanging(ring, box_drop, angle)
  var mule = hanging(box.position, mule_drop, angle)
  mule.velocity = Vector(mule_drop * spin, 0.0).turned(-angle)
  box.velocity = mule.velocity * 1.4
  Pair { mule, box }
}

fn hanging(from: Vector, drop: F64, angle: F64) -> Body {
  Body { position: from + Vector(0.0, drop).turned(-angle), turn: -angle }
}

// An arc that clears the ground between, and sets the mule upright on the ground at `x`.
fn hop(mule: Body, x: F64, share: F64) -> Body {
  (start, end) = (mule.position, ground_at(x) - Vector(0.0, mule_radius))
  summit = land.summit_between(min(start.x, x), max(start.x, x)) - mule_radius
  climb = max(0.0, (start.y + end.y) / 2.0 - summit)
  lift = 1.3 * climb + max(0.0, (start.x - x).abs() - 250.0) * 0.2

  along = eased(share)
  position = start.toward(end, along) - Vector(0.0, lift * 4.0 * along * (1.0 - along))
  Body {
    position: kept_above_ground(position, mule_radius * along),
    velocity: (end - start) * 2.0 * (1.0 - share),
    turn: unwound(mule.turn) * (1.0 - along),
  }
}

// The box overshoots the saddle a little before it settles there.
fn with_box_snapping_home(mule: Body, from: Pair, share: F64) -> Pair {
  left = (1.0 - share).powi(3) * (share * 2.5 * pi).cos()
  home = mule.position + saddle.turned(mule.turn)
  away = from.box.position - (from.mule.position + saddle.turned(from.mule.turn))
  position = kept_above_ground(home + away * left, box_radius)
  Pair {
    mule,
    box: Body { position, turn: mule.turn + unwound(from.box.turn - from.mule.turn) * left },
  }
}

fn kept_above_ground(position: Vector, clearance: F64) -> Vector {
  Vector(position.x, min(position.y, ground_at(position.x).y - clearance))
}

fn blend(from: Body, to: Body, share: F64) -> Body {
  Body {
    position: from.position.toward(to.position, eased(share)),
    velocity: to.velocity,
    turn: unwound(from.turn) * (1.0 - eased(share)) + to.turn * eased(share),
  }
}

fn share_of(ticks: Int, total: Int) -> F64 { min(F64(ticks) / F64(total), 1.0) }

fn eased(share: F64) -> F64 { share * (2.0 - share) }
