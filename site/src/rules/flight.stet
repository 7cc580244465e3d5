// One flight of the pair, from letting go until it's caught, lands or misses.
import ./aim { Aim }
import ./land { Course, course_of }
import ./pair { Pair, Touches, box_radius, mule_radius, ticks_per_second }
import ./progress { Progress }
import ./route { Stage, box_kg, mule_kg }

pub const ring_reach = 72.0
pub const longest_flight = 8 * ticks_per_second

// After hitting a rock, the pair have this long to tumble somewhere useful.
const tumble_ticks = 70

pub type Outcome = caught | landed | missed

// The far ledge counts only once nobody is waiting to vote, and the ring doesn't catch a box that
// it has just let go.
pub type Target = ring | far_ledge | either

pub data Flight {
  stage: Stage,
  box_kg: Int,
  pair: Pair,
  target: Target,
  ticks_left: Int = longest_flight,
  // It counts down once the box has hit the ground.
  tumble_left: Int = tumble_ticks,
  // Whether either of the pair has touched the far ledge while it doesn't count.
  has_skipped_village: Bool = false,
  // Whether either of them has picked the stage's flower.
  has_flower: Bool = false,
}

pub fn Flight.new(progress: Progress, aim: Aim) -> Flight {
  // The ring is open to every throw.
  claim result.target != :far_ledge
  claim not result.has_flower

  Flight {
    stage: progress.stage,
    box_kg: box_kg(progress.ballots),
    pair: Pair.flung_from(course_of(progress.stage).stand, aim),
    target: if progress.has_voters_waiting() { :ring } else { :either },
  }
}

// Returns none while the flight goes on.
pub fn Flight.tick(edit self) -> Outcome? {
  // No flight lasts for ever, however the pair are wedged.
  claim if result is none { 0 <= @ticks_left < old @ticks_left }

  // Nothing is gained or shed in the air.
  claim @stage == old @stage and @box_kg == old @box_kg and @target == old @target

  // A box that's thrown at a ring is caught just when it comes within reach of it in time.
  claim (result == :caught)
    == (@target != :far_ledge
      and old @ticks_left > 0
      and course_of(@stage).ring is some(ring)
      and (@pair.box.position - ring).length() <= ring_reach)

  // A crossing is made just when the mule, or a box that outweighs it, touches the far ledge. The
  // ring wins a tie.
  claim (result == :landed)
    == (@target != :ring
      and result != :caught
      and old @ticks_left > 0
      and will_touch_far_ledge(old self))

  // The flower is picked just when the box or the mule touches it, even as the flight ends.
  claim @has_flower
    == (old @has_flower
      or (old @ticks_left > 0
        and course_of(@stage).flower_spot is some(spot)
        and ((@pair.box.position - spot.center).length() <= spot.radius + box_radius
          or (@pair.mule.position - spot.center).length() <= spot.radius + mule_radius)))

  // It weighs nothing and deflects nothing, so the pair move just as the bare rope moves them.
  claim if old @ticks_left > 0 { identical(@pair, (old self).next_pair()) }

  if @ticks_left <= 0 { return :missed }
  @ticks_left -= 1

  course = course_of(@stage)
  touches = @pair.tick(@box_kg)
  if is_at_flower(course, @pair) { @has_flower = true }
  if @target != :far_ledge and is_at_ring(course, @pair) { return :caught }
  if @target != :ring and is_on_far_ledge(course, touches, @box_kg) { return :landed }
  if @target == :ring and is_either_on_far_ledge(course, touches) { @has_skipped_village = true }
  if is_in_thicket(course, @pair) { return :missed }
  if touches.box is not none or @tumble_left < tumble_ticks { @tumble_left -= 1 }
  if @tumble_left < 0 and not @is_about_to_land() { return :missed }
  none
}

// These four say what the next tick will do. They're for claims, which can't make a call that
// edits.
pub fn Flight.next_outcome(self) -> Outcome? {
  var flight = copy self
  flight.tick()
}

pub fn Flight.next_moment(self) -> Flight {
  var flight = copy self
  _ = flight.tick()
  flight
}

pub fn Flight.next_pair(self) -> Pair {
  var pair = copy @pair
  _ = pair.tick(@box_kg)
  pair
}

fn Flight.next_touches(self) -> Touches {
  var pair = copy @pair
  pair.tick(@box_kg)
}

pub spec fn will_touch_far_ledge(flight: Flight) -> Bool {
  ledge = course_of(flight.stage).far_ledge else return false
  touches = flight.next_touches()
  (touches.mule is some(hoof) and ledge.left <= hoof.x <= ledge.right)
    or (flight.box_kg > mule_kg
      and touches.box is some(corner)
      and ledge.left <= corner.x <= ledge.right)
}

// Whether the mule is over the far ledge, or the pair will reach it before the mule hits a rock.
fn Flight.is_about_to_land(self) -> Bool {
  course = course_of(@stage)
  ledge = course.far_ledge else return false
  if @target == :ring { return false }
  if ledge.has(@pair.mule.position) { return true }

  var pair = copy @pair
  for _ in 0..@ticks_left {
    touches = pair.tick(@box_kg)
    if is_on_far_ledge(course, touches, @box_kg) { return true }
    if touches.mule is not none or is_in_thicket(course, pair) { return false }
  }

  false
}

// Plays the flight to its end.
pub fn Flight.finish(edit self) -> Outcome {
  loop {
    if @tick() is some(outcome) { return outcome }
  }
}

fn is_at_ring(course: Course, pair: Pair) -> Bool {
  course.ring is some(ring) and (pair.box.position - ring).length() <= ring_reach
}

fn is_at_flower(course: Course, pair: Pair) -> Bool {
  spot = course.flower_spot else return false
  (pair.box.position - spot.center).length() <= spot.radius + box_radius
    or (pair.mule.position - spot.center).length() <= spot.radius + mule_radius
}

// The box can haul the mule up after it, but only once it's the heavier of the two.
fn is_on_far_ledge(course: Course, touches: Touches, kg: Int) -> Bool {
  ledge = course.far_ledge else return false
  if touches.mule is some(point) and ledge.has(point) { return true }
  kg > mule_kg and touches.box is some(point) and ledge.has(point)
}

fn is_either_on_far_ledge(course: Course, touches: Touches) -> Bool {
  ledge = course.far_ledge else return false
  if touches.mule is some(point) and ledge.has(point) { return true }
  touches.box is some(point) and ledge.has(point)
}

fn is_in_thicket(course: Course, pair: Pair) -> Bool {
  max(pair.mule.position.y, pair.box.position.y) > course.thicket_top()
}
