// The journey from one moment to the next. Its fields can be changed only by the methods here.
import ./aim { Aim }
import ./flight { Flight, Outcome, will_touch_far_ledge }
import ./land { Course, course_of }
import ./moves { Leap }
import ./pair { Pair, ticks_per_second }
import ./progress { Progress }
import ./route { Stage, box_kg }
import ./wildflower { Wildflower }

// The first voter waits for the box to hang still, and then they come up one at a time.
const opening_ticks = 90
const ticks_per_voter = 84

// `from` is the pose in which the phase began, and `voted_earlier` is the village's turnout by
// then.
pub type Phase =
  | ready
  | flying(Flight)
  | dangling(from: Pair, voted_earlier: Int)
  | rebounding(leap: Leap)
  | plodding(leap: Leap, foothold: F64)

pub type Game {
  pub readonly progress: Progress,
  pub readonly phase: Phase = :ready,
  // The ticks since the phase began.
  pub readonly ticks: Int = 0,
  // The misses at this stage.
  pub readonly misses: Int = 0,
  // Whether the latest of those got to the far ledge before the village had voted.
  pub readonly has_skipped_village: Bool = false,
}
  claim @ticks >= 0 and suits(@phase, @progress)
  // There's no way past a stage but to earn it.
  claim every pub method {
    if @progress.stage != old @progress.stage { has_earned_passage(old self) }
  }
  // Nothing that can be done in a game takes a ballot out of the box.
  claim every pub method { @progress.ballots >= old @progress.ballots }

spec fn suits(phase: Phase, progress: Progress) -> Bool {
  (stage, voted) = (progress.stage, progress.voted_at(progress.stage))
  may_cross = voted == stage.voters and course_of(stage).far_ledge is not none
  match phase {
    // A throw is made before a poll or after a missed swing, and reach.stet tries both.
    :ready | :rebounding(_) => voted == 0 or may_cross
    // What flies is this box, with the ballots that are in it, over this stage.
    :flying(flight) => flight.stage == stage
      and flight.box_kg == box_kg(progress.ballots)
      and (if flight.target == :ring { voted == 0 and not may_cross } else { may_cross })
    :dangling(_, earlier) => stage.voters > 0 and 0 <= earlier <= voted
    :plodding(_, foothold) => voted == 0 and moves.is_short_walk(foothold, course_of(stage).stand)
  }
}

// Over a gorge, the poll ends with the last ballot, and the mule then swings until it's let go.
spec fn is_polling(game: Game) -> Bool {
  game.phase is :dangling(_, _)
    and (game.progress.has_voters_waiting() or game.course().far_ledge is none)
}

// The most that a poll can have left to run. Once its time is up, each tick takes a ballot.
pub spec fn poll_ticks_left(game: Game) -> Int {
  voters = game.progress.stage.voters
  waiting = voters - game.progress.voted_at(game.progress.stage)
  max(opening_ticks + (voters + 1) * ticks_per_voter - game.ticks, 0) + waiting
}

// A gorge is passed by landing beyond it, and any other stage by finishing its poll.
spec fn has_earned_passage(game: Game) -> Bool {
  if game.course().far_ledge is not none {
    return game.phase is :flying(flight) and flight.next_outcome() == :landed
  }

  game.phase is :dangling(_, _) and not game.progress.has_voters_waiting()
}

pub spec fn is_winning_flower(game: Game) -> Bool {
  game.phase is :flying(flight)
    and flight.next_moment().has_flower
    and flight.next_outcome() is some(:caught | :landed)
}

// Takes up a journey. If a village was partway through voting, the box is back on its ring.
pub fn Game.new(progress: Progress) -> Game {
  claim result.progress == progress

  voted = progress.voted_at(progress.stage)
  if voted == 0 { return Game { progress } }
  course = course_of(progress.stage)
  Game { progress, phase: :dangling(Pair.standing_at(course.stand), voted), ticks: opening_ticks }
}

// The pair bouncing back from anywhere to a stage's ledge, with the box as it is on arriving there.
pub fn Game.sent_back(stage: Stage, from: Pair, has_extra_time: Bool) -> Game {
  Game { progress: Progress(stage), phase: :rebounding(Leap { from, has_extra_time }) }
}

pub fn Game.course(self) -> read Course { course_of(@progress.stage) }

pub fn Game.is_delivered(self) -> Bool { @phase is :ready and @progress.stage == :hall }
pub fn Game.can_throw(self) -> Bool { @phase is :ready and @progress.stage != :hall }

// A throw that works is offered after two misses. The last flight is so close that it's offered at
// once.
pub fn Game.hint(self) -> Aim? {
  // It's the throw that reach.stet makes.
  claim result is none or result == @course().sure_aim
  claim if @can_throw() and @misses >= 2 { result is not none }

  is_wanted = @misses >= 2 or @progress.stage == :descent
  if @can_throw() and is_wanted { @course().sure_aim } else { none }
}

pub fn Game.throw(edit self, aim: Aim) {
  claim @progress == old @progress
  claim if not old @can_throw() { identical(self, old self) }

  // A throw flies the same however long the player has waited, and however often they've missed.
  claim if old @phase is :ready and @progress.stage != :hall {
    @phase is :flying(flight) and identical(flight, Flight(@progress, aim))
  }

  if @can_throw() { @begin(:flying(Flight(@progress, aim))) }
}

// The flight that letting go of a ring over a gorge would start, if that's allowed now.
pub fn Game.release(self) -> Flight? {
  // Every swing is the same as the one before, so a moment that works comes round again.
  claim if result is some(flight) {
    @course().ring is some(ring) and identical(flight, Flight {
      stage: @progress.stage,
      box_kg: box_kg(@progress.ballots),
      pair: moves.swing(ring, @ticks % moves.swing_ticks),
      target: :far_ledge,
    })
  }

  if @phase is not :dangling(_, _) or @progress.has_voters_waiting() { return none }
  if @course().far_ledge is none or @ticks < opening_ticks { return none }
  pair = moves.swing(try @course().ring, @ticks)
  Flight { stage: @progress.stage, box_kg: box_kg(@progress.ballots), pair, target: :far_ledge }
}

pub fn Game.let_go(edit self) {
  claim @progress == old @progress
  claim if old @release() is some(offered) {
    @phase is :flying(flight) and identical(flight, offered)
  }

  // The box can't be snatched away from someone who is waiting to vote.
  claim if old @progress.has_voters_waiting() { identical(self, old self) }

  if @release() is some(flight) { @begin(:flying(flight)) }
}

// Returns the flower that's won in this instant, if one is.
pub fn Game.tick(edit self) -> ignorable Wildflower? {
  // A flower is won just when the flight that picked it catches the ring or lands.
  claim result
    == (if is_winning_flower(old self) { Wildflower.at(old @progress.stage) } else { none })

  // No ballot is ever lost, and one is added only while the box is at a village's ring.
  claim old @progress.ballots <= @progress.ballots <= old @progress.ballots + 1
  claim if old @phase is not :dangling(_, _) { @progress.ballots == old @progress.ballots }

  // No stage is skipped, or has to be done again.
  claim @progress.stage == old @progress.stage or @progress.stage == (old @progress.stage).next()

  // A miss leads to a rebound, a catch to a poll, and a landing to the next stage.
  claim if old @phase is :flying(flight) {
    match flight.next_outcome() {
      none => @phase is :flying(rest)
        and identical(rest, flight.next_moment())
        and 0 <= rest.ticks_left < flight.ticks_left
      some(:missed) => @phase is :rebounding(leap)
        and not leap.has_extra_time
        and @ticks == 0
        and @misses == old @misses + 1
      some(:caught) => @phase is :dangling(_, _) and @progress == old @progress
      some(:landed) => @phase is :plodding(_, _) and @progress.stage == (old @progress.stage).next()
    }
  }

  // If nobody is waiting to vote, a pair that come down on the far ledge are never sent back.
  claim if old @phase is :flying(flight)
      and flight.ticks_left > 0
      and will_touch_far_ledge(flight) {
    old @progress.has_voters_waiting() or @phase is :plodding(_, _) | :dangling(_, _)
  }

  // A miss costs nothing, and soon leads to another throw from the same ledge.
  claim if @phase is :rebounding(_) or old @phase is :rebounding(_) { @progress == old @progress }
  claim if old @phase is :rebounding(was) {
    @phase is :ready
      or (@phase is :rebounding(leap)
        and leap.has_extra_time == was.has_extra_time
        and old @ticks < @ticks < moves.rebound_ticks(@progress.stage, leap))
  }

  // A poll is over within nine seconds, and only when everyone has voted.
  claim if is_polling(old self) {
    if is_polling(self) {
      0 <= poll_ticks_left(self) < poll_ticks_left(old self) < 9 * ticks_per_second
    } else if (old @course().far_ledge) is none {
      @phase is :plodding(_, _) and @progress.stage == (old @progress.stage).next()
    } else {
      @release() is not none
    }
  }

  // A plod is over within eight, and leaves the pair ready for what's next.
  claim if old @phase is :plodding(_, _) {
    @phase is :ready or (@phase is :plodding(_, _) and old @ticks < @ticks < 8 * ticks_per_second)
  }

  // The game waits for a throw, or for a swing to be let go, as long as the player likes.
  claim if old @phase is :ready { @phase is :ready }
  claim if old @release() is not none { @release() is not none and @ticks == old @ticks + 1 }

  @ticks += 1
  stand = course_of(@progress.stage).stand
  match edit @phase {
    :ready => {}
    :flying(flight) => if flight.tick() is some(outcome) {
      won = if flight.has_flower and outcome != :missed {
        Wildflower.at(flight.stage)
      } else {
        none
      }

      @end_flight(copy flight, outcome)
      return won
    }
    :dangling(_, voted_earlier) => @hold_poll(copy voted_earlier)
    :rebounding(leap) => {
      leap.tick_rebound(@progress.stage, @ticks)
      if @ticks >= moves.rebound_ticks(@progress.stage, leap) { @begin(:ready) }
    }
    :plodding(leap, foothold) => {
      leap.tick_plod(foothold, @ticks)
      if moves.is_plod_over(foothold, stand, @ticks) { @begin(:ready) }
    }
  }

  none
}

fn Game.begin(edit self, take phase: Phase) {
  proved require suits(phase, @progress)

  @phase = phase
  @ticks = 0
}

fn Game.end_flight(edit self, flight: Flight, outcome: Outcome) {
  proved require @phase is :flying(_)
  proved require if outcome == :caught { @progress.stage.voters > 0 }
  proved require if outcome == :landed { can_move_on(@progress) }

  match outcome {
    :caught => @begin(:dangling(flight.pair, @progress.voted_at(@progress.stage)))
    :landed => @set_off(flight.pair)
    :missed => {
      @misses += 1
      @has_skipped_village = flight.has_skipped_village
      @begin(:rebounding(Leap { from: flight.pair }))
    }
  }
}

fn Game.hold_poll(edit self, voted_earlier: Int) {
  proved require @phase is :dangling(_, earlier) and earlier == voted_earlier

  turn = @progress.voted_at(@progress.stage) - voted_earlier + 1
  if @ticks < opening_ticks + turn * ticks_per_voter { return }
  if @progress.has_voters_waiting() {
    @progress.take_ballot()
  } else if @course().far_ledge is none {
    @set_off(@pose())
  }
}

spec fn can_move_on(progress: Progress) -> Bool {
  progress.stage != :hall and not progress.has_voters_waiting()
}

fn Game.set_off(edit self, from: Pair) {
  proved require can_move_on(@progress)

  foothold = moves.foothold_for(from.mule, @course())
  var progress = @progress
  progress.move_on()
  self = Game { progress, phase: :plodding(Leap { from }, foothold) }
}

// Where the mule and the box are now.
pub fn Game.pose(self) -> Pair {
  claim if @phase is :ready {
    identical(result, Pair.standing_at(course_of(@progress.stage).stand))
  }

  course = @course()
  match @phase {
    :ready => Pair.standing_at(course.stand)
    :flying(flight) => flight.pair
    :dangling(from, _) => moves.dangle(from, course, @ticks)
    :rebounding(leap) => moves.rebound(leap, @progress.stage)
    :plodding(leap, foothold) => moves.plod(leap, foothold, course.stand, @ticks)
  }
}

// How far a stage's line has moved, in voters. It passes each whole number as a ballot goes in.
pub fn Game.line_moved_at(self, stage: Stage) -> F64 {
  voted = F64(@progress.voted_at(stage))
  moved = F64(@ticks - opening_ticks) / F64(ticks_per_voter)
  if stage == @progress.stage and @phase is :dangling(_, earlier) and earlier < stage.voters {
    return F64(earlier) + max(moved, 0.0)
  }

  if voted < F64(stage.voters) { voted } else { F64.infinity() }
}
