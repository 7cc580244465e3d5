// A visit to a stage that has been passed. It's a game of its own, which is forever just arriving,
// so it has no hold on the election.
import ./aim { Aim }
import ./album { Album }
import ./flight { Flight, Outcome }
import ./game { Game, is_winning_flower }
import ./moves { Leap }
import ./pair { ticks_per_second }
import ./progress { Progress }
import ./route { Stage }
import ./wildflower { Wildflower }

pub data Ending { outcome: Outcome, won: Wildflower? }

pub type Visit {
  pub readonly game: Game,
  pub readonly throws: Int = 0,
  pub readonly last_aim: Aim? = none,
  // How the latest throw ended, once it has.
  pub readonly ending: Ending? = none,
}
  // The practice box weighs what the ballot box does on arriving.
  claim @game.progress.ballots == @game.progress.stage.voters_before()
  // There's no poll, swing or plod, and no result.
  claim @game.phase is :ready | :flying(_) | :rebounding(_)
  claim @game.progress.stage != :hall
  // The pair never leave the stage.
  claim every method { @game.progress == old @game.progress }

// `shown` is the election, or the visit that's already being made.
pub fn Visit.begin(stage: Stage, album: Album, shown: Game) -> Visit? {
  claim (result is not none) == (album.has_passed(stage) and shown.phase is :ready)
  claim if result is some(visit) {
    visit.game.progress.stage == stage and visit.game.can_throw() and visit.throws == 0
  }

  if not album.has_passed(stage) or shown.phase is not :ready { return none }
  Visit { game: Game(Progress(stage)) }
}

pub fn Visit.throw(edit self, aim: Aim) {
  // It's the flight that this throw would make on arriving.
  claim if old @game.can_throw() {
    @throws == old @throws + 1
      and @game.phase is :flying(flight)
      and identical(flight, Flight(Progress(@game.progress.stage), aim))
  }

  if not @game.can_throw() { return }
  @game.throw(aim)
  @throws += 1
  @last_aim = aim
  @ending = none
}

// Returns the flower that's won in this instant, if one is.
pub fn Visit.tick(edit self) -> ignorable Wildflower? {
  claim result
    == (if is_winning_flower(old @game) { Wildflower.at(@game.progress.stage) } else { none })

  // A flight goes on and ends as it would in the election, and then the pair are sent back.
  claim if old @game.phase is :flying(flight) {
    match flight.next_outcome() {
      none => @game.phase is :flying(rest) and identical(rest, flight.next_moment())
      some(outcome) => @game.phase is :rebounding(_) and @ending == Ending { outcome, won: result }
    }
  }

  // They're soon on the ledge again.
  claim if old @game.phase is :rebounding(_) {
    @game.phase is :ready
      or (@game.phase is :rebounding(_) and old @game.ticks < @game.ticks < 4 * ticks_per_second)
  }

  var game = copy @game
  won = game.tick()
  (outcome, from) = match game.phase {
    :dangling(from, _) => (Outcome.caught, from)
    :plodding(Leap { from, .. }, _) => (Outcome.landed, from)
    :rebounding(Leap { from, .. }) if @game.phase is :flying(_) => (Outcome.missed, from)
    else => {
      @game = game
      return won
    }
  }

  @game = Game.sent_back(@game.progress.stage, from, has_extra_time: outcome == :landed)
  @ending = Ending { outcome, won }
  won
}

// The gold dots' throw, which is offered only where it's the one way across.
pub fn Visit.hint(self) -> Aim? {
  claim (result is not none) == (@game.can_throw() and @game.progress.stage == :descent)

  if @game.progress.stage == :descent { @game.hint() } else { none }
}

// The flower's listed throw, for a visitor who keeps failing to find it.
pub fn Visit.flower_hint(self, album: Album) -> Aim? {
  spec is_wanted = Wildflower.at(@game.progress.stage) is some(flower) and not album.has(flower)
  claim (result is not none) == (@game.can_throw() and @throws >= 4 and is_wanted)
  claim result is none or result == @game.course().flower_spot?.aim

  flower = try Wildflower.at(@game.progress.stage)
  if not @game.can_throw() or @throws < 4 or album.has(flower) { return none }
  @game.course().flower_spot?.aim
}
