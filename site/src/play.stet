// The state of the game that's being played, and what a player can do to it.
import widgets/dialog
import ./collection
import ./cues { cue_between, cue_on_visit }
import ./journey
import ./lot { Lot }
import ./recovery
import ./rules/aim { Aim }
import ./rules/journal { Journal }
import ./rules/outing { Outing }
import ./rules/pair { tick_seconds }
import ./rules/progress { Progress }
import ./rules/route { Stage }
import ./rules/vector { Vector }
import ./sound { Speaker }

data Drag { pointer: Int, origin: Vector }

var outing = Outing(journey.journal.progress)
pub live election = @outing.election
pub live visit = @outing.visit
pub live on_show = @outing.on_show()

// The election that's played is always the one that's kept.
tested claim @election.progress == journey.journal.progress

// A journey from before there was an album opens the stages behind it.
pub live album = collection.album.at(@election.progress.stage)
pub var is_album_open = false

// What "Hold another election" last asked about, until the journey moves on.
var result_in_question: Journal? = none

live is_asking = ask_to_start_again.running or ask_to_hold_another_election.running

// How the box is pulled back, if it is.
pub var aim: Aim? = none

var last_aim = Aim(45, 80)
var drag: Drag? = none
var is_hurrying = false
var unspent_seconds = 0.0

// Play goes on undisturbed unless another tab, or the return of what a crash took, has changed the
// stage or the ballots.
task catch_up {
  restart on journey.journal.progress

  if journey.journal.progress != @election.progress { resume() }
}

fn resume() {
  @result_in_question = none
  @outing.take_up(journey.journal.progress)
  if @visit is none { relax() }
}

// Such a journey's stages are soon saved, even if it isn't played.
task save_stages_behind {
  restart on @election.progress.stage

  await sleep(3s)
  await recovery.wait()
  collection.save(journey.journal.progress.stage)
}

pub fn open_album() {
  relax()
  @is_album_open = true
}

pub fn close_album() {
  @is_album_open = false

  // The album has shown any report of damage, so that can go.
  if recovery.is_over() { collection.save(journey.journal.progress.stage) }
  collection.dismiss_report()
}

pub action begin_visit(stage: Stage) {
  restart if running

  if not @outing.begin_visit(stage, @album) { return }
  close_album()

  // Otherwise the focus would go back to the album's button, and Space would press it.
  await next_draw()
  Window.focus("mountains")
}

pub fn end_visit() {
  @outing.end_visit()
  relax()
  journey.read_again()
  Window.focus("mountains")
}

pub action ask_to_start_again() {
  skip if running

  relax()
  if await dialog.confirm(
    "Start again?",
    detail: "This election will be called off, and the mule will set out with an empty box. The album is kept.",
    accept: "Call a new election",
    decline: "Carry on",
    is_destructive: true,
  ) {
    await recovery.wait()
    start_again()
  }
}

fn start_again() {
  collection.save(journey.journal.progress.stage)
  journey.wipe()
  @outing.end_visit()
  resume()
}

pub action ask_to_hold_another_election() {
  skip if running

  @result_in_question = journey.journal
  if await dialog.confirm(
    "Hold another election?",
    detail: "This result will be gone, and the mule will set out with an empty box. The album is kept.",
    accept: "Call a new election",
    decline: "Keep the result",
    is_destructive: true,
  ) {
    await recovery.wait()

    // The yes isn't about an election that another tab has begun since, even one that's over.
    journey.read_again()
    if @result_in_question == journey.journal { hold_another_election() }
  }
}

fn hold_another_election() {
  collection.save(journey.journal.progress.stage)
  if @visit is none and journey.is_still_at(Progress(:hall)) { journey.enter(:another_election) }
  resume()
}

pub fn advance(seconds: F64) {
  if @on_show.phase is :ready { return }
  @unspent_seconds += seconds * pace()
  while @unspent_seconds >= tick_seconds {
    @unspent_seconds -= tick_seconds
    tick()
  }
}

fn tick() {
  earlier = copy @outing
  (before, known) = (earlier.on_show(), earlier.election.progress)
  won = @outing.tick()
  if won is not none or @election.progress != known {
    // Nothing is won until it can be saved, so play stands still just short of that.
    if not recovery.is_over() {
      @outing = earlier
      return
    }

    if won is not none or @election.progress.stage != known.stage {
      collection.save(@election.progress.stage, won: won)
    }

    if @election.progress != known { save_progress(known) }
  }

  if won is not none { sound.play(:flower) }
  cue = if @visit is some(visit) {
    cue_on_visit(before, visit)
  } else {
    cue_between(before, @election)
  }

  if cue is some(heard) { sound.play(heard) }
}

fn save_progress(known: Progress) {
  if not journey.is_still_at(known) { return resume() }
  journey.enter(:advance(@election.progress, Lot.draw()))
}

// Flights are slowed a little so that they can be enjoyed, and a swing can't be hurried.
fn pace() -> F64 {
  if @on_show.phase is :flying(_) { return 0.8 }
  if @is_hurrying and @on_show.release() is none { 3.0 } else { 1.0 }
}

fn throw() {
  chosen = @aim else return
  @outing.throw(chosen)
  if @visit is none {
    @last_aim = chosen
    count_throw()
  }

  relax()
}

// A throw isn't counted if it turns out to have been made from an older save. Nor is it if a visit
// has begun during the wait, since a visit leaves the count alone.
action count_throw() {
  overlap if running

  made_at = copy @election.progress
  await recovery.wait()
  if @visit is none and journey.is_still_at(made_at) { journey.enter(:throw) }
}

// Drops whatever the player was in the middle of.
pub fn relax() {
  @aim = none
  @drag = none
  @is_hurrying = false
}

// A key or a button that's let go in another window is never reported.
task relax_on_leaving {
  loop {
    await Window.wait_for(["blur"])
    relax()
  }
}

fn let_go_or_hurry() {
  if @on_show.release() is none { @is_hurrying = true } else { @outing.let_go() }
}

pub fn press(event: PointerEvent) {
  if event.button != 0 or @drag is not none { return }
  if not @on_show.can_throw() { return let_go_or_hurry() }
  @drag = Drag { pointer: event.id, origin: Vector(event.x, event.y) }
  @aim = none
}

pub fn pull(event: PointerEvent) {
  held = @drag else return
  if held.pointer != event.id { return }
  full_pull = (event.width / 4.0).clamp(80.0, 150.0)
  @aim = Aim.from_pull((Vector(event.x, event.y) - held.origin) / full_pull)
}

pub fn lift(event: PointerEvent) {
  // To a browser, a touch isn't a click until the finger lifts.
  Speaker.wake()
  if @drag is some(drag) and drag.pointer == event.id {
    throw()
    @drag = none
  }

  @is_hurrying = false
}

pub fn key_down(event: KeyEvent) {
  if event.ctrl or event.alt or event.meta or @is_asking or @is_album_open { return }

  match event.key {
    "ArrowUp" => nudge(1, 0)
    "ArrowDown" => nudge(-1, 0)
    "ArrowRight" => nudge(0, 2)
    "ArrowLeft" => nudge(0, -2)
    " " => if not event.repeat { press_space() }
    "Escape" => relax()
    else => return
  }

  event.prevent_default()
}

pub fn key_up(event: KeyEvent) {
  if event.key == " " { @is_hurrying = false }
}

// Space belongs to a button that has the focus, and not to the game.
pub fn keep_space(event: KeyEvent) {
  if event.key == " " { event.stop_propagation() }
}

fn press_space() {
  Speaker.wake()
  if not @on_show.can_throw() { return let_go_or_hurry() }
  if @aim is none { nudge(0, 0) } else { throw() }
}

fn nudge(degrees: Int, strength: Int) {
  if not @on_show.can_throw() { return }
  from = @aim else @visit?.last_aim else @last_aim
  @aim = Aim(from.degrees + degrees, from.strength + strength)

  // If a button kept the focus, Space would press it.
  Window.focus("mountains")
}
