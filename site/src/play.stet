// The state of the game that's being played, and what a player can do to it.
import storage
import widgets/dialog
import ./collection
import ./cues { cue_between, cue_on_visit }
import ./lot { Lot }
import ./recovery { retry_interval }
import ./rules/aim { Aim }
import ./rules/journal { Entry, Journal }
import ./rules/outing { Outing }
import ./rules/pair { tick_seconds }
import ./rules/route { Stage }
import ./rules/vector { Vector }
import ./sound { Speaker }

const save_key = "journal"

data Drag { pointer: Int, origin: Vector }

// Earlier versions saved in `:local`. That save counts while there's no newer one, and is only
// read.
live earlier_save = storage.slot(
  save_key,
  Journal(),
  from_text: Journal.from_text,
  area: :local,
  on.outside_change: catch_up(),
)

// Only `:unsent` outlasts a crash of the browser.
live saved = storage.slot(
  save_key,
  @earlier_save.value,
  from_text: Journal.from_text,
  area: :unsent,
  on.outside_change: catch_up(),
)

// The journal as this tab last knew it. A save that can't be read is left as it is, and the journey
// goes on in this copy.
var in_memory = @saved.value

pub live is_save_unreadable =
  @saved.is_unreadable or (@saved.found is none and @earlier_save.is_unreadable)

pub live journal = if @is_save_unreadable { @in_memory } else { @saved.value }

var outing = Outing(@journal.progress)
pub live game = @outing.election
pub live visit = @outing.visit
pub live on_show = @outing.on_show()

// The election that's played is always the one that's kept.
tested claim @game.progress == @journal.progress

// A journey from before there was an album opens the stages behind it.
pub live album = collection.album.at(@game.progress.stage)
pub var is_album_open = false

// What "Hold another election" last asked about, until the journey moves on.
var result_in_question: Journal? = none

live is_asking = ask_to_start_again.running or ask_to_hold_another_election.running

// How the box is pulled back, if it is.
pub var aim: Aim? = none

var last_aim = Aim(45, 80)
var drag: Drag? = none
var is_hurrying = false
var unspent_seconds = 0.0

// Play goes on undisturbed unless another tab has changed the stage or the ballots.
fn catch_up() {
  if @journal.progress == @in_memory.progress { @in_memory = @journal } else { resume() }
}

fn resume() {
  @in_memory = @journal
  @result_in_question = none
  @outing.take_up(@journal.progress)
  if @visit is none { relax() }
}

// Such a journey's stages are soon saved, even if it isn't played.
task save_stages_behind {
  restart on @game.progress.stage

  await sleep(3s)
  await recovery.wait()
  collection.save(@game.progress.stage)
}

pub fn open_album() {
  relax()
  @is_album_open = true
}

pub fn close_album() {
  @is_album_open = false

  // The album has shown any report of damage, so that can go.
  if recovery.is_over() { collection.save(@game.progress.stage) }
  collection.dismiss_report()
}

pub action begin_visit(stage: Stage) {
  restart if running

  if not @outing.begin_visit(stage, @album) { return }
  close_album()

  // Otherwise the focus would go back to the album's button, and Space would press it.
  await next_draw()
  Window.focus("mountains")
}

pub fn end_visit() {
  @outing.end_visit()
  relax()
  read_again()
  Window.focus("mountains")
}

pub action ask_to_start_again() {
  skip if running

  relax()
  if await dialog.confirm(
    "Start again?",
    detail: "This election will be called off, and the mule will set out with an empty box. The album is kept.",
    accept: "Call a new election",
    decline: "Carry on",
    is_destructive: true,
  ) {
    await recovery.wait()
    start_again()
  }
}

fn start_again() {
  collection.save(@game.progress.stage)

  // The slot may already show a new journal in place of an unreadable one, and then `set` would
  // write nothing.
  if @is_save_unreadable { _ = Storage.set(:unsent, save_key, none) }
  @saved.set(Journal())
  @in_memory = Journal()
  @outing.end_visit()
  resume()
}

pub action ask_to_hold_another_election() {
  skip if running

  @result_in_question = @journal
  if await dialog.confirm(
    "Hold another election?",
    detail: "This result will be gone, and the mule will set out with an empty box. The album is kept.",
    accept: "Call a new election",
    decline: "Keep the result",
    is_destructive: true,
  ) {
    await recovery.wait()

    // The yes isn't about an election that another tab has begun since, even one that's over.
    read_again()
    if @result_in_question == @journal { hold_another_election() }
  }
}

fn hold_another_election() {
  collection.save(@game.progress.stage)
  save(:another_election)
  resume()
}

pub fn advance(seconds: F64) {
  if @on_show.phase is :ready { return }
  @unspent_seconds += seconds * pace()
  while @unspent_seconds >= tick_seconds {
    @unspent_seconds -= tick_seconds
    tick()
  }
}

fn tick() {
  earlier = copy @outing
  (before, known) = (earlier.on_show(), earlier.election.progress)
  won = @outing.tick()
  if won is not none or @game.progress != known {
    // Nothing is won until it can be saved, so play stands still just short of that.
    if not recovery.is_over() {
      @outing = earlier
      return
    }

    if won is not none or @game.progress.stage != known.stage {
      collection.save(@game.progress.stage, won: won)
    }

    if @game.progress != known { save_progress() }
  }

  if won is not none { sound.play(:flower) }
  cue = if @visit is some(visit) { cue_on_visit(before, visit) } else { cue_between(before, @game) }
  if cue is some(heard) { sound.play(heard) }
}

fn save_progress() { save(:advance(@game.progress, Lot.draw())) }

// The claims in app.stet trust this to change the save only by `Journal.enter`.
fn save(entry: Entry) {
  // Nothing is entered during a visit, so it can't change the throws or the result.
  if @visit is not none { return }

  known = copy @journal.progress
  read_again()

  // If this tab has only now caught up, the entry is out of date, and may be from another election.
  if @journal.progress != known { return }
  @in_memory.enter(entry)
  if not @is_save_unreadable { @saved.change(it => it.enter(entry)) }
}

task save_once_there_is_room {
  run while @saved.has_failed

  await recovery.wait()
  loop {
    await sleep(retry_interval)
    save_again()
  }
}

// The slot still has what it couldn't write, and won't write that over another tab's save.
fn save_again() {
  @saved.change(_ => {})
}

task keep_spare {
  run while recovery.has_read_spares and not @saved.has_failed
  restart on @saved.found

  await recovery.keep_spare(save_key)
}

// The claims in app.stet trust this only to take the journey further on.
pub fn take_back(spares: Map<Text, Text>) {
  spare = Journal.from_text(spares.get(save_key) else return) else return
  read_again()
  if @is_save_unreadable or not @journal.progress.is_behind(spare.progress) { return }
  @saved.set(spare)
  resume()
}

// A tab that was frozen may not have heard of another's save.
fn read_again() {
  @earlier_save.read_again()
  @saved.read_again()
}

// Flights are slowed a little so that they can be enjoyed, and a swing can't be hurried.
fn pace() -> F64 {
  if @on_show.phase is :flying(_) { return 0.8 }
  if @is_hurrying and @on_show.release() is none { 3.0 } else { 1.0 }
}

fn throw() {
  chosen = @aim else return
  @outing.throw(chosen)
  if @visit is none {
    @last_aim = chosen
    count_throw()
  }

  relax()
}

// A throw isn't counted if it turns out to have been made from an older save.
action count_throw() {
  overlap if running

  made_at = copy @game.progress
  await recovery.wait()
  if @game.progress == made_at { save(:throw) }
}

// Drops whatever the player was in the middle of.
pub fn relax() {
  @aim = none
  @drag = none
  @is_hurrying = false
}

// A key or a button that's let go in another window is never reported.
task relax_on_leaving {
  loop {
    await Window.wait_for(["blur"])
    relax()
  }
}

fn let_go_or_hurry() {
  if @on_show.release() is none { @is_hurrying = true } else { @outing.let_go() }
}

pub fn press(event: PointerEvent) {
  if event.button != 0 or @drag is not none { return }
  if not @on_show.can_throw() { return let_go_or_hurry() }
  @drag = Drag { pointer: event.id, origin: Vector(event.x, event.y) }
  @aim = none
}

pub fn pull(event: PointerEvent) {
  held = @drag else return
  if held.pointer != event.id { return }
  full_pull = (event.width / 4.0).clamp(80.0, 150.0)
  @aim = Aim.from_pull((Vector(event.x, event.y) - held.origin) / full_pull)
}

pub fn lift(event: PointerEvent) {
  // To a browser, a touch isn't a click until the finger lifts.
  Speaker.wake()
  if @drag is some(drag) and drag.pointer == event.id {
    throw()
    @drag = none
  }

  @is_hurrying = false
}

pub fn key_down(event: KeyEvent) {
  if event.ctrl or event.alt or event.meta or @is_asking or @is_album_open { return }

  match event.key {
    "ArrowUp" => nudge(1, 0)
    "ArrowDown" => nudge(-1, 0)
    "ArrowRight" => nudge(0, 2)
    "ArrowLeft" => nudge(0, -2)
    " " => if not event.repeat { press_space() }
    "Escape" => relax()
    else => return
  }

  event.prevent_default()
}

pub fn key_up(event: KeyEvent) {
  if event.key == " " { @is_hurrying = false }
}

// Space belongs to a button that has the focus, and not to the game.
pub fn keep_space(event: KeyEvent) {
  if event.key == " " { event.stop_propagation() }
}

fn press_space() {
  Speaker.wake()
  if not @on_show.can_throw() { return let_go_or_hurry() }
  if @aim is none { nudge(0, 0) } else { throw() }
}

fn nudge(degrees: Int, strength: Int) {
  if not @on_show.can_throw() { return }
  from = @aim else @visit?.last_aim else @last_aim
  @aim = Aim(from.degrees + degrees, from.strength + strength)

  // If a button kept the focus, Space would press it.
  Window.focus("mountains")
}
