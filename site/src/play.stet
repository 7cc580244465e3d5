// The election and any visit, as they're being played, and when each deed is saved.
import ./collection
import ./cues { cues_for_tick }
import ./grip
import ./journey
import ./lot { Lot }
import ./recovery
import ./rules/aim { Aim }
import ./rules/outing { Outing }
import ./rules/progress { Progress }
import ./rules/route { Stage }
import ./rules/wildflower { Wildflower }
import ./sound

var outing = Outing(journey.journal.progress)
pub live election = @outing.election
pub live visit = @outing.visit
pub live on_show = @outing.on_show()

// The election that's played is always the one that's kept.
tested claim @election.progress == journey.journal.progress

// The election's last throw, which the keys start from.
pub var last_aim = Aim(45, 80)

// A journey from before there was an album opens the stages behind it.
pub live album = collection.album.at(@election.progress.stage)
pub var is_album_open = false

task recover {
  await recovery.recover(spares => {
    journey.take_back(spares)
    collection.take_back(spares)
  })
}

// Play goes on undisturbed unless another tab, or the return of what a crash took, has changed the
// stage or the ballots.
task catch_up {
  restart on journey.journal.progress

  if journey.journal.progress != @election.progress { resume() }
}

fn resume() {
  @outing.take_up(journey.journal.progress)
  if @visit is none { grip.relax() }
}

pub fn throw(aim: Aim) {
  @outing.throw(aim)
  if @visit is none {
    @last_aim = aim
    count_throw()
  }
}

// A throw isn't counted if it turns out to have been made from an older save. Nor is it if a visit
// has begun during the wait, since a visit leaves the count alone.
action count_throw() {
  overlap if running

  made_at = copy @election.progress
  await recovery.wait_to_save()
  if @visit is none and journey.is_still_at(made_at) { journey.enter(:throw) }
}

pub fn let_go() { @outing.let_go() }

pub fn tick() {
  var next = copy @outing
  won = next.tick()
  has_gained = won is not none or next.election.progress != @election.progress

  // Nothing is gained until it can be saved, so play stands still just short of that.
  if has_gained and not recovery.may_save() { return }

  before = replace(edit @outing, next)
  if has_gained { save_gains(before.election.progress, won) }
  for cue in cues_for_tick(before, @outing, won) { sound.play(cue) }
}

// `known` is how far the election had got before this tick.
fn save_gains(known: Progress, won: Wildflower?) {
  stage = @election.progress.stage
  if won is some(flower) {
    collection.save_flower(flower, stage)
  } else if stage != known.stage {
    collection.save_stages_before(stage)
  }

  if @election.progress != known { save_progress(known) }
}

// A tab that turns out to be out of date takes up the saved journey instead.
fn save_progress(known: Progress) {
  if not journey.is_still_at(known) { return resume() }
  journey.enter(:advance(@election.progress, Lot.draw()))
}

fn save_stages_behind() {
  collection.save_stages_before(journey.journal.progress.stage)
}

// The stages behind a journey from before there was an album are saved even if it isn't played.
task save_stages_behind_soon {
  restart on @election.progress.stage

  await sleep(3s)
  await recovery.wait_to_save()
  save_stages_behind()
}

pub fn start_again() {
  save_stages_behind()
  journey.wipe()
  @outing.end_visit()
  resume()
}

// A visit can have begun while the yes waited to be saved, and a visit leaves the result alone.
pub fn hold_another_election() {
  save_stages_behind()
  if @visit is none and journey.is_still_at(Progress(:hall)) { journey.enter(:another_election) }
  resume()
}

pub fn open_album() {
  grip.relax()
  @is_album_open = true
}

// The album has shown any report of damage, so it's now begun afresh and the report goes.
pub fn close_album() {
  @is_album_open = false
  if recovery.may_save() {
    collection.replace_if_damaged()
    save_stages_behind()
  }

  collection.dismiss_report()
}

pub action begin_visit(stage: Stage) {
  restart if running

  if not @outing.begin_visit(stage, @album) { return }
  close_album()

  // Otherwise the focus would go back to the album's button, and Space would press it.
  await next_draw()
  Window.focus("mountains")
}

pub fn end_visit() {
  @outing.end_visit()
  grip.relax()
  journey.read_again()
  Window.focus("mountains")
}
