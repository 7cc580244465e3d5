// The player's album. It has a save of its own, so damage to it or to the journey spares the other.
import json
import storage
import ./recovery
import ./retry
import ./rules/album { Album }
import ./rules/route { Stage }
import ./rules/wildflower { Wildflower }

const save_key = "album"

live saved = storage.slot(save_key, Album(), area: :unsent)
live spare_keeper = recovery.spare_of(save_key, @saved)

live retrier =
  retry.until_saved(@saved.has_failed, on.retry: if recovery.may_save() { save_again() })

// Whether this tab has saved over an album that couldn't be read.
var was_begun_afresh = false

pub live album = if @saved.is_unreadable { Album() } else { @saved.value }
pub live has_damage_to_report = @saved.is_unreadable or @was_begun_afresh

// Opens the stages before `reached` for visits.
pub fn save_stages_before(reached: Stage) {
  replace_if_damaged()
  if @album.at(reached) != @album or @saved.has_failed { enter(reached, none) }
}

pub fn save_flower(won: Wildflower, reached: Stage) {
  replace_if_damaged()
  enter(reached, won)
}

// The claims in app.stet trust this to remove only a save that can't be read. It comes before each
// change, which would leave the damage there if it had nothing to add to an empty album.
pub fn replace_if_damaged() {
  @saved.read_again()
  if not @saved.is_unreadable { return }
  _ = Storage.set(:unsent, save_key, none)
  @saved.read_again()
  @was_begun_afresh = true
}

pub fn dismiss_report() { @was_begun_afresh = false }

// The claims trust this and the functions below only to add to the album. That's done to the newest
// save, so it adds to whatever another tab has won.
fn enter(reached: Stage, won: Wildflower?) {
  @saved.change(it => it.enter(reached, won))
  join_if_refused()
}

// This album is put together with one that another tab saved first.
fn save_again() {
  replace_if_damaged()
  retry.write_unsaved(@saved)
  join_if_refused()
}

// Once a slot has failed, it neither takes another tab's save nor writes over it.
fn join_if_refused() {
  if @saved.has_failed and stored() is some(theirs) { @saved.set(theirs.joined(@saved.value)) }
}

fn stored() -> Album? { json.try_decode<Album>(try Storage.get(:unsent, save_key)) }

pub fn take_back(spares: Map<Text, Text>) {
  spare = json.try_decode<Album>(spares.get(save_key) else return) else return
  @saved.read_again()
  if not @saved.is_unreadable { @saved.change(it => it = it.joined(spare)) }
}
