// The player's album. It has a save of its own, so damage to it or to the journey spares the other.
import json
import storage
import ./recovery { retry_interval }
import ./rules/album { Album }
import ./rules/route { Stage }
import ./rules/wildflower { Wildflower }

const save_key = "album"

live saved = storage.slot(save_key, Album(), area: :unsent)

// Whether this tab has saved over an album that couldn't be read.
var was_begun_afresh = false

pub live album = if @saved.is_unreadable { Album() } else { @saved.value }
pub live has_damage_to_report = @saved.is_unreadable or @was_begun_afresh

// The claims in app.stet trust this to change the save only by adding to it. That's done to the
// newest save, so it adds to whatever another tab has won.
pub fn save(reached: Stage, won: Wildflower? = none) {
  @saved.read_again()
  if @saved.is_unreadable {
    // `change` would leave the damage there if it had nothing to add to an empty album.
    _ = Storage.set(:unsent, save_key, none)
    @saved.read_again()
    @was_begun_afresh = true
  }

  if won is none and @album.at(reached) == @album and not @saved.has_failed { return }
  @saved.change(it => it.enter(reached, won))

  // Once a slot has failed, it neither takes another tab's save nor writes over it.
  if @saved.has_failed and stored() is some(theirs) { @saved.set(theirs.joined(@saved.value)) }
}

fn stored() -> Album? { json.try_decode<Album>(try Storage.get(:unsent, save_key)) }

task save_once_there_is_room {
  run while @saved.has_failed

  await recovery.wait_to_save()
  loop {
    await sleep(retry_interval)
    save(:apricot_terrace)  // This adds nothing.
  }
}

task keep_spare {
  run while recovery.has_read_spares and not @saved.has_failed
  restart on @saved.found

  await recovery.keep_spare(save_key)
}

pub fn take_back(spares: Map<Text, Text>) {
  spare = json.try_decode<Album>(spares.get(save_key) else return) else return
  @saved.read_again()
  if not @saved.is_unreadable { @saved.change(it => it = it.joined(spare)) }
}

pub fn dismiss_report() { @was_begun_afresh = false }
