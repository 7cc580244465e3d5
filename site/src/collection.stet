// The player's album. It has a save of its own, so damage to it or to the journey spares the other.
import storage
import ./rules/album { Album }
import ./rules/route { Stage }
import ./rules/wildflower { Wildflower }

const save_key = "album"

live saved = storage.slot(save_key, Album(), area: :unsent)

// Whether this tab has saved over an album that couldn't be read.
var was_begun_afresh = false

pub live album = if @saved.is_unreadable { Album() } else { @saved.value }
pub live has_damage_to_report = @saved.is_unreadable or @was_begun_afresh

// The claims in app.stet trust this to change the save only by `Album.enter`. That's applied to the
// newest save, so it adds to whatever another tab has won.
pub fn save(reached: Stage, won: Wildflower? = none) {
  @saved.read_again()
  if @saved.is_unreadable {
    // `change` would leave the damage there if it had nothing to add to an empty album.
    _ = Storage.set(:unsent, save_key, none)
    @saved.read_again()
    @was_begun_afresh = true
  }

  if won is none and @album.at(reached) == @album and not @saved.has_failed { return }
  @saved.change(it => it.enter(reached, won))
}

pub fn dismiss_report() { @was_begun_afresh = false }
