// The page is laid out as a seed packet, with the game as its picture.
import widgets/dialog
import ./album_page { AlbumPage }
import ./arrival
import ./collection
import ./controls
import ./declaration { Declaration }
import ./grip
import ./journey
import ./label { Label }
import ./lot { FairLot, Lot }
import ./mountains { Mountains }
import ./play
import ./questions
import ./recovery
import ./rules/journal { Journal }
import ./sound { Speaker, WebAudio }

with Lot = FairLot {}
with Speaker = WebAudio {}

// The saved journey is wiped only on the player's yes. All that's played goes through
// `journey.enter`, where only a call for another election sets it back or takes its result, and
// that needs a yes too. The album is only added to.
claim before journey.wipe() { dialog.confirm returned true }

claim before journey.enter(entry) {
  entry is not :another_election or dialog.confirm returned true
}

claim never uses Storage.set except [
  journey.wipe,
  journey.enter,
  journey.save_again,
  journey.take_back,
  collection.enter,
  collection.replace_if_damaged,
  collection.save_again,
  collection.take_back,
  recovery.has_room_for,
  recovery.write_spare,
  sound.toggle,
  sound.save_again,
]

// A tab enters nothing without first finding that it's up to date.
claim before journey.enter(_) { journey.is_still_at returned true }

// Neither save is written until whatever a crash took from them has been put back.
claim before journey.wipe() { recovery.may_save returned true }
claim before journey.enter(_) { recovery.may_save returned true }
claim before journey.save_again() { recovery.may_save returned true }
claim before collection.enter(_) { recovery.may_save returned true }
claim before collection.replace_if_damaged() { recovery.may_save returned true }
claim before collection.save_again() { recovery.may_save returned true }
claim before journey.take_back(_) { recovery.read_spares returned some(_) }
claim before collection.take_back(_) { recovery.read_spares returned some(_) }

// The lot is the only thing that's left to chance, so no voter is given a choice to reveal. Nothing
// but the notice at the hall, which hands it to its returns, asks how it fell: not the picture, the
// label or the sound.
claim never uses Random except [FairLot.draw]
claim never uses FairLot.draw except [play.save_progress]
claim never uses Journal.declared_winner except [Declaration]

view Page() {
  <main
    class="packet light"
    on.pointerdown={arrival.note_press(event)}
    on.keydown={controls.key_down(event)}
    on.keyup={controls.key_up(event)}
  >
    <header>
      <p class="throws">{journey.journal.throws.with_noun("throw", "throws")}</p>
      <h1>"The Weight " <i>"of the"</i> " Vote"</h1>
      <Buttons/>
    </header>
    <div class="plate">
      <Mountains/>
      if grip.aim is some(aim) { <output class="aim">{aim.label()}</output> }
      <Reports/>
      if play.on_show.is_delivered() {
        // A tab that was frozen can go straight from one election's result to the next's.
        <div on.keydown={controls.keep_space(event)}><Declaration key={journey.journal}/></div>
      }
    </div>
    <Label/>
    if play.is_album_open { <AlbumPage/> }
    <dialog.ConfirmDialog/>
  </main>
}

view Reports() {
  <div class="reports">
    if journey.is_unreadable {
      <p class="unreadable" role="alert">
        "The saved journey can’t be read, and has been left as it is. This one won’t be saved unless you choose “Start again”."
      </p>
    }
    if collection.has_damage_to_report {
      <p class="unreadable" role="alert">{album_page.damage_report}</p>
    }
  </div>
}

view Buttons() {
  <div class="buttons" on.keydown={controls.keep_space(event)}>
    <button on.click={play.open_album()}>"Album"</button>
    <button on.click={sound.toggle()}>
      if sound.is_on { "Sound on" } else { "Sound off" }
    </button>
    <button on.click={questions.ask_to_start_again()}>"Start again"</button>
  </div>
}
