// The album, with a mount for each stage's flower.
import widgets/dialog
import ./collection
import ./play
import ./rules/route { Stage }
import ./rules/wildflower { Wildflower }

pub const damage_report = "The saved album can’t be read, and has been begun afresh."

pub view AlbumPage() {
  <dialog.Dialog class="album" aria-label="Album" on.close={play.close_album()}>
    <header>
      <h2>"Mountain flowers"</h2>
      <p class="count" role="status">{play.album.label()}</p>
      <button on.click={play.close_album()}>"Close"</button>
    </header>
    if collection.has_damage_to_report { <p class="note">{damage_report}</p> }
    <ol>
      for stage in Stage.all.filter(stage => stage != :hall) {
        <Mount stage={stage}/>
      }
    </ol>
  </dialog.Dialog>
}

view Mount(stage: Stage) {
  <li>
    <h3>{stage.title}</h3>
    match Wildflower.at(stage) {
      some(flower) if play.album.has(flower) => <p class="name">{flower.title}</p>
      some(_) => <p>"Not yet picked"</p>
      none => <p>"No flower grows here"</p>
    }
  </li>
}
