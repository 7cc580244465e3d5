// The album, with a mount for each stage's flower.
import browser
import widgets/dialog
import ./art/ink
import ./art/sprigs
import ./collection
import ./play
import ./rules/route { Stage }
import ./rules/vector { Vector }
import ./rules/wildflower { Wildflower }

// In the page's pixels, as style.css has it.
const widest_mount = 80.0

pub const damage_report = "The saved album can’t be read, and has been begun afresh."

live is_waiting = play.on_show.phase is :ready

pub view AlbumPage() {
  <dialog.Dialog
    class="album"
    class.full={play.album.is_full()}
    aria-label="Album"
    on.close={play.close_album()}
  >
    <header>
      <h2>"The album"</h2>
      <p class="count" role="status">{play.album.label()}</p>
      <button on.click={play.close_album()}>"Close"</button>
    </header>
    if play.album.is_full() { <p class="flourish">"❦ Every flower of the district ❦"</p> }
    if collection.has_damage_to_report { <p class="note damage">{damage_report}</p> }
    <p class="note visits" role="status">
      if @is_waiting {
        "You can visit any stage that you’ve passed."
      } else {
        "No visits until the pair are waiting on a ledge."
      }
    </p>
    <ol>
      for stage in Stage.all.filter(stage => stage != :hall) {
        <Mount stage={stage}/>
      }
    </ol>
  </dialog.Dialog>
}

view Mount(stage: Stage) {
  <li>
    <h3>{stage.title}</h3>
    match Wildflower.at(stage) {
      some(flower) if play.album.has(flower) => {
        <canvas class="mount" aria-hidden="true" on.mount={keep_pressed(element, flower)}></canvas>
        <p class="name">{flower.title}</p>
      }
      some(_) => {
        <div class="mount"></div>
        <p>"Not yet picked"</p>
      }
      none => {
        <div></div>
        <p>"No flower grows here"</p>
      }
    }
    if play.album.has_passed(stage) {
      <button
        aria-label="Visit {stage.title}"
        disabled={not @is_waiting}
        on.click={play.begin_visit(stage)}
      >
        "Visit"
      </button>
    } else {
      <small>"Not yet passed"</small>
    }
  </li>
}

// A restart of the browser's graphics wipes the canvas.
fn keep_pressed(canvas: HTMLCanvasElement, flower: Wildflower) {
  press(canvas, flower)
  canvas.on_contextrestored(_ => press(canvas, flower))
}

// Paints a flower flat on its mount, with a strip of paper over the stalk.
fn press(canvas: HTMLCanvasElement, flower: Wildflower) {
  pixels = (widest_mount * window.device_pixel_ratio).round()
  canvas.width = pixels
  canvas.height = pixels
  pen = canvas.get_context("2d") else return
  ink.round_the_nib(pen)
  ink.placed(
    pen,
    Vector(pixels, pixels) / 2.0,
    () => {
      sprigs.draw(pen, flower)
      ink.shape(pen, "M-9 37H11V43H-9Z", ink.paper, width: 0.6)
    },
    turn: 0.15,
    size: pixels / (2.0 * sprigs.radius),
  )
}
