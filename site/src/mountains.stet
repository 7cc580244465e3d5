// The canvas, and the loop that redraws it.
import browser
import ./art/picture { Picture }
import ./camera { Camera }
import ./clock
import ./controls
import ./grip
import ./play
import ./rules/route { Stage }
import ./rules/vector { Vector }

// A larger canvas than this costs more time than it adds sharpness.
const most_pixels = 3_500_000.0

pub view Mountains() {
  <canvas
    id="mountains"
    tabindex="0"
    role="application"
    aria-label="A mule and a {if play.visit is none { "ballot" } else { "practice" }} box in the mountains. Aim with the arrow keys, and throw with Space."
    on.pointerdown={controls.press(event)}
    on.pointermove={grip.pull(event)}
    on.pointerup={controls.lift(event)}
    on.pointercancel={grip.relax()}
    on.mount={await animate(element)}
  ></canvas>
}

fn animate(canvas: HTMLCanvasElement) {
  pen = canvas.get_context("2d") else return
  var last_frame = await Window.next_frame()
  var picture = fit(canvas)
  var camera = Camera(play.on_show, picture.pixels)
  var visited = visited_stage()
  loop {
    now = await Window.next_frame()

    // A hidden tab gets no frames, so a long gap counts as a short one.
    seconds = min(now - last_frame, 250.0) / 1000.0
    last_frame = now
    clock.advance(seconds)
    if pixels_for(canvas) != picture.pixels or picture.is_wiped() { picture = fit(canvas) }

    // A visit can be a long way off, so the camera cuts to it and back.
    if visited != visited_stage() { camera = Camera(play.on_show, picture.pixels) }
    visited = visited_stage()
    camera.follow(play.on_show, picture.pixels, seconds)

    // For someone who has asked for less motion, nothing moves except the game itself.
    is_still = Window.matches_media("(prefers-reduced-motion: reduce)")
    time = if is_still { 0.0 } else { now / 1000.0 }
    picture.draw(pen, play.on_show, play.visit, grip.aim, play.album, camera, time)
  }
}

fn visited_stage() -> Stage? { play.visit?.game.progress.stage }

fn pixels_for(canvas: HTMLCanvasElement) -> Vector {
  (width, height) = (F64(max(canvas.client_width, 100)), F64(max(canvas.client_height, 100)))
  density = min(window.device_pixel_ratio, (most_pixels / (width * height)).sqrt())
  Vector((width * density).round(), (height * density).round())
}

fn fit(canvas: HTMLCanvasElement) -> Picture {
  pixels = pixels_for(canvas)
  canvas.width = pixels.x
  canvas.height = pixels.y
  Picture(pixels)
}
