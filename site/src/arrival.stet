// The result appears under a finger that may still be hurrying the mule, so its buttons take only a
// press that begins once it has been up for a second.
import ./play

const settling_ms = 1000.0

// These are on the clock of frames and events. A result that's there as the page opens has settled.
var settles_at: F64? = 0.0
var pressed_at = 0.0

task settle {
  restart on play.election.is_delivered()

  if not play.election.is_delivered() {
    @settles_at = none
  } else if @settles_at is none {
    shown_at = await Window.next_frame()
    @settles_at = shown_at + settling_ms
  }
}

// A finger's click goes to whatever is under it as it lifts, so a press anywhere has to be noted.
pub fn note_press(press: PointerEvent) { @pressed_at = press.time_stamp }

// A click that's made by a key has a count of 0.
pub fn is_meant(click: PointerEvent) -> Bool {
  click.click_count == 0 or (@settles_at is some(settled) and @pressed_at >= settled)
}
