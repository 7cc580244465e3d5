// Turns the time between frames into the game's fixed ticks.
import ./grip
import ./play
import ./rules/pair { tick_seconds }

var unspent_seconds = 0.0

pub fn advance(seconds: F64) {
  if play.on_show.phase is :ready { return }
  @unspent_seconds += seconds * pace()
  while @unspent_seconds >= tick_seconds {
    @unspent_seconds -= tick_seconds
    play.tick()
  }
}

// Flights are slowed a little so that they can be enjoyed, and a swing can't be hurried.
fn pace() -> F64 {
  if play.on_show.phase is :flying(_) { return 0.8 }
  if grip.is_hurrying and play.on_show.release() is none { 3.0 } else { 1.0 }
}
