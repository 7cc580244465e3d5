// What the player is in the middle of: pulling the box back, or holding a press to hurry.
import ./rules/aim { Aim }
import ./rules/vector { Vector }

data Drag { pointer: Int, origin: Vector }

// How the box is pulled back, if it is.
pub var aim: Aim? = none
pub var is_hurrying = false

var drag: Drag? = none
pub live dragging_pointer = @drag?.pointer

pub fn begin_drag(press: PointerEvent) {
  @drag = Drag { pointer: press.id, origin: Vector(press.x, press.y) }
  @aim = none
}

pub fn pull(event: PointerEvent) {
  held = @drag else return
  if held.pointer != event.id { return }
  full_pull = (event.width / 4.0).clamp(80.0, 150.0)
  @aim = Aim.from_pull((Vector(event.x, event.y) - held.origin) / full_pull)
}

pub fn take_aim(aim: Aim) { @aim = aim }

pub fn hurry() { @is_hurrying = true }
pub fn stop_hurrying() { @is_hurrying = false }

// Drops it all.
pub fn relax() {
  @aim = none
  @drag = none
  @is_hurrying = false
}

// A key or a button that's let go in another window is never reported.
task relax_on_leaving {
  loop {
    await Window.wait_for(["blur"])
    relax()
  }
}
