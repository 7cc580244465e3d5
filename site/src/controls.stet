// What the pointer and the keys do.
import ./grip
import ./play
import ./questions
import ./rules/aim { Aim }
import ./sound { Speaker }

pub fn press(event: PointerEvent) {
  if event.button != 0 or grip.dragging_pointer is not none { return }
  if play.on_show.can_throw() { grip.begin_drag(event) } else { let_go_or_hurry() }
}

pub fn lift(event: PointerEvent) {
  // To a browser, a touch isn't a click until the finger lifts.
  Speaker.wake()
  if grip.dragging_pointer != event.id { return grip.stop_hurrying() }
  if grip.aim is some(aim) { play.throw(aim) }
  grip.relax()
}

pub fn key_down(event: KeyEvent) {
  if event.ctrl or event.alt or event.meta or questions.is_asking or play.is_album_open { return }

  match event.key {
    "ArrowUp" => nudge(1, 0)
    "ArrowDown" => nudge(-1, 0)
    "ArrowRight" => nudge(0, 2)
    "ArrowLeft" => nudge(0, -2)
    " " => if not event.repeat { press_space() }
    "Escape" => grip.relax()
    else => return
  }

  event.prevent_default()
}

pub fn key_up(event: KeyEvent) {
  if event.key == " " { grip.stop_hurrying() }
}

// Space belongs to a button that has the focus, and not to the game.
pub fn keep_space(event: KeyEvent) {
  if event.key == " " { event.stop_propagation() }
}

fn press_space() {
  Speaker.wake()
  if not play.on_show.can_throw() { return let_go_or_hurry() }
  aim = grip.aim else return nudge(0, 0)
  play.throw(aim)
  grip.relax()
}

fn nudge(degrees: Int, strength: Int) {
  if not play.on_show.can_throw() { return }
  from = grip.aim else play.visit?.last_aim else play.last_aim
  grip.take_aim(Aim(from.degrees + degrees, from.strength + strength))

  // If a button kept the focus, Space would press it.
  Window.focus("mountains")
}

fn let_go_or_hurry() {
  if play.on_show.release() is none { grip.hurry() } else { play.let_go() }
}
