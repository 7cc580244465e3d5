import test_tabs { BrowserTab, becomes_true, css, open_blank_tab, wait }
import ./helpers/player { expect_result_alone, says, text_of }
import ./helpers/saves { descent_save, open_game, reload_on, save_at }
import ./rules/vector { Vector }

with test_tabs

// Makes the last throw, and waits until the mule is on its way to the hall.
fn near_the_hall(width: Int, height: Int, has_touch_screen: Bool = true) -> BrowserTab {
  tab = open_blank_tab()
  if has_touch_screen { tab.add_touch_screen() }
  tab.resize(width, height)
  tab.set_frame_rate(4)
  tab.visit("/")
  reload_on(tab, descent_save)
  press(tab, Vector(250.0, 100.0), false)
  angle = (28.0).to_radians()
  tab.point_at(css("main"), 250.0 - 200.0 * angle.cos(), 100.0 + 200.0 * angle.sin())
  expect text_of(tab, ".aim") == "28° at 100%"
  tab.pointer_up()
  expect becomes_true(20s, () => says(tab, "Press and hold to hurry it"))
  tab
}

fn wait_for_result(tab: BrowserTab) {
  expect becomes_true(10s, () => tab.count(css(".declaration")) == 1)
}

test "a finger that hurries the mule, and lifts as the result appears, leaves the result alone" {
  set_time_limit(3m)
  (width, height, x, y) = each((390, 800, 195.0, 400.0), (800, 360, 220.0, 225.0))
  tab = near_the_hall(width, height)
  tab.finger_down(css("main"), x, y)
  wait_for_result(tab)
  winner = text_of(tab, ".winner")
  tab.finger_up()
  expect_result_alone(tab)
  tab.reload()
  expect text_of(tab, ".winner") == winner
}

test "quick taps or clicks leave a new result alone, and two seconds later a press opens the returns" {
  set_time_limit(3m)
  (width, height, x, y, is_touch) =
    each((390, 800, 195.0, 400.0, true), (1366, 768, 340.0, 372.0, false))
  tab = near_the_hall(width, height, has_touch_screen: is_touch)
  var presses_on_result = 0
  while presses_on_result < 3 {
    presses_on_result += tab.count(css(".declaration"))
    press(tab, Vector(x, y), is_touch)
    lift(tab, is_touch)
    wait(200ms)
    expect says(tab, "Press and hold") or tab.count(css(".declaration")) == 1
  }

  expect_result_alone(tab)
  wait(1200ms)
  if is_touch { tab.tap("Returns") } else { tab.click("Returns") }
  expect tab.count(css(".returns")) == 1
}

test "only a press that begins after the result's first second counts, however long it's held" {
  set_time_limit(5m)
  is_touch = each(true, false)
  tab = open_game(stage: :hall)
  tab.resize(390, 800)
  for button in tab.bounding_boxes(css(".declaration button")) {
    middle = Vector(button.x + button.width / 2.0, button.y + button.height / 2.0)
    for (begins, ends) in [(-1, 0), (-1, 1500), (0, 0), (900, 950), (900, 1500), (1300, 1400)] {
      save_at(tab, :descent)
      wait(600ms)
      if begins < 0 { press(tab, middle, is_touch) }
      save_at(tab, :hall)
      if begins >= 0 {
        wait(Duration.from_ms(begins))
        press(tab, middle, is_touch)
      }

      wait(Duration.from_ms(ends - max(begins, 0)))
      lift(tab, is_touch)
      expect tab.count(css(".declaration")) == 1
      expect tab.count(css("dialog")) == (if begins > 1000 { 1 } else { 0 })
    }

    tab.click(if tab.count(css(".returns")) == 1 { "Close" } else { "Keep the result" })
  }
}

fn press(tab: BrowserTab, at: Vector, is_touch: Bool) {
  if is_touch { return tab.finger_down(css("main"), at.x, at.y) }
  tab.point_at(css("main"), at.x, at.y)
  tab.pointer_down()
}

fn lift(tab: BrowserTab, is_touch: Bool) {
  if is_touch { tab.finger_up() } else { tab.pointer_up() }
}
