import test_tabs { BoundingBox, BrowserTab, becomes_true, css, open_blank_tab, wait }
import ./camera { Camera }
import ./helpers/layout { canvas_size, is_within, window_of }
import ./helpers/player { fling, open_stages, says, standing, text_of }
import ./helpers/saves { descent_save, hall_save, open_game, open_save, reload_on, save_at }
import ./rules/game { Game }
import ./rules/progress { Progress }
import ./rules/vector { Vector }

with test_tabs

// Where the mule and its box are in the window, as they stand at the hall.
fn mule_in(tab: BrowserTab) -> BoundingBox {
  (game, screen) = (Game(Progress(:hall)), canvas_size(tab))
  (camera, canvas) = (Camera(game, screen), tab.bounding_box(css("canvas")))
  corner = camera.to_screen(game.pose().mule.position - Vector(68.0, 110.0), screen)
  extent = Vector(190.0, 170.0) * camera.scale(screen)
  BoundingBox { x: canvas.x + corner.x, y: canvas.y + corner.y, width: extent.x, height: extent.y }
}

fn expect_all_in_view(tab: BrowserTab, width: Int, height: Int) {
  tab.resize(width, height)
  window = window_of(width, height)
  (notice, mule) = (tab.bounding_box(css(".declaration")), mule_in(tab))
  expect is_within(notice, window) and is_within(mule, window)
  expect not notice.overlaps(mule)

  parts = tab.bounding_boxes(css(".declaration :is(h2, dt, dd, .score, .picked, button)"))
  expect parts.size == 9
  for part in parts { expect is_within(part, notice) }
}

test "the totals, the throws, the flowers, the buttons and the mule all show on a phone that's on its side" {
  set_time_limit(3m)
  expect_all_in_view(open_game(stage: :hall), 800, 360)
}

test "they all show in a window of any common shape, with or without the line about the keys" {
  set_time_limit(5m)
  tab = open_game(stage: :hall)
  if each(false, true) { tab.press("tab") }
  windows = [
    (1920, 1080), (1366, 768), (1280, 450), (1024, 768), (1000, 640), (900, 800), (844, 390),
    (800, 600), (768, 1024), (740, 360), (667, 375), (640, 480), (390, 800), (375, 553), (360, 640),
    (320, 568), (568, 320),
  ]
  for (width, height) in windows { expect_all_in_view(tab, width, height) }
}

// Makes the last throw, and waits until the mule is on its way to the hall.
fn near_the_hall(width: Int, height: Int, has_touch_screen: Bool = true) -> BrowserTab {
  tab = open_blank_tab()
  if has_touch_screen { tab.add_touch_screen() }
  tab.resize(width, height)
  tab.set_frame_rate(4)
  tab.visit("/")
  reload_on(tab, descent_save)
  press(tab, Vector(250.0, 100.0), false)
  angle = (28.0).to_radians()
  tab.point_at(css("main"), 250.0 - 200.0 * angle.cos(), 100.0 + 200.0 * angle.sin())
  expect text_of(tab, ".aim") == "28° at 100%"
  tab.pointer_up()
  expect becomes_true(20s, () => says(tab, "Press and hold to hurry it"))
  tab
}

fn wait_for_result(tab: BrowserTab) {
  expect becomes_true(10s, () => tab.count(css(".declaration")) == 1)
}

fn expect_result_alone(tab: BrowserTab) {
  expect text_of(tab, ".score") == "Delivered in 15 throws. It can be done in 15."
  expect tab.count(css("dialog")) == 0
}

test "a finger that hurries the mule, and lifts as the result appears, leaves the result alone" {
  set_time_limit(3m)
  (width, height, x, y) = each((390, 800, 195.0, 400.0), (800, 360, 220.0, 225.0))
  tab = near_the_hall(width, height)
  tab.finger_down(css("main"), x, y)
  wait_for_result(tab)
  winner = text_of(tab, ".winner")
  tab.finger_up()
  expect_result_alone(tab)
  tab.reload()
  expect text_of(tab, ".winner") == winner
}

test "so do quick taps or clicks, and after two seconds one press opens the returns" {
  set_time_limit(3m)
  (width, height, x, y, is_touch) =
    each((390, 800, 195.0, 400.0, true), (1366, 768, 340.0, 372.0, false))
  tab = near_the_hall(width, height, has_touch_screen: is_touch)
  var presses_on_result = 0
  while presses_on_result < 3 {
    presses_on_result += tab.count(css(".declaration"))
    press(tab, Vector(x, y), is_touch)
    lift(tab, is_touch)
    wait(200ms)
    expect says(tab, "Press and hold") or tab.count(css(".declaration")) == 1
  }

  expect_result_alone(tab)
  wait(1200ms)
  if is_touch { tab.tap("Returns") } else { tab.click("Returns") }
  expect tab.count(css(".returns")) == 1
}

test "only a press that begins after the result's first second counts, however long it's held" {
  set_time_limit(5m)
  is_touch = each(true, false)
  tab = open_game(stage: :hall)
  tab.resize(390, 800)
  for button in tab.bounding_boxes(css(".declaration button")) {
    middle = Vector(button.x + button.width / 2.0, button.y + button.height / 2.0)
    for (begins, ends) in [(-1, 0), (-1, 1500), (0, 0), (900, 950), (900, 1500), (1300, 1400)] {
      save_at(tab, :descent)
      wait(600ms)
      if begins < 0 { press(tab, middle, is_touch) }
      save_at(tab, :hall)
      if begins >= 0 {
        wait(Duration.from_ms(begins))
        press(tab, middle, is_touch)
      }

      wait(Duration.from_ms(ends - max(begins, 0)))
      lift(tab, is_touch)
      expect tab.count(css(".declaration")) == 1
      expect tab.count(css("dialog")) == (if begins > 1000 { 1 } else { 0 })
    }

    tab.click(if tab.count(css(".returns")) == 1 { "Close" } else { "Keep the result" })
  }
}

fn press(tab: BrowserTab, at: Vector, is_touch: Bool) {
  if is_touch { return tab.finger_down(css("main"), at.x, at.y) }
  tab.point_at(css("main"), at.x, at.y)
  tab.pointer_down()
}

fn lift(tab: BrowserTab, is_touch: Bool) {
  if is_touch { tab.finger_up() } else { tab.pointer_up() }
}

test "holding another election asks first, and only a yes goes ahead" {
  set_time_limit(2m)
  tab = open_save(hall_save)
  tab.click("Hold another election")
  expect text_of(tab, "dialog h2, dialog p")
    == "Hold another election? | This result will be gone, and the mule will set out with an empty box. The album is kept."
  tab.click("Keep the result")
  tab.click("Hold another election")
  tab.press("escape")
  expect_result_alone(tab)
  expect text_of(tab, ".winner") == "Blue Poppy 25"
  expect tab.stored(:unsent, "journal") == hall_save

  tab.click("Hold another election")
  tab.click("Call a new election")
  expect standing(tab) == "0 throws | Apricot Terrace | 0 of 49 ballots, sealed"
  expect open_stages(tab) == 15
}

test "no answer touches an election that another tab has begun meanwhile, and no key plays it" {
  set_time_limit(3m)
  (first, second) = (open_save(hall_save), open_game())
  first.click("Hold another election")
  second.click("Hold another election")
  second.click("Call a new election")
  fling(second, 40, 80)
  expect becomes_true(15s, () => says(second, "The millers"))

  first.click(css("dialog p"))
  for _ in 0..2 { first.press("space") }
  first.click(each("Call a new election", "Keep the result"))
  for tab in [first, second] {
    expect standing(tab) == "1 throw | Millstone | 3 of 49 ballots, sealed"
  }
}

test "nor does a yes wipe that election's result, even one that's unheard or just like the last" {
  set_time_limit(2m)
  (is_heard, next_result) =
    each((true, hall_save), (false, hall_save.replace("blue_poppy", "rhododendron")))
  tab = open_save(hall_save)
  tab.click("Hold another election")
  save_at(tab, :brook, is_heard: is_heard)
  tab.store(:unsent, "journal", next_result, is_heard: is_heard)
  tab.click("Call a new election")
  expect_result_alone(tab)
  expect tab.stored(:unsent, "journal") == next_result
}
