import test_tabs { BoundingBox, BrowserTab, css }
import ./camera { Camera }
import ./helpers/layout { canvas_size, is_within, window_of }
import ./helpers/saves { open_game }
import ./rules/game { Game }
import ./rules/progress { Progress }
import ./rules/vector { Vector }

with test_tabs

// Where the mule and its box are in the window, as they stand at the hall.
fn mule_in(tab: BrowserTab) -> BoundingBox {
  (game, screen) = (Game(Progress(:hall)), canvas_size(tab))
  (camera, canvas) = (Camera(game, screen), tab.bounding_box(css("canvas")))
  corner = camera.to_screen(game.pose().mule.position - Vector(68.0, 110.0), screen)
  extent = Vector(190.0, 170.0) * camera.scale(screen)
  BoundingBox { x: canvas.x + corner.x, y: canvas.y + corner.y, width: extent.x, height: extent.y }
}

fn expect_all_in_view(tab: BrowserTab, width: Int, height: Int) {
  tab.resize(width, height)
  window = window_of(width, height)
  (notice, mule) = (tab.bounding_box(css(".declaration")), mule_in(tab))
  expect is_within(notice, window) and is_within(mule, window)
  expect not notice.overlaps(mule)

  parts = tab.bounding_boxes(css(".declaration :is(h2, dt, dd, .score, .picked, button)"))
  expect parts.size == 9
  for part in parts { expect is_within(part, notice) }
}

test "the result's figures, its buttons and the mule all show on a phone that's on its side" {
  set_time_limit(3m)
  expect_all_in_view(open_game(stage: :hall), 800, 360)
}

test "the result and the mule show in a window of any common shape, with or without the keys' line" {
  set_time_limit(5m)
  tab = open_game(stage: :hall)
  if each(false, true) { tab.press("tab") }
  windows = [
    (1920, 1080), (1366, 768), (1280, 450), (1024, 768), (1000, 640), (900, 800), (844, 390),
    (800, 600), (768, 1024), (740, 360), (667, 375), (640, 480), (390, 800), (375, 553), (360, 640),
    (320, 568), (568, 320),
  ]
  for (width, height) in windows { expect_all_in_view(tab, width, height) }
}
