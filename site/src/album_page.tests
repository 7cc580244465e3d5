import test_tabs { becomes_true, css }
import ./helpers/player { fling, pull_back, text_of }
import ./helpers/saves { open_game, open_save, stair_save }

with test_tabs

test "the album has the fifteen stages in order, and names just the flowers that were won" {
  set_time_limit(2m)
  tab = open_save(stair_save, album: `{"flowers":["indigo","musk_rose"],"reached":"stair"}`)
  tab.tap("Album")
  expect tab.texts(css(".album li h3")) == Stage.all[..15].map(stage => "{stage.title}")
  mounts = tab.texts(css(".album li p"))
  expect mounts[..4] == ["Musk Rose", "Not yet picked", "Himalayan Indigo", "Not yet picked"]
  expect mounts[14] == "No flower grows here" and text_of(tab, ".count") == "2 of 14 flowers"
  expect tab.count(css("canvas.mount")) == 2 and tab.count(css("div.mount")) == 12
  expect tab.color_at(css("li:first-child canvas"), 36.0, 29.0).r > 200
  expect tab.count(css(".flourish")) == 0
  tab.tap("Close")
  expect tab.count(css(".album")) == 0
}

test "the album puts the box back, no key aims or throws behind it, and Escape closes it" {
  set_time_limit(2m)
  tab = open_game()
  pull_back(tab, 40, 80)
  tab.press_in("Album", each("enter", "space"))
  tab.pointer_up()
  for _ in 0..3 {
    for key in ["up", "right", "down", "left"] {
      tab.press(key)
      expect tab.count(css(".aim")) == 0
    }

    tab.press("tab")
  }

  tab.click(css(".album h2"))
  for _ in 0..2 { tab.press("space") }
  expect tab.count(css(".album")) == 1 and tab.count(css(".aim")) == 0

  tab.press("escape")
  tab.press("up")
  expect tab.count(css(".album")) == 0 and text_of(tab, ".throws, .aim") == "0 throws | 46° at 80%"
}

test "a flight and a poll go on behind the album" {
  set_time_limit(2m)
  tab = open_game()
  fling(tab, 40, 80)
  tab.click("Album")
  expect text_of(tab, ".count") == "0 of 14 flowers"
  expect becomes_true(1s, () => text_of(tab, ".count") == "1 of 14 flowers")
  expect becomes_true(5s, () => tab.stored(:unsent, "journal")?.contains(`"ballots":3`) == true)
}
