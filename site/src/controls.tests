import test_tabs { css, wait }
import ./helpers/player { fling, pull_back, text_of }
import ./helpers/saves { open_game }

with test_tabs

test "pulling back shows the aim, and letting go throws once" {
  set_time_limit(3m)
  tab = open_game()
  pull_back(tab, 40, 80)
  expect text_of(tab, ".aim") == "40° at 80%"
  tab.pointer_up()
  fling(tab, 40, 80)
  expect text_of(tab, ".aim") == "" and text_of(tab, ".throws") == "1 throw"
}

test "a click, a pull that's brought back and a pull that's escaped throw nothing" {
  set_time_limit(3m)
  tab = open_game()
  tab.click(css("canvas"))

  pull_back(tab, 40, 80)
  tab.point_at(css("canvas"), 398.0, 152.0)
  tab.pointer_up()

  pull_back(tab, 40, 80)
  tab.press("escape")
  tab.point_at(css("canvas"), 300.0, 250.0)
  tab.pointer_up()
  expect text_of(tab, ".throws") == "0 throws"
}

test "a second finger doesn't disturb a pull, and a canceled touch doesn't throw" {
  set_time_limit(3m)
  tab = open_game()
  tab.finger_down(css("canvas"), 400.0, 150.0)
  tab.finger_move(css("canvas"), 400.0, 225.0)
  tab.finger_down(css("canvas"), 700.0, 100.0, finger: 2)
  tab.finger_move(css("canvas"), 600.0, 120.0, finger: 2)
  tab.finger_up(finger: 2)
  expect text_of(tab, ".aim") == "90° at 50%"
  tab.cancel_touch()
  expect text_of(tab, ".aim") == "" and text_of(tab, ".throws") == "0 throws"
}

test "the keys aim and throw, starting from the last throw" {
  set_time_limit(3m)
  tab = open_game()
  fling(tab, 120, 40)
  wait(6s)
  for key in ["up", "up", "down", "right", "right", "left"] { tab.press(key) }
  expect text_of(tab, ".aim") == "121° at 42%"
  tab.press("space")
  expect text_of(tab, ".throws") == "2 throws"
}

test "the sound stays off, and the keys still throw after its button was clicked" {
  set_time_limit(3m)
  tab = open_game()
  tab.click("Sound on")
  tab.press("up")
  tab.press("space")
  tab.reload()
  expect tab.is_visible("Sound off") and text_of(tab, ".throws") == "1 throw"
}

test "leaving the tab in the middle of a pull puts the box back" {
  tab = open_game()
  pull_back(tab, 40, 80)
  tab.hide()
  tab.show()
  tab.pointer_up()
  expect text_of(tab, ".aim") == "" and text_of(tab, ".throws") == "0 throws"
}

test "a key that's pressed with Ctrl, Alt or Meta does nothing, and a held Space only aims" {
  set_time_limit(2m)
  tab = open_game()
  for key in ["ctrl+up", "alt+up", "meta+up"] {
    tab.press(key)
    expect text_of(tab, ".throws, .aim") == "0 throws"
  }

  tab.key_down("space")
  for _ in 0..3 { tab.key_repeat("space") }
  expect text_of(tab, ".throws, .aim") == "0 throws | 45° at 80%"
  tab.key_up("space")
  tab.press("space")
  expect text_of(tab, ".throws, .aim") == "1 throw"
}

test "the keys stop at the limits of an aim, and Escape forgets it" {
  set_time_limit(5m)
  tab = open_game()
  tab.set_frame_rate(1)
  for (key, presses, aim) in [
    ("down", 50, "0° at 80%"),
    ("left", 40, "0° at 20%"),
    ("up", 190, "180° at 20%"),
    ("right", 50, "180° at 100%"),
  ] {
    for _ in 0..presses { tab.press(key) }
    expect text_of(tab, ".aim") == aim
  }

  tab.press("escape")
  tab.press("up")
  expect text_of(tab, ".throws, .aim") == "0 throws | 46° at 80%"
}

test "a pull of the same length is stronger in a narrower window" {
  set_time_limit(2m)
  tab = open_game()
  for (width, height, aim) in [
    (320, 568, "90° at 75%"), (390, 800, "90° at 63%"), (1366, 768, "90° at 40%"),
  ] {
    tab.resize(width, height)
    tab.point_at(css("canvas"), 150.0, 100.0)
    tab.pointer_down()
    tab.point_at(css("canvas"), 150.0, 160.0)
    expect text_of(tab, ".aim") == aim
    tab.press("escape")
    tab.pointer_up()
  }
}
