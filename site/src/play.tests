import test_tabs { css, wait }
import ./player { fling, open_game, pull_back, text_of }

with test_tabs

test "pulling back shows the aim, and letting go throws once" {
  tab = open_game()
  pull_back(tab, 40, 80)
  expect text_of(tab, ".aim") == "40° at 80%"
  tab.pointer_up()
  fling(tab, 40, 80)
  expect text_of(tab, ".aim") == "" and text_of(tab, ".throws") == "1 throw"
}

test "a click, a pull that's brought back and a pull that's escaped throw nothing" {
  tab = open_game()
  tab.click(css("canvas"))

  pull_back(tab, 40, 80)
  tab.point_at(css("canvas"), 398.0, 152.0)
  tab.pointer_up()

  pull_back(tab, 40, 80)
  tab.press("escape")
  tab.point_at(css("canvas"), 300.0, 250.0)
  tab.pointer_up()
  expect text_of(tab, ".throws") == "0 throws"
}

test "a second finger doesn't disturb a pull, and a canceled touch doesn't throw" {
  tab = open_game()
  tab.finger_down(css("canvas"), 400.0, 150.0)
  tab.finger_move(css("canvas"), 400.0, 225.0)
  tab.finger_down(css("canvas"), 700.0, 100.0, finger: 2)
  tab.finger_move(css("canvas"), 600.0, 120.0, finger: 2)
  tab.finger_up(finger: 2)
  expect text_of(tab, ".aim") == "90° at 50%"
  tab.cancel_touch()
  expect text_of(tab, ".aim") == "" and text_of(tab, ".throws") == "0 throws"
}

test "the keys aim and throw, starting from the last throw" {
  tab = open_game()
  fling(tab, 120, 40)
  wait(6s)
  for key in ["up", "up", "down", "right", "right", "left"] { tab.press(key) }
  expect text_of(tab, ".aim") == "121° at 42%"
  tab.press("space")
  expect text_of(tab, ".throws") == "2 throws"
}
