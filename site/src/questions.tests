import test_tabs { becomes_true, css, wait }
import ./helpers/player { fling, pull_back, text_of }
import ./helpers/saves { open_game }

with test_tabs

test "starting again asks first" {
  tab = open_game(stage: :brook)
  tab.click("Start again")
  tab.click("Carry on")
  expect tab.is_visible("14 of 49 ballots, sealed")
  tab.press_in("Start again", "space")
  tab.click("Call a new election")
  tab.reload()
  expect tab.is_visible("0 of 49 ballots, sealed")
}

test "no key aims or throws behind the question, wherever the focus is" {
  set_time_limit(3m)
  tab = open_game(stage: :brook)
  tab.press("up")
  tab.click("Start again")
  for _ in 0..3 {
    for key in ["up", "right", "down", "left"] {
      tab.press(key)
      expect tab.count(css(".aim")) == 0
    }

    tab.press("tab")
  }

  tab.click(css("dialog p"))
  for _ in 0..2 { tab.press("space") }
  expect tab.count(css(".aim")) == 0 and text_of(tab, ".throws") == "0 throws"

  tab.press("escape")
  tab.press("up")
  expect text_of(tab, ".aim") == "46° at 80%" and tab.is_visible("14 of 49 ballots, sealed")
}

test "a pull that the question interrupts throws nothing" {
  tab = open_game()
  pull_back(tab, 40, 80)
  tab.press_in("Start again", "enter")
  tab.pointer_up()
  expect tab.count(css(".aim")) == 0 and text_of(tab, ".throws") == "0 throws"
}

test "a poll goes on behind the question, and only a yes calls it off" {
  set_time_limit(3m)
  tab = open_game(stage: :millstone)
  fling(tab, 66, 90)
  tab.click("Start again")
  expect becomes_true(5s, () => tab.is_visible("4 of 49 ballots, sealed"))
  tab.click("Carry on")
  expect tab.stored(:unsent, "journal")
    == `{"progress":{"stage":"millstone","ballots":4},"throws":1}`

  tab.click("Start again")
  tab.click("Call a new election")
  wait(3s)
  expect tab.is_visible("0 of 49 ballots, sealed")
  expect tab.stored(:unsent, "journal")
    == `{"progress":{"stage":"apricot_terrace","ballots":0},"throws":0}`
}
