import test_tabs { becomes_true, css, wait }
import ./helpers/player {
  expect_result_alone, fling, open_stages, pull_back, says, standing, text_of,
}
import ./helpers/saves { hall_save, open_game, open_save, save_at }

with test_tabs

test "starting again asks first" {
  tab = open_game(stage: :brook)
  tab.click("Start again")
  tab.click("Carry on")
  expect tab.is_visible("14 of 49 ballots, sealed")
  tab.press_in("Start again", "space")
  tab.click("Call a new election")
  tab.reload()
  expect tab.is_visible("0 of 49 ballots, sealed")
}

test "no key aims or throws behind the question of starting again, wherever the focus is" {
  set_time_limit(3m)
  tab = open_game(stage: :brook)
  tab.press("up")
  tab.click("Start again")
  for _ in 0..3 {
    for key in ["up", "right", "down", "left"] {
      tab.press(key)
      expect tab.count(css(".aim")) == 0
    }

    tab.press("tab")
  }

  tab.click(css("dialog p"))
  for _ in 0..2 { tab.press("space") }
  expect tab.count(css(".aim")) == 0 and text_of(tab, ".throws") == "0 throws"

  tab.press("escape")
  tab.press("up")
  expect text_of(tab, ".aim") == "46° at 80%" and tab.is_visible("14 of 49 ballots, sealed")
}

test "a pull that the question of starting again interrupts throws nothing" {
  tab = open_game()
  pull_back(tab, 40, 80)
  tab.press_in("Start again", "enter")
  tab.pointer_up()
  expect tab.count(css(".aim")) == 0 and text_of(tab, ".throws") == "0 throws"
}

test "a poll goes on behind the question of starting again, and only a yes calls it off" {
  set_time_limit(3m)
  tab = open_game(stage: :millstone)
  fling(tab, 66, 90)
  tab.click("Start again")
  expect becomes_true(5s, () => tab.is_visible("4 of 49 ballots, sealed"))
  tab.click("Carry on")
  expect tab.stored(:unsent, "journal")
    == `{"progress":{"stage":"millstone","ballots":4},"throws":1}`

  tab.click("Start again")
  tab.click("Call a new election")
  wait(3s)
  expect tab.is_visible("0 of 49 ballots, sealed")
  expect tab.stored(:unsent, "journal")
    == `{"progress":{"stage":"apricot_terrace","ballots":0},"throws":0}`
}

test "holding another election asks first, and only a yes goes ahead" {
  set_time_limit(2m)
  tab = open_save(hall_save)
  tab.click("Hold another election")
  expect text_of(tab, "dialog h2, dialog p")
    == "Hold another election? | This result will be gone, and the mule will set out with an empty box. The album is kept."
  tab.click("Keep the result")
  tab.click("Hold another election")
  tab.press("escape")
  expect_result_alone(tab)
  expect text_of(tab, ".winner") == "Blue Poppy 25"
  expect tab.stored(:unsent, "journal") == hall_save

  tab.click("Hold another election")
  tab.click("Call a new election")
  expect standing(tab) == "0 throws | Apricot Terrace | 0 of 49 ballots, sealed"
  expect open_stages(tab) == 15
}

test "no key or answer at the result's question touches an election that another tab has begun" {
  set_time_limit(3m)
  (first, second) = (open_save(hall_save), open_game())
  first.click("Hold another election")
  second.click("Hold another election")
  second.click("Call a new election")
  fling(second, 40, 80)
  expect becomes_true(15s, () => says(second, "The millers"))

  first.click(css("dialog p"))
  for _ in 0..2 { first.press("space") }
  first.click(each("Call a new election", "Keep the result"))
  for tab in [first, second] {
    expect standing(tab) == "1 throw | Millstone | 3 of 49 ballots, sealed"
  }
}

test "a yes to another election spares a later result, even one that's unheard or just like the last" {
  set_time_limit(2m)
  (is_heard, next_result) =
    each((true, hall_save), (false, hall_save.replace("blue_poppy", "rhododendron")))
  tab = open_save(hall_save)
  tab.click("Hold another election")
  is_hidden = each(false, true)
  if is_hidden { tab.hide() }
  save_at(tab, :brook, is_heard: is_heard)
  tab.store(:unsent, "journal", next_result, is_heard: is_heard)
  if is_hidden { tab.show() }
  tab.click("Call a new election")
  expect_result_alone(tab)
  expect tab.stored(:unsent, "journal") == next_result
}
