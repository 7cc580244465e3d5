import test_tabs { css, wait }
import ./helpers/player { Silence, fling, says, text_of }
import ./helpers/saves { open_game, open_save, reload_on, stair_save }

test "a miss twangs and bounces, unless the sound is off" with test_tabs, Speaker = Silence {} {
  set_time_limit(3m)
  tab = open_game()
  fling(tab, 90, 30)
  wait(6s)
  expect Speaker.play.calls.map(call => call.args.tone.from_pitch) == [110.0, 80.0]

  tab.click("Sound on")
  fling(tab, 90, 30)
  wait(6s)
  expect Speaker.play.calls.size == 2 and tab.is_visible("2 throws")
}

test "a journey that's taken up on a swing is heard before the next throw"
    with test_tabs, Speaker = Silence {} {
  set_time_limit(3m)
  tab = open_save(`{"progress":{"stage":"swallows_eave","ballots":29}}`)
  tab.press("space")
  expect says(tab, "Away it goes") and Speaker.wake.calls.size > 0
}

test "each control wakes the speaker, wherever a journey is taken up"
    with test_tabs, Speaker = Silence {} {
  set_time_limit(2m)
  tab = open_game()

  // These are before the throw, during the poll, and on the swing.
  for ballots in [21, 24, 29] {
    for is_keyboard in [false, true] {
      reload_on(tab, `{"progress":{"stage":"swallows_eave","ballots":` + "{ballots}}}")
      earlier_wakes = Speaker.wake.calls.size
      if is_keyboard { tab.press("space") } else { tab.tap(css("canvas")) }
      expect Speaker.wake.calls.size > earlier_wakes
    }
  }
}

test "the sound's switch leaves the saved journey alone" with test_tabs {
  tab = open_game(stage: :stair)
  tab.click("Sound on")
  tab.click("Sound off")
  expect tab.stored(:unsent, "journal") == `{"progress":{"stage":"stair","ballots":29},"throws":0}`
}

test "a flower chimes as it's won" with test_tabs, Speaker = Silence {} {
  tab = open_game()
  fling(tab, 40, 80)
  wait(1s)
  expect Speaker.play.calls.map(call => call.args.tone.from_pitch)
    == [110.0, 1046.5, 1318.5, 1568.0, 784.0, 1180.0]
}

test "the sound's switch is shared between tabs, and outlasts starting again" with test_tabs {
  set_time_limit(2m)
  (first, second) = (open_save(stair_save), open_game())
  second.click("Sound on")
  expect first.is_visible("Sound off")
  first.click("Start again")
  first.click("Call a new election")
  first.reload()
  expect text_of(first, ".throws, footer h2") == "0 throws | Apricot Terrace"
  expect first.is_visible("Sound off")
}
