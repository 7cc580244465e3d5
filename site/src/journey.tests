import test_tabs { TabStorageArea, becomes_true, css, open_blank_tab, wait }
import ./helpers/player { fling, pull_back, says, text_of }
import ./helpers/saves {
  crash_and_reopen, enter_elsewhere, open_game, open_save, reload_on, save_at,
}

with test_tabs

test "a reload in the middle of a poll loses no ballot, and the poll goes on" {
  set_time_limit(3m)
  tab = open_game(stage: :millstone)
  fling(tab, 66, 90)
  expect becomes_true(5s, () => tab.is_visible("5 of 49 ballots, sealed"))
  tab.reload()
  expect tab.is_visible("5 of 49 ballots, sealed") and text_of(tab, ".throws") == "1 throw"
  wait(4s)
  expect tab.stored(:unsent, "journal")
    == `{"progress":{"stage":"weavers_shelf","ballots":8},"throws":1}`
}

test "a browser that's killed loses no ballot" {
  set_time_limit(3m)
  tab = open_game()
  fling(tab, 40, 80)
  expect becomes_true(5s, () => tab.is_visible("3 of 49 ballots, sealed"))
  crash_and_reopen(tab)
  expect text_of(tab, ".contents h3") == "3 of 49 ballots, sealed"
}

test "a journey that an earlier version saved goes on, until it's called off" {
  set_time_limit(3m)
  tab = open_save(`{"progress":{"stage":"stair","ballots":29},"throws":9}`, area: :local)
  expect text_of(tab, ".throws, .contents h3") == "9 throws | 29 of 49 ballots, sealed"
  if each(false, true) {
    fling(tab, 62, 100)
    tab.reload()
    expect text_of(tab, ".throws, .contents h3") == "10 throws | 29 of 49 ballots, sealed"
    if each(false, true) { tab.store(:unsent, "journal", torn_save) }
  }

  tab.click("Start again")
  tab.click("Call a new election")
  tab.reload()
  expect text_of(tab, ".throws, .contents h3") == "0 throws | 0 of 49 ballots, sealed"
}

test "a tab catches up with another, and drops the pull that it was making" {
  tab = open_game()
  tab.press("up")
  save_at(tab, :stair)
  expect text_of(tab, "footer h3") == "The box swings the mule | 29 of 49 ballots, sealed"
  expect text_of(tab, ".aim") == ""
}

test "a tab that missed another's progress doesn't save over it" {
  set_time_limit(3m)
  tab = open_game()
  fling(tab, 40, 80)
  save_at(tab, :stair, is_heard: false)
  wait(5s)
  expect tab.stored(:unsent, "journal") == `{"progress":{"stage":"stair","ballots":29},"throws":0}`
  expect tab.is_visible("29 of 49 ballots, sealed")
}

test "a tab that still shows an old result can't wipe the next election" {
  set_time_limit(3m)
  tab = open_game(stage: :hall)
  save_at(tab, :stair, is_heard: false)
  tab.click("Hold another election")
  tab.click("Call a new election")
  expect tab.stored(:unsent, "journal") == `{"progress":{"stage":"stair","ballots":29},"throws":0}`
  expect tab.is_visible("29 of 49 ballots, sealed")
}

test "a last flight that was called off in another tab doesn't end the new election" {
  set_time_limit(2m)
  tab = open_game(stage: :descent)
  fling(tab, 28, 100)
  save_at(tab, :brook, is_heard: false)
  wait(10s)
  expect tab.stored(:unsent, "journal") == `{"progress":{"stage":"brook","ballots":14},"throws":0}`
  expect tab.is_visible("14 of 49 ballots, sealed")
}

// The next thing that a tab has to save.
type NextEntry = throw | ballot | crossing | leaving_village

test "nothing that's done in an election that's been called off counts in the next" {
  set_time_limit(3m)
  next = each(NextEntry.all)
  tab = open_game(stage: if next == :crossing { :brook } else { :house_beyond })
  if next == :crossing { pull_back(tab, 38, 92) } else { pull_back(tab, 26, 70) }
  if next != :throw { tab.pointer_up() }
  if next == :leaving_village {
    expect becomes_true(5s, () => says(tab, "Everyone here has voted"))
  }

  save_at(tab, :millstone, is_heard: false)
  if next == :throw { tab.pointer_up() }
  expect becomes_true(5s, () => says(tab, "The millers"))
  expect tab.stored(:unsent, "journal")
    == `{"progress":{"stage":"millstone","ballots":3},"throws":0}`
}

test "two tabs that play at once lose no ballot, and count none twice" {
  set_time_limit(3m)
  tabs = [open_game(), open_game()]
  for tab in tabs { fling(tab, 40, 80) }
  wait(12s)
  for tab in tabs { expect tab.is_visible("3 of 49 ballots, sealed") }
  expect tabs[0].stored(:unsent, "journal")
    == `{"progress":{"stage":"millstone","ballots":3},"throws":2}`
}

test "a throw in another tab doesn't snatch the box from a village that's about to vote" {
  set_time_limit(3m)
  (tab, other) = (open_game(), open_game())
  fling(tab, 40, 80)
  expect becomes_true(2s, () => says(tab, "The poll is open"))
  fling(other, 90, 30)
  wait(5s)
  expect text_of(tab, ".contents h3") == "3 of 49 ballots, sealed"
}

test "at no moment of play does another tab's throw change what's going on in this one" {
  set_time_limit(8m)
  tab = open_game(stage: :apricot_terrace)
  for (degrees, strength) in [(90, 30), (90, 30), (40, 80)] {
    pull_back(tab, degrees, strength)
    for frame in 0..40 {
      going_on = text_of(tab, ".aim, .directions")
      enter_elsewhere(tab, :throw)
      expect text_of(tab, ".aim, .directions") == going_on
      if frame == 0 { tab.pointer_up() }
      wait(250ms)
    }
  }

  expect says(tab, "The millers") and text_of(tab, ".throws") == "123 throws"
}

test "the game goes on when nothing can be saved" {
  set_time_limit(3m)
  tab = open_game()
  tab.set_storage_full(true)
  fling(tab, 40, 80)
  wait(10s)
  fling(tab, 66, 90)
  wait(6s)
  expect tab.is_visible("8 of 49 ballots, sealed") and text_of(tab, ".throws") == "2 throws"
}

test "a save with a damaged count of throws keeps its ballots" {
  set_time_limit(3m)
  tab = open_save(`{"progress":{"stage":"stair","ballots":29},"throws":-1}`)
  expect tab.is_visible("29 of 49 ballots, sealed") and tab.count(css(".unreadable")) == 0
  fling(tab, 62, 100)
  expect tab.stored(:unsent, "journal") == `{"progress":{"stage":"stair","ballots":29},"throws":1}`
}

const torn_save = `{"progress":{"stage":"stair","ballots":29},"thr`

test "a save that can't be read is reported, and only a yes writes over it" {
  set_time_limit(3m)
  tab = open_save(torn_save)
  expect tab.has_text(css(".unreadable"), "The saved journey can’t be read")

  fling(tab, 40, 80)
  wait(5s)
  tab.click("Start again")
  tab.click("Carry on")
  expect tab.is_visible("3 of 49 ballots, sealed") and text_of(tab, ".throws") == "1 throw"
  expect tab.stored(:unsent, "journal") == torn_save

  tab.click("Start again")
  tab.click("Call a new election")
  expect tab.is_visible("0 of 49 ballots, sealed") and tab.count(css(".unreadable")) == 0
  fling(tab, 40, 80)
  expect tab.stored(:unsent, "journal")
    == `{"progress":{"stage":"apricot_terrace","ballots":0},"throws":1}`
}

test "an earlier version's save that can't be read is reported" {
  set_time_limit(3m)
  tab = open_save(torn_save, area: :local)
  expect text_of(tab, ".unreadable").starts_with("The saved journey can’t be read")

  tab.click("Start again")
  tab.click("Call a new election")
  fling(tab, 90, 30)
  tab.reload()
  expect tab.count(css(".unreadable")) == 0 and text_of(tab, ".throws") == "1 throw"
}

// What the page shows after each step of a session that begins with just this save.
fn session_with(area: TabStorageArea, text: Str) -> List<Text> {
  figures = ".throws, .unreadable, .contents h3"
  tab = open_blank_tab(browser: area.name)
  tab.resize(400, 400)
  tab.set_frame_rate(1)
  tab.visit("/")
  reload_on(tab, text, area: area)
  var shown: List<Text> = [text_of(tab, figures)]

  tab.store(area, "journal", none)
  shown.push(text_of(tab, figures))
  reload_on(tab, text, area: area)

  for _ in 0..2 { tab.press("space") }
  shown.push(text_of(tab, figures))
  tab.reload()
  shown.push(text_of(tab, figures))
  if tab.count(css(".unreadable")) > 0 { expect tab.stored(area, "journal") == text }

  tab.click("Start again")
  tab.click("Call a new election")
  shown.push(text_of(tab, figures))
  tab.reload()
  shown.push(text_of(tab, figures))
  tab.close()
  shown
}

test "a save fares the same whichever version made it, be it sound, damaged or cleared away" {
  set_time_limit(5m)
  text = each(
    `{"progress":{"stage":"stair","ballots":29},"throws":9}`,
    `{"progress":{"stage":"stair","ballots":29},"throws":-1}`,
    `{"progress":{"stage":"stair","ballots":28}}`,
    torn_save,
    "",
  )
  expect session_with(:local, text) == session_with(:unsent, text)
}

test "a newer save is all that counts, whatever an earlier version left" {
  set_time_limit(3m)
  tab = open_save(torn_save, area: :local)
  is_heard = each(true, false)
  save_at(tab, :brook, is_heard: is_heard)
  if not is_heard { fling(tab, 90, 30) }
  for _ in 0..2 {
    expect text_of(tab, ".unreadable, .contents h3") == "14 of 49 ballots, sealed"
    tab.reload()
  }
}

test "a save that's torn during play is left alone, and the box still reaches the count" {
  set_time_limit(3m)
  tab = open_game(stage: :descent)
  tab.store(:unsent, "journal", torn_save, is_heard: each(true, false))
  fling(tab, 28, 100)
  expect becomes_true(15s, () => tab.is_visible("Carried by one vote"))
  wait(2s)
  tab.click("Hold another election")
  tab.click("Call a new election")
  expect tab.is_visible("0 of 49 ballots, sealed") and tab.stored(:unsent, "journal") == torn_save
}
