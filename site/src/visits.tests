import test_tabs { BrowserTab, becomes_true, css, wait }
import ./helpers/player { fling, in_album, open_stages, pull_back, says, text_of, verdict, visit }
import ./helpers/saves { open_game, open_save, save_at, stair_save }
import ./rules/route { Stage }

with test_tabs

fn figures(tab: BrowserTab) -> Text {
  text_of(tab, ".throws, .balance g:last-child, footer h2, .contents h3")
}

test "a stage can be visited once it's passed, and the album says why not while the pair move" {
  set_time_limit(2m)
  tab = open_game()
  expect open_stages(tab) == 0
  fling(tab, 40, 80)
  expect becomes_true(10s, () => says(tab, "The mule plods on"))
  tab.click("Album")
  expect tab.is_disabled("Visit Apricot Terrace")
  expect text_of(tab, ".visits") == "No visits until the pair are waiting on a ledge."
  expect becomes_true(10s, () => tab.is_enabled("Visit Apricot Terrace"))
  tab.press("escape")
  expect text_of(tab, "footer h2") == "Millstone" and open_stages(tab) == 1
}

test "a visit offers its flower's throw after four others, and leaves the election as it was" {
  set_time_limit(3m)
  tab = open_save(stair_save)
  expect in_album(tab, ".count") == "0 of 14 flowers" and open_stages(tab) == 7
  for _ in 0..2 {
    fling(tab, 10, 50)
    expect becomes_true(10s, () => says(tab, "The box now outweighs"))
  }

  visit(tab, :millstone)
  for _ in 0..4 {
    expect figures(tab) == "9 throws | Box 28 kg | Millstone"
    expect text_of(tab, ".directions p")
      == "Touch the Himalayan Balsam with box or mule, and catch the ring."
    fling(tab, 66, 90)
    expect verdict(tab) == "A good catch."
  }

  expect says(tab, "Follow the violet dots: 72° at 100%.")
  fling(tab, 72, 100)
  expect verdict(tab) == "The Himalayan Balsam is yours." and not says(tab, "dots")

  tab.click("Back to the election")
  expect figures(tab) == "9 throws | Box 184 kg | The Giant’s Stair | 29 of 49 ballots, sealed"
  expect says(tab, "Follow the gold dots: 62° at 100%.")
  expect in_album(tab, ".count") == "1 of 14 flowers"
  tab.press("up")
  expect text_of(tab, ".aim") == "11° at 50%"
}

test "the violet dots' directions leave the flower to the mule at Echo Gorge, but not at Millstone" {
  set_time_limit(3m)
  tab = open_save(stair_save)
  for (stage, advice, aim) in [
    (Stage.gorge, "The mule will pick the Cobra Lily on the way to the far ledge.", "19° at 100%"),
    (
      Stage.millstone,
      "Touch the Himalayan Balsam with box or mule, and catch the ring.",
      "72° at 100%",
    ),
  ] {
    visit(tab, stage)
    for _ in 0..4 {
      fling(tab, 80, 30)
      expect verdict(tab) == "A miss."
    }

    expect text_of(tab, ".directions p") == "{advice} Follow the violet dots: {aim}."
  }
}

test "a village over a gorge has no poll or swing on a visit, and isn't said to be waiting" {
  set_time_limit(2m)
  tab = open_save(stair_save)
  tab.click("Start again")
  tab.click("Call a new election")
  expect open_stages(tab) == 7
  visit(tab, :swallows_eave)
  for (degrees, strength, said) in [
    (33, 74, "A good catch."), (40, 100, "A miss."), (40, 100, "A miss."),
  ] {
    fling(tab, degrees, strength)
    expect verdict(tab) == said
    expect text_of(tab, ".directions p")
      == "Touch the Mountain Clematis with box or mule, and catch the ring."
    expect figures(tab) == "0 throws | Box 136 kg | Swallows’ Eave"
  }

  tab.reload()
  expect figures(tab) == "0 throws | Box 10 kg | Apricot Terrace | 0 of 49 ballots, sealed"
}

test "going back abandons a flight, and the flower that it has picked" {
  set_time_limit(2m)
  tab = open_save(stair_save)
  visit(tab, :brook)
  fling(tab, 58, 100)

  // The flower is picked within a third of a second.
  wait(750ms)
  expect says(tab, "Away it goes") and open_stages(tab) == 0
  tab.press_in("Back to the election", "space")
  wait(3s)
  expect in_album(tab, ".count") == "0 of 14 flowers" and says(tab, "The box now outweighs")
  tab.reload()
  expect in_album(tab, ".count") == "0 of 14 flowers"
    and tab.stored(:unsent, "journal") == stair_save
}

test "only a yes to starting again ends a visit" {
  set_time_limit(2m)
  tab = open_save(stair_save)
  visit(tab, :brook)
  tab.click("Start again")
  tab.click("Carry on")
  expect figures(tab) == "7 throws | Box 94 kg | The Dry Brook"
  tab.click("Start again")
  tab.click("Call a new election")
  expect figures(tab) == "0 throws | Box 10 kg | Apricot Terrace | 0 of 49 ballots, sealed"
}

test "a visit is begun and played by the keys alone, and can lead to another" {
  set_time_limit(2m)
  tab = open_save(stair_save)
  for stage in [Stage.brook, Stage.millstone] {
    tab.press_in("Album", "enter")
    tab.press_in("Visit {stage.title}", "space")
    expect text_of(tab, "footer h2") == stage.title and tab.is_focused(css("canvas"))
  }

  for _ in 0..2 { tab.press("space") }
  expect says(tab, "Away it goes") and tab.stored(:unsent, "journal") == stair_save
}

test "two tabs' flowers are put together, and a visit returns to the newer journey" {
  set_time_limit(3m)
  (first, second) = (open_save(stair_save), open_game())
  visit(first, :millstone)
  visit(second, :honey_cliff)
  fling(second, 69, 100)
  expect verdict(second) == "The Drumstick Primula is yours."
  second.click("Back to the election")
  fling(second, 62, 100)
  expect becomes_true(15s, () => says(second, "The salt traders"))

  fling(first, 72, 100)
  expect verdict(first) == "The Himalayan Balsam is yours."
  for tab in [first, second] { expect in_album(tab, ".count") == "2 of 14 flowers" }
  first.click("Back to the election")
  expect figures(first) == "8 throws | Box 184 kg | Saltgate | 29 of 49 ballots, sealed"
}

test "two tabs that throw for flowers at once both keep them" {
  set_time_limit(2m)
  tabs = [open_save(stair_save), open_game()]
  visit(tabs[0], :millstone)
  visit(tabs[1], :apricot_terrace)
  fling(tabs[0], 72, 100)
  fling(tabs[1], 40, 80)
  wait(2s)
  for tab in tabs {
    expect in_album(tab, ".name") == "Musk Rose | Himalayan Balsam"
  }
}

test "a poll or a swing that another tab has begun stands still, and doesn't disturb a visit" {
  set_time_limit(2m)
  tab = open_save(stair_save)
  visit(tab, :millstone)
  pull_back(tab, 66, 90)
  ballots = each(40, 48)
  newer = `{"progress":{"stage":"last_barley","ballots":` + "{ballots}" + `},"throws":12}`
  tab.store(:unsent, "journal", newer)
  tab.pointer_up()
  tab.press("space")
  expect verdict(tab) == "A good catch." and tab.stored(:unsent, "journal") == newer
  tab.click("Back to the election")
  expect says(tab, if ballots == 40 { "The poll is open" } else { "Press to let go" })
}

test "a visit returns to a newer journey that it never heard of" {
  set_time_limit(2m)
  tab = open_save(stair_save)
  visit(tab, :millstone)
  save_at(tab, :needle, is_heard: false)
  tab.click("Back to the election")
  expect text_of(tab, "footer h2") == "Needle Pass"
}
