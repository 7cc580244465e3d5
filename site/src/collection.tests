import test_tabs { BrowserTab, becomes_true, css, wait }
import ./helpers/player { fling, in_album, open_stages, says, text_of }
import ./helpers/saves { crash_and_reopen, open_game, open_save, reload_on, stair_save }

with test_tabs

const two_flowers = `{"flowers":["musk_rose","primula"],"reached":"peak"}`

fn stored_album(tab: BrowserTab) -> Text? { tab.stored(:unsent, "album") }

test "a flower is saved as the box catches the ring, and a stage as it's passed" {
  set_time_limit(2m)
  tab = open_game()
  expect in_album(tab, ".count") == "0 of 14 flowers"
  fling(tab, 40, 80)
  expect stored_album(tab) is none
  expect becomes_true(2s, () => says(tab, "The poll is open"))
  expect stored_album(tab) == `{"flowers":["musk_rose"],"reached":"apricot_terrace"}`

  tab.reload()
  expect tab.is_visible("0 of 49 ballots, sealed")
  expect in_album(tab, ".count, .name") == "1 of 14 flowers | Musk Rose"

  fling(tab, 40, 80)
  expect becomes_true(10s, () => says(tab, "The mule plods on"))
  expect stored_album(tab) == `{"flowers":["musk_rose"],"reached":"millstone"}`
}

test "a flower that's won on landing outlasts a crash" {
  set_time_limit(2m)
  tab = open_game(stage: :brook)
  fling(tab, 58, 100)
  expect becomes_true(10s, () => says(tab, "The mule plods on"))
  crash_and_reopen(tab)
  expect stored_album(tab) == `{"flowers":["marigold"],"reached":"honey_cliff"}`
  expect in_album(tab, ".name") == "Marsh Marigold"
}

test "a flower that's picked on the way to a miss isn't counted, even after a reload" {
  set_time_limit(2m)
  tab = open_game(stage: :millstone)
  fling(tab, 82, 100)
  expect becomes_true(10s, () => says(tab, "A miss"))
  expect in_album(tab, ".count") == "0 of 14 flowers"
  tab.reload()
  expect in_album(tab, ".count") == "0 of 14 flowers"
}

test "the stages behind an older journey are saved soon, and before it's wiped" {
  set_time_limit(2m)
  tab = open_game(stage: :hall)
  expect stored_album(tab) is none
  match each("wait", "Hold another election", "Start again") {
    "wait" => wait(3s)
    button => {
      tab.click(button)
      tab.click("Call a new election")
    }
  }

  expect stored_album(tab) == `{"flowers":[],"reached":"hall"}`
}

test "a flower is added to those of another tab, even one that wasn't heard" {
  set_time_limit(2m)
  tab = open_game()
  fling(tab, 40, 80)
  tab.store(:unsent, "album", `{"flowers":["aster"],"reached":"peak"}`, is_heard: each(true, false))
  wait(2s)
  expect stored_album(tab) == `{"flowers":["aster","musk_rose"],"reached":"peak"}`
}

test "a flower that's won while storage is full is shown, and saved once there's room" {
  set_time_limit(2m)
  tab = open_game()
  tab.set_storage_full(true)
  fling(tab, 40, 80)
  wait(2s)
  expect in_album(tab, ".count") == "1 of 14 flowers" and stored_album(tab) is none
  tab.set_storage_full(false)
  wait(6s)
  expect stored_album(tab) == `{"flowers":["musk_rose"],"reached":"millstone"}`
}

test "an album that's cut short is reported and begun afresh, and costs no ballot" {
  set_time_limit(2m)
  (is_heard, is_reloaded) = each((true, false), (false, true))
  tab = open_save(stair_save, album: two_flowers)
  expect in_album(tab, ".count") == "2 of 14 flowers" and tab.count(css(".unreadable")) == 0
  tab.store(:unsent, "album", two_flowers[..30], is_heard: is_heard)
  if is_reloaded { tab.reload() }
  expect text_of(tab, ".unreadable") == "The saved album can’t be read, and has been begun afresh."
  expect tab.is_visible("29 of 49 ballots, sealed") and tab.stored(:unsent, "journal") == stair_save

  // The report stays until the player has seen it in the album.
  expect in_album(tab, ".count, .damage").starts_with("0 of 14 flowers | The saved album can’t")
  expect tab.count(css(".unreadable")) == 0 and open_stages(tab) == 7
  expect stored_album(tab) == `{"flowers":[],"reached":"stair"}`
  expect tab.stored(:unsent, "journal") == stair_save
}

test "the journey is still saved once a damaged album has been begun afresh, opened or not" {
  set_time_limit(2m)
  tab = open_save(stair_save, album: two_flowers[..30])
  if each(true, false) { expect in_album(tab, ".count") == "0 of 14 flowers" }
  wait(5s)
  expect stored_album(tab) == `{"flowers":[],"reached":"stair"}`
  tab.reload()
  expect text_of(tab, ".throws, .contents h3") == "7 throws | 29 of 49 ballots, sealed"
  expect tab.stored(:unsent, "journal") == stair_save
}

test "damage that's only found as a flower is saved is reported, and spares that flower" {
  set_time_limit(2m)
  tab = open_save(stair_save, album: two_flowers)
  tab.click("Start again")
  tab.click("Call a new election")
  wait(4s)
  tab.store(:unsent, "album", two_flowers[..30], is_heard: false)
  fling(tab, 40, 80)
  wait(2s)
  expect text_of(tab, ".unreadable").starts_with("The saved album can’t be read")
  expect stored_album(tab) == `{"flowers":["musk_rose"],"reached":"apricot_terrace"}`
  tab.reload()
  expect text_of(tab, ".throws") == "1 throw"
}

test "an unreadable album is reported just once, even with nothing to put in its place" {
  set_time_limit(2m)
  tab = open_save(none, album: two_flowers[..30])
  wait(4s)
  expect tab.count(css(".unreadable")) == 1
  tab.reload()
  expect tab.count(css(".unreadable")) == 0
}

test "a journey that's cut short is left alone, and costs no flower" {
  set_time_limit(2m)
  tab = open_save(stair_save, album: two_flowers)
  reload_on(tab, stair_save[..30])
  wait(4s)
  expect text_of(tab, ".unreadable").starts_with("The saved journey can’t be read")
  expect tab.stored(:unsent, "journal") == stair_save[..30]
  expect in_album(tab, ".count, .name") == "2 of 14 flowers | Musk Rose | Drumstick Primula"

  tab.click("Start again")
  tab.click("Call a new election")
  expect stored_album(tab) == two_flowers
}
