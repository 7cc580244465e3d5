// The scripts in test/ and slow/ have the real crashes.
import test_tabs
import ./helpers/player { in_album, text_of }
import ./helpers/saves { open_save, stair_save }

with test_tabs

test "a spare counts only while storage is full, and then lowers neither the ballots nor the album" {
  set_time_limit(3m)
  (is_full, spare, outcome) = each(
    (true, `{"stage":"saltgate","ballots":29}`, "9 throws | Saltgate | 2 of 14 flowers"),
    (true, `{"stage":"brook","ballots":14}`, "7 throws | The Giant’s Stair | 2 of 14 flowers"),
    (false, `{"stage":"saltgate","ballots":29}`, "7 throws | The Giant’s Stair | 1 of 14 flowers"),
  )
  tab = open_save(stair_save, album: `{"flowers":["musk_rose"],"reached":"stair"}`)
  test_tabs.wait(1s)
  expect tab.stored_file("spare/journal")?.text() == stair_save
  tab.store_file("spare/journal", `{"throws":9,"progress":` + spare + "}")
  tab.store_file("spare/album", `{"flowers":["balsam"],"reached":"brook"}`)
  tab.set_storage_full(is_full)
  tab.reload()
  expect text_of(tab, ".throws, footer h2") + " | " + in_album(tab, ".count") == outcome
  expect tab.stored_keys(:local).is_empty()
}
