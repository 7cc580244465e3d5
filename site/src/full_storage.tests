// What's won while storage is full is saved once there's room.
import test_tabs { BrowserTab, becomes_true, role, wait }
import ./helpers/player { fling, in_album, says, standing, text_of, verdict, visit }
import ./helpers/saves { open_game, open_save, stair_save }

with test_tabs

fn is_warning(tab: BrowserTab) -> Bool {
  tab.texts(role(:alert)).any(words => words.contains("couldn't be saved"))
}

// The spell is long enough that no save which was put off can end it by chance.
fn make_room(tab: BrowserTab) {
  wait(4s)
  tab.set_storage_full(false)
  wait(5s)
}

fn standing_and_flowers(tab: BrowserTab) -> Text { standing(tab) + " | " + in_album(tab, ".count") }

const one_flower = `{"flowers":["musk_rose"],"reached":"stair"}`

test "a flower that's won on a visit is saved without leaving it, and the warning goes" {
  set_time_limit(2m)
  tab = open_save(stair_save, album: one_flower)
  tab.set_storage_full(true)
  visit(tab, :millstone)
  fling(tab, 72, 100)
  expect verdict(tab) == "The Himalayan Balsam is yours." and is_warning(tab)
  make_room(tab)
  expect not is_warning(tab)
  tab.reload()
  expect standing_and_flowers(tab)
    == "7 throws | The Giant’s Stair | 29 of 49 ballots, sealed | 2 of 14 flowers"
}

fn reach_millstone_unsaved() -> BrowserTab {
  tab = open_game()
  tab.set_storage_full(true)
  fling(tab, 40, 80)
  expect becomes_true(15s, () => says(tab, "The millers")) and is_warning(tab)
  tab
}

test "ballots are saved with no further play" {
  set_time_limit(2m)
  tab = reach_millstone_unsaved()
  make_room(tab)
  tab.reload()
  expect standing_and_flowers(tab)
    == "1 throw | Millstone | 3 of 49 ballots, sealed | 1 of 14 flowers"
  expect in_album(tab, ".name") == "Musk Rose"
}

test "a tab that couldn't save gives way to one that saved first, and goes on warning" {
  set_time_limit(2m)
  tab = reach_millstone_unsaved()
  tab.set_storage_full(false)
  one_miss = `{"progress":{"stage":"apricot_terrace","ballots":0},"throws":1}`
  tab.store(:unsent, "journal", one_miss, is_heard: each(true, false))
  wait(5s)
  expect is_warning(tab)
  tab.reload()
  expect standing_and_flowers(tab)
    .starts_with("1 throw | Apricot Terrace | 0 of 49 ballots, sealed")
}

// These are all the things that a player does which are saved.
type Deed = miss | poll | crossing | last_flight | start_again | another_election | sound

fn carry_out(tab: BrowserTab, deed: Deed) {
  (degrees, strength, ending) = match deed {
    :miss => (90, 30, "Drag back")
    :poll => (40, 80, "The millers")
    :crossing => (58, 100, "Honey Cliff")
    :last_flight => (28, 100, "Carried by one vote")
    :sound => return tab.click("Sound on")
    :start_again | :another_election => {
      tab.click(if deed == :start_again { "Start again" } else { "Hold another election" })
      return tab.click("Call a new election")
    }
  }

  fling(tab, degrees, strength)
  wait(1s)
  expect becomes_true(20s, () => tab.screen().contains(ending))
  expect becomes_true(10s, () => not says(tab, "The mule plods on"))
}

// All that the page and its album say.
fn all_shown(tab: BrowserTab) -> Text {
  text_of(tab, ".packet > header, .declaration, footer h2, .contents") + in_album(tab, "header, li")
}

test "whatever is done while storage is full, a reload shows the same once there's been room" {
  set_time_limit(10m)
  deed = each(Deed.all)
  tab = open_game(stage: match deed {
    :miss | :poll | :sound => none
    :crossing | :start_again => :brook
    :last_flight => :descent
    :another_election => :hall
  })

  tab.set_storage_full(true)
  carry_out(tab, deed)
  expect is_warning(tab)
  shown = all_shown(tab)

  // Nothing is entered during a visit, which mustn't hold up what's waiting to be saved.
  if deed is not :miss | :sound { visit(tab, :apricot_terrace) }
  make_room(tab)
  expect not is_warning(tab)
  tab.reload()
  expect all_shown(tab) == shown
}

test "an unsaved flower is put together with an album that another tab saved first" {
  set_time_limit(2m)
  tab = reach_millstone_unsaved()
  tab.set_storage_full(false)
  tab.store(:unsent, "album", `{"flowers":["aster"],"reached":"peak"}`, is_heard: each(true, false))
  wait(5s)
  expect tab.stored(:unsent, "album") == `{"flowers":["aster","musk_rose"],"reached":"peak"}`
  expect not is_warning(tab)
}

test "a warning that's dismissed stays away while storage is still full" {
  set_time_limit(2m)
  tab = reach_millstone_unsaved()
  tab.click("Dismiss")
  wait(5s)
  expect not is_warning(tab)
}

test "trying a failed save again leaves alone a save that has been torn meanwhile" {
  set_time_limit(2m)
  tab = reach_millstone_unsaved()
  tab.set_storage_full(false)
  tab.store(:unsent, "journal", stair_save[..30], is_heard: each(true, false))
  wait(5s)
  expect tab.stored(:unsent, "journal") == stair_save[..30]
}
