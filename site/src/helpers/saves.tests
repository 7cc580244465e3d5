// Opening the page on a save, and what another tab or a crash does to one.
import json
import test_tabs { BrowserTab, TabStorageArea, open_blank_tab, wait }
import ../rules/journal { Entry, Journal }
import ../rules/progress { Progress }
import ../rules/route { Stage }

pub const stair_save = `{"progress":{"stage":"stair","ballots":29},"throws":7}`
pub const descent_save = `{"progress":{"stage":"descent","ballots":49},"throws":14}`
pub const hall_save = `{"progress":{"stage":"hall","ballots":49},"throws":15,"winner":"blue_poppy"}`

// Opens the page on whatever its browser has saved, or else on arriving at `stage`. The game moves
// in fixed ticks, so it plays the same at a frame rate that's quick to test.
pub fn open_game(stage: Stage? = none, browser: Str = "tab") -> BrowserTab {
  tab = open_blank_tab(browser: browser)
  tab.resize(1000, 640)
  tab.set_frame_rate(4)
  tab.visit("/")
  if stage is some(start) { reload_on(tab, arrival_at(start)) }
  wait(600ms)
  tab
}

// Opens the page on the text of a journey's save, and of an album's.
pub fn open_save(journey: Str?, album: Str? = none, area: TabStorageArea = :unsent) -> BrowserTab {
  tab = open_game()
  if album is not none { tab.store(:unsent, "album", album) }
  reload_on(tab, journey, area: area)
  tab
}

// Earlier versions saved the journey in `:local`.
pub fn reload_on(tab: BrowserTab, journey: Str?, area: TabStorageArea = :unsent) {
  tab.store(area, "journal", journey)
  tab.reload()
}

fn arrival_at(stage: Stage) -> Text {
  var saved = Journal()
  saved.enter(:advance(Progress(stage), :blue_poppy))
  json.encode(saved)
}

// Saves a journey, as another tab would. A tab that's frozen doesn't hear of it.
pub fn save_at(tab: BrowserTab, stage: Stage, is_heard: Bool = true) {
  tab.store(:unsent, "journal", arrival_at(stage), is_heard: is_heard)
}

pub fn enter_elsewhere(tab: BrowserTab, entry: Entry) {
  var saved = json.decode<Journal>(tab.stored(:unsent, "journal") else panic("nothing is saved"))
  saved.enter(entry)
  tab.store(:unsent, "journal", json.encode(saved))
}

// A crash can take the last minute's writes from every area but one.
pub fn crash_and_reopen(tab: BrowserTab) {
  for area in TabStorageArea.all.filter(area => area != :unsent) {
    for key in tab.stored_keys(area) { tab.store(area, key, none, is_heard: false) }
  }

  tab.reload()
}
