import test_tabs { BrowserTab, becomes_true, css, wait }
import ./helpers/layout { is_within, window_of }
import ./helpers/player { fling, text_of, verdict, visit }
import ./helpers/saves { descent_save, open_game, open_save, save_at }

with test_tabs

fn result_in_17(winner: Candidate) -> Text {
  `{"progress":{"stage":"hall","ballots":49},"throws":17,"winner":"` + winner.name + `"}`
}

fn is_open(tab: BrowserTab) -> Bool { tab.count(css(".returns")) == 1 }

fn lines_on(tab: BrowserTab) -> List<Text> {
  tab.texts(css(".returns td")).chunks(5).map(cells => cells.join(" | "))
}

const blue_poppy_lines: List<Text> = [
  "Apricot Terrace | 3 | 1 | 2 | Blue Poppy",
  "Millstone | 5 | 4 | 1 | Rhododendron",
  "Weavers’ Shelf | 6 | 3 | 3 | Tie",
  "Honey Cliff | 7 | 2 | 5 | Blue Poppy",
  "Swallows’ Eave | 8 | 5 | 3 | Rhododendron",
  "Saltgate | 9 | 5 | 4 | Rhododendron",
  "Last Barley and The House Beyond | 11 | 4 | 7 | Blue Poppy",
  "The district | 49 | 24 | 25 | Blue Poppy",
]

const rhododendron_lines: List<Text> = [
  "Apricot Terrace | 3 | 2 | 1 | Rhododendron",
  "Millstone | 5 | 1 | 4 | Blue Poppy",
  "Weavers’ Shelf | 6 | 3 | 3 | Tie",
  "Honey Cliff | 7 | 5 | 2 | Rhododendron",
  "Swallows’ Eave | 8 | 3 | 5 | Blue Poppy",
  "Saltgate | 9 | 4 | 5 | Blue Poppy",
  "Last Barley and The House Beyond | 11 | 7 | 4 | Rhododendron",
  "The district | 49 | 25 | 24 | Rhododendron",
]

fn expected_lines(winner: Candidate) -> List<Text> {
  if winner == :blue_poppy { blue_poppy_lines } else { rhododendron_lines }
}

test "an election that was already saved at the hall keeps its winner, and has returns" {
  set_time_limit(2m)
  (winner, votes) = each((Candidate.blue_poppy, "24 | 25"), (Candidate.rhododendron, "25 | 24"))
  tab = open_save(result_in_17(winner))
  expect text_of(tab, "dt") == "Rhododendron | Blue Poppy" and text_of(tab, "dd") == votes
  expect text_of(tab, ".score").starts_with("Delivered in 17 throws.") and not is_open(tab)

  tab.click("Returns")
  expect text_of(tab, ".returns th") == "Village | Ballots | Rhododendron | Blue Poppy | Led by"
  expect lines_on(tab) == expected_lines(winner)
  expect text_of(tab, ".returns .note").starts_with("The House Beyond has one voter.")
  tab.click("Close")
  expect not is_open(tab)
}

test "the sheet fits a phone either way up, and is opened, read to its end and closed by touch" {
  set_time_limit(5m)
  (width, height) = each((390, 800), (800, 360), (667, 375))
  tab = open_save(result_in_17(each(Candidate.all)))
  tab.resize(width, height)
  tab.tap("Returns")
  wait(500ms)

  window = window_of(width, height)
  sheet = tab.bounding_box(css(".returns"))
  expect is_within(sheet, window)
  for part in ["html", ".returns", ".ledger"] { expect not tab.overflows_horizontally(css(part)) }

  // Upright, it all shows at once. Otherwise the headings and the way out stay as it scrolls.
  if height < 800 { tab.scroll_by(css(".returns"), 0.0, 1000.0) }
  rows = if height < 800 { "tbody tr:last-child" } else { "tr" }
  parts = tab.bounding_boxes(css(".returns :is(h2, button, th, {rows} td)"))
  expect parts.size == (if height < 800 { 12 } else { 47 })
  for part in parts { expect is_within(part, sheet) }

  tab.tap("Close")
  expect not is_open(tab)
}

// Opens the sheet for a moment.
fn read_returns(tab: BrowserTab) -> List<Text> {
  tab.click("Returns")
  lines = lines_on(tab)
  tab.click("Close")
  lines
}

fn expect_blue_poppy_in_17(tab: BrowserTab) {
  expect read_returns(tab) == blue_poppy_lines
  expect text_of(tab, ".throws, .winner") == "17 throws | Blue Poppy 25"
  expect tab.stored(:unsent, "journal") == result_in_17(:blue_poppy)
}

test "the returns are the same after a reload, after a visit and in another tab" {
  set_time_limit(3m)
  tab = open_save(result_in_17(:blue_poppy))
  expect_blue_poppy_in_17(tab)
  tab.reload()
  expect_blue_poppy_in_17(tab)

  visit(tab, :millstone)
  expect not tab.is_visible("Returns")
  fling(tab, 66, 90)
  expect verdict(tab) == "A good catch." and not tab.is_visible("Returns")
  tab.click("Back to the election")
  expect tab.is_visible("Returns")
  expect_blue_poppy_in_17(tab)
  expect_blue_poppy_in_17(open_game())
}

test "reading the returns changes nothing that's shown or saved" {
  set_time_limit(2m)
  album = `{"flowers":["aster"],"reached":"hall"}`
  tab = open_save(result_in_17(:blue_poppy))
  tab.store(:unsent, "album", album)
  (shown, keys) = (text_of(tab, ".throws, .declaration"), tab.stored_keys(:unsent))
  tab.click("Returns")
  tab.click(css(".returns h2"))
  for key in ["up", "right", "space", "space", "enter", "escape"] {
    expect is_open(tab)
    tab.press(key)
  }

  wait(5s)
  expect not is_open(tab) and text_of(tab, ".throws, .declaration") == shown
  expect tab.stored_keys(:unsent) == keys and tab.stored(:unsent, "album") == album
  expect tab.stored(:unsent, "journal") == result_in_17(:blue_poppy)
}

test "the button comes with the result, and the sheet is opened, scrolled and closed by the keys" {
  set_time_limit(2m)
  tab = open_save(descent_save)
  fling(tab, 28, 100)
  expect becomes_true(30s, () => {
    has_result = tab.count(css(".declaration")) == 1
    expect tab.is_visible("Returns") == has_result
    has_result
  })

  expect text_of(tab, ".score").starts_with("Delivered in 15 throws.")

  tab.resize(800, 360)
  for _ in 0..6 {
    if not tab.is_focused("Returns") { tab.press("tab") }
  }

  tab.press(each("enter", "space"))
  expect lines_on(tab).last()
    == "The district | 49 | {text_of(tab, "dd")} | {text_of(tab, ".winner dt")}"

  (sheet, last_line) = (css(".returns"), css(".returns tbody tr:last-child"))
  expect not is_within(tab.bounding_box(last_line), tab.bounding_box(sheet))
  for _ in 0..8 { tab.press("down") }
  expect becomes_true(10s, () => is_within(tab.bounding_box(last_line), tab.bounding_box(sheet)))

  tab.press("escape")
  expect not is_open(tab) and tab.is_focused("Returns")
}

test "another tab's new election closes the sheet, which stays shut when that reaches the hall" {
  set_time_limit(3m)
  (first, second) = (open_save(result_in_17(:blue_poppy)), open_game())
  first.click("Returns")
  expect is_open(first) and not is_open(second)
  second.click(each("Hold another election", "Start again"))
  second.click("Call a new election")
  expect becomes_true(1s, () => not is_open(first))
  expect text_of(first, "footer h2, .contents h3") == "Apricot Terrace | 0 of 49 ballots, sealed"
  first.press("up")
  expect text_of(first, ".aim") == "46° at 80%"

  second.close()
  save_at(first, :descent)
  fling(first, 28, 100)
  expect becomes_true(30s, () => first.is_visible("Returns"))
  wait(2s)
  expect not is_open(first) and read_returns(first).size == 8
}

test "the sheet closes in a tab that only hears of the next election once it's over" {
  set_time_limit(2m)
  tab = open_save(result_in_17(:blue_poppy))
  tab.click("Returns")
  tab.store(:unsent, "journal", result_in_17(:rhododendron))
  expect not is_open(tab) and read_returns(tab) == rhododendron_lines
}
