import test_tabs { BoundingBox, BrowserTab, css, wait }
import ./declaration { is_within }
import ./player { open_game, text_of }

with test_tabs

fn hall_save(winner: Flower) -> Text {
  `{"progress":{"stage":"hall","ballots":49},"throws":17,"winner":"` + winner.name + `"}`
}

fn open_save(journey: Str) -> BrowserTab {
  tab = open_game()
  tab.store(:unsent, "journal", journey, is_heard: false)
  tab.reload()
  tab
}

fn is_open(tab: BrowserTab) -> Bool { tab.count(css(".returns")) == 1 }

fn lines_on(tab: BrowserTab) -> List<Text> {
  tab.texts(css(".returns td")).chunks(5).map(cells => cells.join(" | "))
}

const blue_poppy_lines: List<Text> = [
  "Apricot Terrace | 3 | 1 | 2 | Blue Poppy",
  "Millstone | 5 | 4 | 1 | Rhododendron",
  "Weavers’ Shelf | 6 | 3 | 3 | Tie",
  "Honey Cliff | 7 | 2 | 5 | Blue Poppy",
  "Swallows’ Eave | 8 | 5 | 3 | Rhododendron",
  "Saltgate | 9 | 5 | 4 | Rhododendron",
  "Last Barley and The House Beyond | 11 | 4 | 7 | Blue Poppy",
  "The district | 49 | 24 | 25 | Blue Poppy",
]

const rhododendron_lines: List<Text> = [
  "Apricot Terrace | 3 | 2 | 1 | Rhododendron",
  "Millstone | 5 | 1 | 4 | Blue Poppy",
  "Weavers’ Shelf | 6 | 3 | 3 | Tie",
  "Honey Cliff | 7 | 5 | 2 | Rhododendron",
  "Swallows’ Eave | 8 | 3 | 5 | Blue Poppy",
  "Saltgate | 9 | 4 | 5 | Blue Poppy",
  "Last Barley and The House Beyond | 11 | 7 | 4 | Rhododendron",
  "The district | 49 | 25 | 24 | Rhododendron",
]

fn expected_lines(winner: Flower) -> List<Text> {
  if winner == :blue_poppy { blue_poppy_lines } else { rhododendron_lines }
}

test "an election that was already saved at the hall keeps its winner, and has returns" {
  set_time_limit(2m)
  (winner, votes) = each((Flower.blue_poppy, "24 | 25"), (Flower.rhododendron, "25 | 24"))
  tab = open_save(hall_save(winner))
  expect text_of(tab, "dt") == "Rhododendron | Blue Poppy" and text_of(tab, "dd") == votes
  expect text_of(tab, ".score").starts_with("Delivered in 17 throws.") and not is_open(tab)

  tab.click("Returns")
  expect text_of(tab, ".returns th") == "Village | Ballots | Rhododendron | Blue Poppy | Led by"
  expect lines_on(tab) == expected_lines(winner)
  expect text_of(tab, ".returns .note").starts_with("The House Beyond has one voter.")
  tab.click("Close")
  expect not is_open(tab)
}

test "the sheet fits a phone either way up, and is opened, read to its end and closed by touch" {
  set_time_limit(3m)
  (width, height) = each((390, 800), (800, 360), (667, 375))
  tab = open_save(hall_save(:blue_poppy))
  tab.resize(width, height)
  tab.tap("Returns")
  wait(500ms)

  window = BoundingBox { x: 0.0, y: 0.0, width: F64(width), height: F64(height) }
  sheet = tab.bounding_box(css(".returns"))
  expect is_within(sheet, window)
  for part in ["html", ".returns", ".ledger"] { expect not tab.overflows_horizontally(css(part)) }

  // Upright, it all shows at once. Otherwise the headings and the way out stay as it scrolls.
  if height < 800 { tab.scroll_by(css(".returns"), 0.0, 1000.0) }
  rows = if height < 800 { "tbody tr:last-child" } else { "tr" }
  parts = tab.bounding_boxes(css(".returns :is(h2, button, th, {rows} td)"))
  expect parts.size == (if height < 800 { 12 } else { 47 })
  for part in parts { expect is_within(part, sheet) }

  tab.tap("Close")
  expect not is_open(tab)
}
