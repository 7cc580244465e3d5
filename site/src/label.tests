import test_tabs { css, wait }
import ./player { fling, open_game, text_of }

with test_tabs

test "a village's ballots show in the count, the seeds and the balance" {
  tab = open_game()
  expect text_of(tab, ".balance text") == "Mule 160 kg | Box 10 kg"
  expect tab.count(css(".seeds i")) == 49 and tab.count(css(".gathered")) == 0

  fling(tab, 40, 80)
  wait(10s)
  expect text_of(tab, "footer h2") == "Millstone"
  expect text_of(tab, "footer h3") == "The mule swings the box | 3 of 49 ballots, sealed"
  expect text_of(tab, ".balance text") == "Mule 160 kg | Box 28 kg"
  expect tab.attribute(css(".balance line"), "y2") == "3.75"
  expect tab.count(css(".gathered")) == 3
}

test "two misses bring a hint, which works, and holding hurries the poll and the mule" {
  tab = open_game()
  fling(tab, 90, 30)
  wait(6s)
  expect not tab.has_text(css(".directions"), "gold dots")
  fling(tab, 90, 30)
  wait(6s)
  expect tab.has_text(css(".directions"), "Follow the gold dots: 40° at 80%.")

  fling(tab, 40, 80)
  tab.pointer_down()
  wait(4s)
  expect tab.has_text(css(".directions"), "The millers live almost straight up.")
  tab.pointer_up()
  expect text_of(tab, ".throws") == "3 throws"
}

test "the packet fits a phone" {
  tab = open_game()
  (width, height) = each((360, 700), (780, 360))
  tab.resize(width, height)
  wait(500ms)
  footer = tab.bounding_box(css("footer"))
  expect not tab.overflows_horizontally(css("html")) and footer.y + footer.height <= F64(height)
}

test "someone who has only a keyboard is told the keys, in a window of any size" {
  tab = open_game()
  (width, height) = each((900, 700), (360, 700), (780, 360), (1280, 450), (1280, 800))
  tab.resize(width, height)
  tab.press("tab")
  expect text_of(tab, ".directions small").starts_with("Keys: ↑ ↓ aim")
  footer = tab.bounding_box(css("footer"))
  expect not tab.overflows_horizontally(css("html")) and footer.y + footer.height <= F64(height)
}
