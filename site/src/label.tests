import test_tabs { BrowserTab, becomes_true, css, wait }
import ./helpers/layout { is_within, window_of }
import ./helpers/player { fling, says, text_of, verdict, visit }
import ./helpers/saves { open_game, open_save, save_at }
import ./rules/route { Stage }

with test_tabs

test "a village's ballots show in the count, the seeds and the balance" {
  set_time_limit(3m)
  tab = open_game()
  expect text_of(tab, ".balance text") == "Mule 160 kg | Box 10 kg"
  expect tab.count(css(".seeds i")) == 49 and tab.count(css(".gathered")) == 0

  fling(tab, 40, 80)
  wait(10s)
  expect text_of(tab, "footer h2") == "Millstone"
  expect text_of(tab, "footer h3") == "The mule swings the box | 3 of 49 ballots, sealed"
  expect text_of(tab, ".balance text") == "Mule 160 kg | Box 28 kg"
  expect tab.attribute(css(".balance line"), "y2") == "3.75"
  expect tab.count(css(".gathered")) == 3
}

test "two misses bring a hint, which works, and holding hurries the poll and the mule" {
  set_time_limit(3m)
  tab = open_game()
  fling(tab, 90, 30)
  wait(6s)
  expect not tab.has_text(css(".directions"), "gold dots")
  fling(tab, 90, 30)
  wait(6s)
  expect tab.has_text(css(".directions"), "Follow the gold dots: 40° at 80%.")

  fling(tab, 40, 80)
  tab.pointer_down()
  wait(4s)
  expect tab.has_text(css(".directions"), "The millers live almost straight up.")
  tab.pointer_up()
  expect text_of(tab, ".throws") == "3 throws"
}

test "the packet fits a phone" {
  set_time_limit(3m)
  tab = open_game()
  (width, height) = each((360, 700), (780, 360))
  tab.resize(width, height)
  wait(500ms)
  footer = tab.bounding_box(css("footer"))
  expect not tab.overflows_horizontally(css("html")) and footer.y + footer.height <= F64(height)
}

fn expect_everything_in_view(tab: BrowserTab) {
  for (width, height) in [(390, 800), (800, 360), (667, 375)] {
    tab.resize(width, height)
    window = window_of(width, height)
    expect not tab.overflows_horizontally(css("html"))
    for frame in [".packet > header", ".packet > footer", ".directions", ".way-back, .contents"] {
      outer = tab.bounding_box(css(frame))
      parts = tab.bounding_boxes(css(":is({frame}) :is(h1, h2, h3, p, small, button, svg)"))
      expect is_within(outer, window) and not parts.is_empty()
      for i, part in parts {
        expect is_within(part, outer) and not parts[..i].any(other => other.overlaps(part))
      }
    }

    tab.click("Album")
    expect is_within(tab.bounding_box(css(".album")), window)
    expect not tab.overflows_horizontally(css(".album"))
    tab.click("Close")
  }

  tab.resize(1000, 640)
}

test "the whole page fits a phone either way up, with its longest directions and on a visit" {
  set_time_limit(5m)
  tab = open_game(stage: :needle)
  visit(tab, :stair)
  for _ in 0..4 {
    fling(tab, 10, 50)
    expect verdict(tab) == "A miss."
  }

  expect says(tab, "violet dots")
  expect_everything_in_view(tab)

  tab.click("Back to the election")
  save_at(tab, :stair)
  for _ in 0..2 {
    fling(tab, 10, 50)
    expect becomes_true(10s, () => says(tab, "The box now outweighs"))
  }

  expect says(tab, "gold dots")
  expect_everything_in_view(tab)
}

test "the whole page fits a phone with the longest directions that leave a flower to the mule" {
  set_time_limit(5m)
  tab = open_game(stage: :last_barley)
  visit(tab, :needle)
  for _ in 0..4 {
    fling(tab, 80, 30)
    expect verdict(tab) == "A miss."
  }

  expect says(tab, "The mule will pick the Himalayan Aster")
  expect_everything_in_view(tab)
}

test "someone who has only a keyboard is told the keys, in a window of any size" {
  set_time_limit(3m)
  tab = open_game()
  (width, height) = each((900, 700), (360, 700), (780, 360), (667, 375), (1280, 450), (1280, 800))
  tab.resize(width, height)
  tab.press("tab")
  expect text_of(tab, ".directions small").starts_with("Keys: ↑ ↓ aim")
  footer = tab.bounding_box(css("footer"))
  expect not tab.overflows_horizontally(css("html")) and footer.y + footer.height <= F64(height)
}

test "after a missed swing both ways are open, and a crossing by the far ledge is saved" {
  set_time_limit(2m)
  tab = open_game(stage: :swallows_eave)
  expect not says(tab, "Both ways")
  fling(tab, 33, 74)
  expect becomes_true(20s, () => says(tab, "Press to let go"))
  tab.press("space")
  both_ways = "Both ways are open: land on the far ledge, or catch the ring."
  expect becomes_true(10s, () => text_of(tab, ".directions p") == both_ways)
  fling(tab, 90, 30)
  expect becomes_true(10s, () => says(tab, "{both_ways} Follow the gold dots: 33° at 74%."))

  fling(tab, 40, 100)
  expect becomes_true(15s, () => says(tab, "The box now outweighs the mule"))
  tab.reload()
  expect text_of(tab, "footer h2, .contents h3") == "The Giant’s Stair | 29 of 49 ballots, sealed"
}

test "a throw that passes a waiting village is a miss, and the page says why" {
  set_time_limit(2m)
  (stage, degrees, ballots, hint) =
    each((Stage.swallows_eave, 40, 21, "33° at 74%"), (Stage.last_barley, 25, 38, "37° at 100%"))
  tab = open_game(stage: stage)
  for after in ["", " Follow the gold dots: {hint}."] {
    fling(tab, degrees, 100)
    expect becomes_true(10s, () => says(tab, "A miss"))
    expect text_of(tab, ".directions p") == "A miss. The village has yet to vote."
    expect becomes_true(5s, () => not says(tab, "A miss"))
    expect text_of(tab, ".directions p")
      == "The village has yet to vote, so catch its ring first.{after}"
    expect text_of(tab, "footer h2, .contents h3")
      == "{stage.title} | {ballots} of 49 ballots, sealed"
  }

  fling(tab, 90, 30)
  expect becomes_true(10s, () => says(tab, "A miss"))
  expect not says(tab, "yet to vote")
}

// Makes a throw that misses at Apricot Terrace, and gives what was said of it.
fn miss(tab: BrowserTab) -> Text {
  fling(tab, 90, 30)
  expect becomes_true(10s, () => says(tab, "A miss"))
  said = text_of(tab, ".directions p")
  expect becomes_true(5s, () => says(tab, "Drag back"))
  said
}

test "three consolations take turns, and a reload keeps the throws but forgets the misses" {
  set_time_limit(3m)
  tab = open_game()
  expect miss(tab) == "A miss. Nobody is hurt, and the seal has held."
  expect miss(tab) == "A miss. The mule has no comment."
  expect miss(tab) == "A miss. The mule goes on chewing."
  expect miss(tab) == "A miss. Nobody is hurt, and the seal has held."

  tab.reload()
  expect text_of(tab, ".throws") == "4 throws"
  for _ in 0..2 {
    expect not says(tab, "gold dots")
    _ = miss(tab)
  }

  expect says(tab, "Follow the gold dots: 40° at 80%.")
}

test "a swing's gold dots are spoken of after a miss, until a reload" {
  set_time_limit(3m)
  tab = open_save(`{"progress":{"stage":"swallows_eave","ballots":21},"throws":6}`)
  fling(tab, 33, 74)
  expect becomes_true(20s, () => says(tab, "Press to let go"))
  tab.press("space")
  expect becomes_true(10s, () => says(tab, "Both ways are open"))
  fling(tab, 33, 74)
  expect becomes_true(10s, () => says(tab, "Press to let go"))
  expect text_of(tab, ".directions p") == "Press to let go while the dots are gold."

  tab.reload()
  expect text_of(tab, ".directions p")
    == "Everyone here has voted. Press to let go as the mule swings up toward the far ledge."
  expect text_of(tab, ".throws, .contents h3") == "8 throws | 29 of 49 ballots, sealed"
}
