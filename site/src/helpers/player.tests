// What a person does on the page, and reads there.
import test_tabs { BrowserTab, becomes_true, css, wait }
import ../rules/route { Stage }
import ../sound { Speaker, Tone }

// With this as its speaker, a test can read the tones in `Speaker.play.calls`.
pub data Silence {}

pub Silence is Speaker {
  fn wake(self) {}
  fn play(self, _tone: Tone) {}
}

pub fn pull_back(tab: BrowserTab, degrees: Int, strength: Int) {
  (angle, length) = (F64(degrees).to_radians(), 1.5 * F64(strength))
  tab.point_at(css("canvas"), 400.0, 150.0)
  tab.pointer_down()
  tab.point_at(css("canvas"), 400.0 - length * angle.cos(), 150.0 + length * angle.sin())
}

pub fn fling(tab: BrowserTab, degrees: Int, strength: Int) {
  pull_back(tab, degrees, strength)
  tab.pointer_up()
}

pub fn text_of(tab: BrowserTab, selector: Str) -> Text { tab.texts(css(selector)).join(" | ") }

pub fn standing(tab: BrowserTab) -> Text { text_of(tab, ".throws, footer h2, .contents h3") }

pub fn says(tab: BrowserTab, words: Str) -> Bool { tab.has_text(css(".directions"), words) }

// The two polls end at different points in the mule's swing.
pub fn swing_across(tab: BrowserTab, stage: Stage) {
  expect becomes_true(20s, () => says(tab, "Press to let go"))
  wait(if stage == :swallows_eave { 1250ms } else { 3250ms })
  tab.press("space")
}

// What some part of the album says, on opening it for a moment.
pub fn in_album(tab: BrowserTab, selector: Str) -> Text {
  tab.click("Album")
  words = text_of(tab, ".album :is({selector})")
  tab.press("escape")
  words
}

pub fn visit(tab: BrowserTab, stage: Stage) {
  tab.click("Album")
  tab.click("Visit {stage.title}")
}

// How many stages the album offers to visit.
pub fn open_stages(tab: BrowserTab) -> Int {
  tab.click("Album")
  stages =
    Stage.all.count(stage => tab.count(css("[aria-label='Visit {stage.title}']:enabled")) == 1)
  expect tab.count(css(".album li:nth-child(-n+{stages}) button")) == stages
  tab.press("escape")
  stages
}

// Waits for a visit's flight to end and the pair to come back, and gives what was said of it.
pub fn verdict(tab: BrowserTab) -> Text {
  expect becomes_true(12s, () => says(tab, "Back to the ledge"))
  said = text_of(tab, ".directions p").replace(" Back to the ledge.", "")
  expect becomes_true(5s, () => not says(tab, "Back to the ledge"))
  said
}

// Expects the result of an election of 15 throws, with no sheet or question over it.
pub fn expect_result_alone(tab: BrowserTab) {
  expect text_of(tab, ".score") == "Delivered in 15 throws. It can be done in 15."
  expect tab.count(css("dialog")) == 0
}
