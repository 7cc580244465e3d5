// How the page's dialogs are laid out, and shut.
import test_tabs { css }
import ./helpers/layout { is_within, window_of }
import ./helpers/player { text_of }
import ./helpers/saves { hall_save, open_game, open_save }

with test_tabs

test "a question's heading, text and buttons are clear of each other, and all in view" {
  set_time_limit(3m)
  tab = open_game(stage: :hall)
  for (width, height) in [(390, 800), (667, 375), (1366, 768), (320, 568), (568, 320)] {
    tab.resize(width, height)
    for question in ["Start again", "Hold another election"] {
      tab.click(question)
      (frame, parts) =
        (tab.bounding_box(css("dialog")), tab.bounding_boxes(css("dialog :is(h2, p, button)")))
      expect is_within(frame, window_of(width, height))

      expect parts.size == 4 and parts.all(part => is_within(part, frame))
      for (above, below) in [(0, 1), (1, 2), (1, 3)] {
        expect parts[below].y - (parts[above].y + parts[above].height) >= 4.0
      }

      tab.click(css("dialog button:first-of-type"))
    }
  }
}

test "in no dialog is one thing printed over another" {
  set_time_limit(3m)
  tab = open_game(stage: :hall)
  for (width, height) in [(390, 800), (667, 375), (1366, 768)] {
    tab.resize(width, height)
    for opener in ["Album", "Returns", "Start again", "Hold another election"] {
      tab.click(opener)
      parts = tab.bounding_boxes(css("dialog :is(h2, h3, p, small, button, table, .mount)"))
      for i, part in parts { expect not parts[..i].any(other => other.overlaps(part)) }
      tab.click(
        if opener is "Album" | "Returns" { "Close" } else { css("dialog button:first-of-type") }
      )
    }
  }
}

test "a click outside the returns or the album shuts it, and doesn't reach the button behind" {
  set_time_limit(3m)
  tab = open_save(hall_save)
  tab.resize(1366, 768)
  button = tab.bounding_box("Start again")
  for opener in ["Returns", "Album"] {
    tab.click(opener)
    sheet = tab.bounding_box(css("dialog"))
    expect not sheet.overlaps(button)
    tab.point_at(
      css("dialog"),
      button.x + button.width / 2.0 - sheet.x,
      button.y + button.height / 2.0 - sheet.y,
    )
    tab.pointer_down()
    tab.pointer_up()
    expect tab.count(css("dialog")) == 0
    expect text_of(tab, ".throws, .winner") == "15 throws | Blue Poppy 25"
  }
}
