import test_tabs { becomes_true, css, open_tab, wait }
import ./player { fling, open_game, says, swing_across, text_of }
import ./rules/land { course_of }
import ./rules/route { Stage }

with test_tabs

test "the picture has blue sky above and brown rock below" {
  tab = open_tab("/")
  wait(100ms)
  sky = tab.color_at(css("canvas"), 300.0, 30.0)
  rock = tab.color_at(css("canvas"), 500.0, tab.bounding_box(css("canvas")).height - 30.0)
  expect sky.b > sky.r and rock.r > rock.b
}

test "a whole election, from the first throw to the count and round again" {
  set_time_limit(5m)
  tab = open_game()
  for stage in Stage.all {
    aim = course_of(stage).sure_aim else break
    expect text_of(tab, "footer h2") == stage.title and tab.count(css(".declaration")) == 0
    fling(tab, aim.degrees, aim.strength)
    if stage is :swallows_eave | :last_barley { swing_across(tab, stage) }
    expect becomes_true(20s, () => says(tab, "The mule plods on"))
    expect becomes_true(20s, () => not says(tab, "The mule plods on"))
  }

  expect text_of(tab, "footer h3") == "The box swings the mule | 49 of 49 ballots, sealed"
  expect tab.texts(css("dd")).sorted() == ["24", "25"] and text_of(tab, ".winner dd") == "25"
  expect text_of(tab, ".score") == "Delivered in 15 throws. It can be done in 15."

  declared = text_of(tab, ".declaration")
  tab.reload()
  expect text_of(tab, ".declaration") == declared

  tab.press_in("Hold another election", "space")
  expect tab.is_visible("0 of 49 ballots, sealed") and tab.count(css(".declaration")) == 0
}
