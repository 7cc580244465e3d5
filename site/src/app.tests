import test_tabs { BrowserTab, becomes_true, css, open_tab, wait }
import ./helpers/games { spot_of }
import ./helpers/player {
  fling, in_album, open_stages, says, standing, swing_across, text_of, verdict, visit,
}
import ./helpers/saves { open_game }
import ./rules/aim { Aim }
import ./rules/land { course_of }
import ./rules/route { Stage }
import ./rules/wildflower { Wildflower }

with test_tabs

test "the picture has blue sky above and brown rock below" {
  set_time_limit(3m)
  tab = open_tab("/")
  wait(100ms)
  sky = tab.color_at(css("canvas"), 300.0, 30.0)
  rock = tab.color_at(css("canvas"), 500.0, tab.bounding_box(css("canvas")).height - 30.0)
  expect sky.b > sky.r and rock.r > rock.b
}

test "the first village is played as the README says" {
  set_time_limit(2m)
  tab = open_game()
  for _ in 0..5 { tab.press("down") }
  expect text_of(tab, ".aim") == "40° at 80%"
  tab.press("space")
  expect becomes_true(15s, () => says(tab, "The millers"))
  expect standing(tab) == "1 throw | Millstone | 3 of 49 ballots, sealed"
  expect in_album(tab, ".name") == "Musk Rose"
}

test "a whole election, from the first throw to the count and round again" {
  set_time_limit(5m)
  tab = open_game()
  for stage in Stage.all {
    aim = course_of(stage).sure_aim else break
    expect text_of(tab, "footer h2") == stage.title and tab.count(css(".declaration")) == 0
    fling(tab, aim.degrees, aim.strength)
    if stage is :swallows_eave | :last_barley { swing_across(tab, stage) }
    expect becomes_true(20s, () => says(tab, "The mule plods on"))
    expect becomes_true(20s, () => not says(tab, "The mule plods on"))
  }

  expect text_of(tab, "footer h3") == "The box swings the mule | 49 of 49 ballots, sealed"
  expect tab.texts(css("dd")).sorted() == ["24", "25"] and text_of(tab, ".winner dd") == "25"
  expect text_of(tab, ".score") == "Delivered in 15 throws. It can be done in 15."

  expect text_of(tab, ".picked") == "1 of 14 flowers" and open_stages(tab) == 15

  (declared, saved) = (text_of(tab, ".declaration"), tab.stored(:unsent, "journal"))
  visit(tab, :descent)
  expect text_of(tab, ".balance text") == "Mule 160 kg | Box 304 kg"
  fling(tab, 28, 100)
  expect verdict(tab) == "A good landing." and tab.count(css(".declaration")) == 0
  expect text_of(tab, "footer h2") == "The Long Way Down" and says(tab, "gold dots: 28° at 100%.")
  tab.click("Back to the election")
  expect text_of(tab, ".declaration") == declared and tab.stored(:unsent, "journal") == saved

  tab.reload()
  expect text_of(tab, ".declaration") == declared

  tab.press_in("Hold another election", "space")
  tab.press_in("Call a new election", "space")
  expect tab.is_visible("0 of 49 ballots, sealed") and tab.count(css(".declaration")) == 0
}

// On a visit, the keys start from the election's last throw, which is 45° at 80% after a reload.
fn throw_by_keys(tab: BrowserTab, aim: Aim) {
  tab.press("space")
  for _ in 0..(aim.degrees - 45).abs() {
    tab.press(if aim.degrees > 45 { "up" } else { "down" })
  }

  for _ in 0..(aim.strength - 80).abs() / 2 {
    tab.press(if aim.strength > 80 { "right" } else { "left" })
  }

  expect text_of(tab, ".aim") == aim.label()
  tab.press("space")
}

test "the missing flowers are won on visits by the keys, and outlast another election" {
  set_time_limit(10m)
  tab = open_game(stage: :hall)
  tab.store(:unsent, "album", `{"flowers":["musk_rose"],"reached":"hall"}`)
  for flower in Wildflower.all[1..] {
    visit(tab, flower.stage)
    throw_by_keys(tab, spot_of(flower).aim)
    expect verdict(tab) == "The {flower.title} is yours."
  }

  tab.click("Back to the election")
  expect text_of(tab, ".throws, .picked") == "0 throws | 14 of 14 flowers"
  tab.click("Hold another election")
  tab.click("Call a new election")
  tab.reload()
  expect text_of(tab, ".throws, .contents h3") == "0 throws | 0 of 49 ballots, sealed"
  expect in_album(tab, ".count, .flourish") == "14 of 14 flowers | ❦ Every flower of the district ❦"
  expect open_stages(tab) == 15
}

test "random clicks, keys and reloads break nothing" {
  set_time_limit(2m)
  open_game(stage: :swallows_eave).run_random_steps(30)
}
