import test_tabs { BrowserTab, becomes_true, css, wait }
import ./art/spyglass { Spyglass }
import ./art/voters { figures_at }
import ./helpers/games { spot_of, thrown }
import ./helpers/layout { canvas_size }
import ./helpers/player { fling, pull_back, says, verdict, visit }
import ./helpers/saves { open_game }
import ./rules/aim { Aim }
import ./rules/flight { Flight }
import ./rules/game { Game }
import ./rules/progress { Progress }
import ./rules/route { Stage }
import ./rules/wildflower { Wildflower }

with test_tabs

const box_green = "1f6f6b"
const coat_brown = "84604a"
const robe_maroon = "7d2436"
const door_black = "262a35"
const dot_red = "b8283e"
const dot_gold = "e2a930"
const dot_violet = "7a35c4"
const crate_buff = "dcb074"
const unwon_blue = "22304a"
const won_cream = "f4e8c9"

// A plain patch of the mule's coat, measured from its middle.
const shoulder = Vector(29.0, -16.0)

// The color that's drawn at a place in the mountains, while the mule waits at `stage`.
fn color_at(tab: BrowserTab, stage: Stage, place: Vector) -> Text {
  color_during(tab, Game(Progress(stage)), place)
}

// The same at another moment of the game, once the camera has come to rest.
fn color_during(tab: BrowserTab, game: Game, place: Vector) -> Text {
  screen = canvas_size(tab)
  pixel_at(tab, Camera(game, screen).to_screen(place, screen))
}

fn pixel_at(tab: BrowserTab, at: Vector) -> Text {
  color = tab.color_at(css("canvas"), at.x, at.y)
  "{color.r.hex(2)}{color.g.hex(2)}{color.b.hex(2)}"
}

fn box_after(ticks: Int, stage: Stage, aim: Aim) -> Vector {
  var flight = Flight(Progress(stage), aim)
  for _ in 0..ticks { _ = flight.tick() }
  flight.pair.box.position
}

test "the box leaves the saddle when it's pulled, and is back there after a miss" {
  set_time_limit(3m)
  tab = open_game()
  tab.resize(1600, 1000)
  side_of_box = Vector(-21.5, -110.0)
  wait(500ms)
  expect color_at(tab, :apricot_terrace, side_of_box) == box_green
  pull_back(tab, 140, 90)
  wait(500ms)
  expect color_at(tab, :apricot_terrace, side_of_box) != box_green
  tab.pointer_up()
  wait(7s)
  expect color_at(tab, :apricot_terrace, side_of_box) == box_green
}

test "the red dots lie on the throw that's aimed, and the gold ones on the throw that's hinted" {
  set_time_limit(2m)
  tab = open_game(stage: :gorge)
  (aimed, hinted) = (box_after(40, :gorge, Aim(25, 70)), box_after(40, :gorge, Aim(50, 100)))
  expect color_at(tab, :gorge, aimed) != dot_red and color_at(tab, :gorge, hinted) != dot_gold
  for _ in 0..2 {
    fling(tab, 30, 55)
    wait(6s)
  }

  pull_back(tab, 25, 70)
  wait(500ms)
  expect color_at(tab, :gorge, aimed) == dot_red and color_at(tab, :gorge, hinted) == dot_gold
}

test "the last voter and the mule are both drawn during her poll" {
  set_time_limit(5m)
  tab = open_game(stage: :house_beyond)
  tab.set_frame_rate(10)
  fling(tab, 26, 70)
  (width, height) = each((1366, 768), (390, 800))
  tab.resize(width, height)
  expect becomes_true(5s, () => says(tab, "The poll is open"))
  wait(1250ms)
  expect says(tab, "The poll is open")

  var game = thrown(:house_beyond, Aim(26, 70))
  while game.line_moved_at(:house_beyond) < 0.6 { game.tick() }
  expect color_during(tab, game, game.pose().mule.position + shoulder) == coat_brown

  // Her poll is too short for the camera to come quite to rest, so she may be a little to one side.
  hem = figures_at(:house_beyond, game)[0].feet + Vector(2.0, -20.0)
  row = List.filled_by(17, i => color_during(tab, game, hem + Vector(F64(i - 8), 0.0)))
  expect row.has(robe_maroon)
}

test "the last ledge shows the mule, the hall and the hint at once, and the throw is made at once" {
  set_time_limit(5m)
  tab = open_game(stage: :descent)
  (width, height, is_still) = each((1366, 768, false), (390, 800, true))
  tab.resize(width, height)
  tab.set_reduced_motion(is_still)
  wait(300ms)

  (game, screen) = (Game(Progress(:descent)), canvas_size(tab))
  lens = Spyglass.during(game, Camera(game, screen), screen) else panic("the hall isn't shown")
  expect pixel_at(tab, lens.center + Vector(0.0, 0.45 * lens.radius)) == door_black
  expect color_during(tab, game, game.pose().mule.position + shoulder) == coat_brown
  expect says(tab, "Follow the gold dots: 28° at 100%.")

  tab.resize(1000, 640)
  fling(tab, 28, 100)
  expect says(tab, "Away it goes")
  expect becomes_true(15s, () => tab.is_visible("Carried by one vote"))
  expect tab.is_visible("49 of 49 ballots, sealed")
}

// A plain patch of a flower's roundel.
fn beside_sprig(flower: Wildflower) -> Vector {
  spot = spot_of(flower)
  spot.center + Vector(-0.76, 0.2) * spot.radius
}

test "a flower leaves its place when it's picked, and is back after a miss" {
  set_time_limit(2m)
  tab = open_game(stage: :millstone)
  expect color_at(tab, :millstone, beside_sprig(:balsam)) == unwon_blue
  fling(tab, 82, 100)
  wait(750ms)
  expect says(tab, "Away it goes")

  // The camera has moved a little, so this looks all around.
  for step in -4..=4 {
    expect color_at(tab, :millstone, beside_sprig(:balsam) + Vector(0.0, F64(step * 20)))
      != unwon_blue
  }

  wait(8s)
  expect color_at(tab, :millstone, beside_sprig(:balsam)) == unwon_blue
}

test "a flower that has been won grows back, marked" {
  set_time_limit(2m)
  tab = open_game()
  expect color_at(tab, :apricot_terrace, beside_sprig(:musk_rose)) == unwon_blue
  fling(tab, 40, 80)
  expect becomes_true(2s, () => says(tab, "The poll is open"))
  tab.reload()
  wait(500ms)
  expect color_at(tab, :apricot_terrace, beside_sprig(:musk_rose)) == won_cream
}

test "a visit has a crate for a box, no gold dots, and violet ones after four throws" {
  set_time_limit(3m)
  tab = open_game(stage: :gorge)
  tab.resize(1600, 1000)
  visit(tab, :brook)
  wait(500ms)
  side_of_box = Game(Progress(:brook)).pose().box.position + Vector(-21.5, 0.0)
  expect color_at(tab, :brook, side_of_box) == crate_buff

  tab.resize(1000, 640)
  (sure, listed) = (box_after(20, :brook, Aim(38, 92)), box_after(20, :brook, Aim(58, 100)))
  for throws in 1..=4 {
    fling(tab, 10, 30)
    expect verdict(tab) == "A miss."
    wait(1500ms)
    expect color_at(tab, :brook, sure) != dot_gold
    expect (color_at(tab, :brook, listed) == dot_violet) == (throws == 4)
  }
}
