import test_tabs { BrowserTab, css, wait }
import ./player { fling, open_game, pull_back }
import ./rules/aim { Aim }
import ./rules/flight { Flight }
import ./rules/game { Game }
import ./rules/progress { Progress }
import ./rules/route { Stage }

with test_tabs

const box_green = "1f6f6b"
const dot_red = "b8283e"
const dot_gold = "e2a930"

// The color that's drawn at a place in the mountains, while the mule waits at `stage`.
fn color_at(tab: BrowserTab, stage: Stage, place: Vector) -> Text {
  canvas = tab.bounding_box(css("canvas"))
  at = Camera(Game(Progress(stage))).to_screen(place, Vector(canvas.width, canvas.height))
  color = tab.color_at(css("canvas"), at.x, at.y)
  "{color.r.hex(2)}{color.g.hex(2)}{color.b.hex(2)}"
}

fn box_after(ticks: Int, stage: Stage, aim: Aim) -> Vector {
  var flight = Flight(Progress(stage), aim)
  for _ in 0..ticks { _ = flight.tick() }
  flight.pair.box.position
}

test "the box leaves the saddle when it's pulled, and is back there after a miss" {
  tab = open_game()
  tab.resize(1600, 1000)
  side_of_box = Vector(-21.5, -110.0)
  wait(500ms)
  expect color_at(tab, :apricot_terrace, side_of_box) == box_green
  pull_back(tab, 140, 90)
  wait(500ms)
  expect color_at(tab, :apricot_terrace, side_of_box) != box_green
  tab.pointer_up()
  wait(7s)
  expect color_at(tab, :apricot_terrace, side_of_box) == box_green
}

test "the red dots lie on the throw that's aimed, and the gold ones on the throw that's hinted" {
  tab = open_game(stage: :gorge)
  (aimed, hinted) = (box_after(40, :gorge, Aim(25, 70)), box_after(40, :gorge, Aim(50, 100)))
  expect color_at(tab, :gorge, aimed) != dot_red and color_at(tab, :gorge, hinted) != dot_gold
  for _ in 0..2 {
    fling(tab, 30, 55)
    wait(6s)
  }

  pull_back(tab, 25, 70)
  wait(500ms)
  expect color_at(tab, :gorge, aimed) == dot_red and color_at(tab, :gorge, hinted) == dot_gold
}
