import ../area { Area }
import ../camera { Camera }
import ../polls { villages }
import ../rules/flight { ring_reach }
import ../rules/progress { Progress }
import ../rules/wildflower { spot_of }
import ./voters { figures_at }

fn area_of(flower: Wildflower) -> Area {
  spot = spot_of(flower)
  Area.around([spot.center]).grown(Vector(spot.radius, spot.radius))
}

test "each flower is seen whole from its ledge, clear of the border, and isn't small on a phone" {
  flower = each(Wildflower.all)

  // The canvas in windows of 390 by 800, 800 by 360, 667 by 375 and 1366 by 768.
  screen =
    each(Vector(378.0, 555.0), Vector(788.0, 208.0), Vector(655.0, 223.0), Vector(1334.0, 571.0))
  camera = Camera(Game(Progress(flower.stage)), screen)
  spot = spot_of(flower)
  (at, radius) = (camera.to_screen(spot.center, screen), spot.radius * camera.scale(screen))
  from_corner = min(at.x, screen.x - at.x) + min(at.y, screen.y - at.y)
  expect radius > 11.0
  expect radius < at.x < screen.x - radius and radius < at.y < screen.y - radius
  expect from_corner - radius > 280.0 * min(screen.x / 1000.0, screen.y / 600.0)
}

test "no flower is near a line of voters, or a ring" {
  (flower, village) = (each(Wildflower.all), each(villages))
  for voter in figures_at(village, Game(Progress(village))) {
    expect not Area.around([voter.feet]).grown(Vector(70.0, 100.0)).overlaps(area_of(flower))
  }

  ring = course_of(village).ring else panic("the village has no ring")
  expect (ring - spot_of(flower).center).length() > spot_of(flower).radius + ring_reach
}
