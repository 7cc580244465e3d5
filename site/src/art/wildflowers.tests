import ../area { Area }
import ../camera { Camera }
import ../helpers/games { spot_of }
import ../helpers/layout { laptop, phone, phone_on_its_side, small_phone_on_its_side }
import ../helpers/polls { villages }
import ../rules/flight { ring_reach }
import ../rules/progress { Progress }
import ./voters { figures_at }

fn area_of(flower: Wildflower) -> Area {
  spot = spot_of(flower)
  Area.around([spot.center]).grown(Vector(spot.radius, spot.radius))
}

test "each flower is seen whole from its ledge, clear of the border, and isn't small on a phone" {
  flower = each(Wildflower.all)
  screen = each(phone, phone_on_its_side, small_phone_on_its_side, laptop)
  camera = Camera(Game(Progress(flower.stage)), screen)
  spot = spot_of(flower)
  (at, radius) = (camera.to_screen(spot.center, screen), spot.radius * camera.scale(screen))
  from_corner = min(at.x, screen.x - at.x) + min(at.y, screen.y - at.y)
  expect radius > 11.0
  expect radius < at.x < screen.x - radius and radius < at.y < screen.y - radius
  expect from_corner - radius > 280.0 * min(screen.x / 1000.0, screen.y / 600.0)
}

test "no flower is near a line of voters, or a ring" {
  (flower, village) = (each(Wildflower.all), each(villages))
  for voter in figures_at(village, Game(Progress(village))) {
    expect not Area.around([voter.feet]).grown(Vector(70.0, 100.0)).overlaps(area_of(flower))
  }

  ring = course_of(village).ring else panic("the village has no ring")
  expect (ring - spot_of(flower).center).length() > spot_of(flower).radius + ring_reach
}
