import ../helpers/layout { laptop }
import ../rules/aim { Aim }
import ../rules/progress { Progress }
import ../rules/route { Stage }

test "the hall is shown whole, and clear of the mule, on any shape of screen" {
  screen = Vector(each(308.0, 378.0, 788.0, 1334.0, 2500.0), each(176.0, 310.0, 571.0, 1100.0))
  game = Game(Progress(:descent))
  camera = Camera(game, screen)
  lens = Spyglass.during(game, camera, screen) else panic("the hall isn't shown")
  arrowhead = lens.center + lens.bearing * lens.radius * 500.0 / field
  nose = camera.to_screen(game.pose().mule.position + Vector(120.0, 0.0), screen)
  expect 0.0 < nose.x < lens.center.x - lens.radius and arrowhead.x < screen.x
  expect lens.radius < lens.center.y < screen.y - lens.radius
  expect (camera.to_screen(doorstep, screen) - lens.center).direction().dot(lens.bearing) > 0.9999
}

test "the spyglass is shown only while the pair wait on the last ledge" (stage: Stage) {
  screen = laptop
  var game = Game(Progress(stage))
  expect (Spyglass.during(game, Camera(game, screen), screen) is not none) == (stage == :descent)
  game.throw(Aim(28, 100))
  expect Spyglass.during(game, Camera(game, screen), screen) is none
}
