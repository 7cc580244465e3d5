import ./polls { thrown, watch_poll }
import ./rules/aim { Aim }
import ./rules/pair { mule_radius }
import ./rules/progress { Progress }
import ./rules/route { Stage }

fn is_shown(point: Vector, camera: Camera, screen: Vector) -> Bool {
  at = camera.to_screen(point, screen)
  0.0 < at.x < screen.x and 0.0 < at.y < screen.y
}

test "the pair and the ring stay in view throughout a good throw, on any shape of screen" {
  screen = each(Vector(1400.0, 500.0), Vector(370.0, 560.0))
  var game = Game(Progress(Stage.all[each(0..Int(Stage.hall))]))
  var camera = Camera(game)
  game.throw(game.course().sure_aim else panic("the stage has no throw"))
  while game.phase is :flying(_) {
    expect is_shown(game.pose().mule.position, camera, screen)
    expect is_shown(game.pose().box.position, camera, screen)
    if game.course().ring is some(ring) { expect is_shown(ring, camera, screen) }
    game.tick()
    camera.follow(game, 1.0 / 120.0)
  }
}

test "the camera keeps up with the bounce back from the last flight" {
  var game = Game(Progress(:descent))
  var camera = Camera(game)
  game.throw(Aim(45, 90))
  while game.phase is not :ready {
    expect is_shown(game.pose().mule.position, camera, Vector(1340.0, 570.0))
    game.tick()
    camera.follow(game, 1.0 / 120.0)
  }

  expect game.misses == 1
}

// Whether some of the mule shows on a wide screen, all through a flight and any rebound.
fn is_mule_kept_in_sight(stage: Stage, aim: Aim) -> Bool {
  var game = Game(Progress(stage))
  var camera = Camera(game)
  game.throw(aim)
  while game.phase is :flying(_) | :rebounding(_) {
    game.tick()
    camera.follow(game, 1.0 / 120.0)
    mule = Area.around([game.pose().mule.position]).grown(Vector(mule_radius, mule_radius))
    if not mule.overlaps(camera.shown(Vector(1340.0, 570.0))) { return false }
  }

  true
}

test "the camera keeps up with the bounce back over the greatest peak" {
  expect is_mule_kept_in_sight(:peak, Aim(47, 98))
}

test "the mule stays in sight, all across a stage's throws" {
  set_time_limit(120s)
  stage = Stage.all[each(0..Int(Stage.hall))]
  for degrees in 0..=180 by 5 {
    for strength in 20..=100 by 20 { expect is_mule_kept_in_sight(stage, Aim(degrees, strength)) }
  }
}

test "the mule is in the picture as the last voter votes" {
  watch_poll(thrown(:house_beyond, Aim(26, 70)), 1, game => {
    expect is_shown(game.pose().mule.position, Camera(game), Vector(1334.0, 571.0))
  })
}
