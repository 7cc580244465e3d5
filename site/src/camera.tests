import ./art/voters { figures_at }
import ./helpers/games { after_a_missed_swing, sure_aim, thrown, visit_to }
import ./helpers/layout { laptop, phone, phone_on_its_side, tablet }
import ./helpers/polls { polls_at, villages, watch_poll }
import ./rules/aim { Aim }
import ./rules/flight { ring_reach }
import ./rules/pair { mule_radius, tick_seconds }
import ./rules/progress { Progress }
import ./rules/route { Stage }

fn is_shown(point: Vector, camera: Camera, screen: Vector) -> Bool {
  at = camera.to_screen(point, screen)
  0.0 < at.x < screen.x and 0.0 < at.y < screen.y
}

test "the pair and the ring stay in view throughout a good throw, on any shape of screen" {
  screen = each(Vector(1400.0, 500.0), Vector(370.0, 560.0))
  var game = Game(Progress(Stage.all[each(0..Int(Stage.hall))]))
  var camera = Camera(game, screen)
  game.throw(sure_aim(game.progress.stage))
  while game.phase is :flying(_) {
    expect is_shown(game.pose().mule.position, camera, screen)
    expect is_shown(game.pose().box.position, camera, screen)
    if game.course().ring is some(ring) { expect is_shown(ring, camera, screen) }
    game.tick()
    camera.follow(game, screen, tick_seconds)
  }
}

test "the camera keeps up with the bounce back from the last flight" {
  screen = Vector(1340.0, 570.0)
  var game = Game(Progress(:descent))
  var camera = Camera(game, screen)
  game.throw(Aim(45, 90))
  while game.phase is not :ready {
    expect is_shown(game.pose().mule.position, camera, screen)
    game.tick()
    camera.follow(game, screen, tick_seconds)
  }

  expect game.misses == 1
}

// Whether some of the mule shows all through a flight and any rebound.
fn is_mule_kept_in_sight(
  take game: Game,
  aim: Aim,
  screen: Vector = Vector(1340.0, 570.0),
) -> Bool {
  var camera = Camera(game, screen)
  game.throw(aim)
  while game.phase is :flying(_) | :rebounding(_) {
    game.tick()
    camera.follow(game, screen, tick_seconds)
    mule = Area.around([game.pose().mule.position]).grown(Vector(mule_radius, mule_radius))
    if not mule.overlaps(camera.shown(screen)) { return false }
  }

  true
}

test "the camera keeps up with the bounce back over the greatest peak" {
  expect is_mule_kept_in_sight(Game(Progress(:peak)), Aim(47, 98))
}

test "the mule stays in sight, all across a stage's throws" {
  set_time_limit(120s)
  stage = Stage.all[each(0..Int(Stage.hall))]
  for degrees in 0..=180 by 5 {
    for strength in 20..=100 by 20 {
      expect is_mule_kept_in_sight(Game(Progress(stage)), Aim(degrees, strength))
    }
  }
}

test "the mule is in the picture as the last voter votes" {
  watch_poll(thrown(:house_beyond, Aim(26, 70)), 1, game => {
    expect is_shown(game.pose().mule.position, Camera(game, laptop), laptop)
  })
}

// Whether all of the mule is in the picture, and its middle is clear of the border's rhododendrons.
fn is_mule_in_full_view(game: Game, camera: Camera, screen: Vector) -> Bool {
  mule = game.pose().mule
  at = camera.to_screen(mule.position, screen)
  from_corner = min(at.x, screen.x - at.x) + screen.y - at.y
  tips = [Vector(-68.0, 30.0), Vector(75.0, -85.0), Vector(120.0, 0.0), Vector(0.0, 60.0)]
  from_corner > 280.0 * min(screen.x / 1000.0, screen.y / 600.0)
    and tips.all(tip => is_shown(mule.position + tip.turned(mule.turn), camera, screen))
}

test "every poll shows the mule, and all its voters at a size that tells them apart" {
  set_time_limit(120s)
  village = each(villages)
  stature = Vector(0.0, 85.0)
  (screen, least_pixels) =
    each((laptop, 50.0), (tablet, 50.0), (phone, 32.0), (phone_on_its_side, 20.0))
  for poll in polls_at(village) {
    var game = copy poll, camera = Camera(poll, screen)
    while game.phase is :flying(_) | :dangling(_, _) and game.release() is none {
      if game.line_moved_at(village) > 0.5 {
        expect is_mule_in_full_view(game, camera, screen)
        expect stature.y * camera.scale(screen) >= least_pixels
        for voter in figures_at(village, game) {
          expect is_shown(voter.feet, camera, screen)
            and is_shown(voter.feet - stature, camera, screen)
        }
      }

      expect is_shown(game.pose().mule.position, camera, screen)
      for _ in 0..4 { game.tick() }
      camera.follow(game, screen, 4.0 * tick_seconds)
    }
  }
}

test "an upright phone shows the mule and the ring half as large again, until the village has voted" {
  stage = each(Stage.swallows_eave, Stage.last_barley)
  (waiting, voted) = (Game(Progress(stage)), after_a_missed_swing(stage))
  (near, whole) = (Camera(waiting, phone), Camera(voted, phone))
  ring = waiting.course().ring else panic("the stage has no ring")
  ledge = waiting.course().far_ledge else panic("the stage has no gorge")
  expect near.scale(phone) > 1.5 * whole.scale(phone) and near.scale(phone) > 0.26
  expect is_mule_in_full_view(waiting, near, phone)
    and is_shown(ring + Vector(ring_reach, 0.0), near, phone)
  expect is_shown(Vector(ledge.left + 200.0, ledge.y), whole, phone)
}

test "on an upright phone, the mule stays in the picture through a throw that skips the village" {
  (stage, aim) = each((Stage.swallows_eave, Aim(40, 100)), (Stage.last_barley, Aim(25, 100)))
  var game = Game(Progress(stage))
  var camera = Camera(game, phone)
  game.throw(aim)
  while game.phase is not :ready {
    game.tick()
    camera.follow(game, phone, tick_seconds)
    for side in [-mule_radius, mule_radius] {
      expect is_shown(game.pose().mule.position + Vector(side, 0.0), camera, phone)
    }
  }
}

test "the mule stays in sight over a village's gorge, before and after its poll" {
  set_time_limit(120s)
  stage = each(Stage.swallows_eave, Stage.last_barley)
  game = if each(false, true) { after_a_missed_swing(stage) } else { Game(Progress(stage)) }
  screen = each(phone, laptop)
  for degrees in 0..=180 by 5 {
    for strength in 20..=100 by 20 {
      expect is_mule_kept_in_sight(game, Aim(degrees, strength), screen: screen)
    }
  }
}

test "the mule stays in sight on a visit, there and back" {
  set_time_limit(120s)
  var visit = visit_to(Stage.all[each(0..Int(Stage.hall))])
  screen = each(phone, laptop)
  course = visit.game.course()
  var camera = Camera(visit.game, screen)
  for aim in [course.sure_aim, course.flower_spot?.aim] {
    visit.throw(aim else continue)
    while not visit.game.can_throw() {
      visit.tick()
      camera.follow(visit.game, screen, tick_seconds)
      expect is_shown(visit.game.pose().mule.position, camera, screen)
    }
  }
}
