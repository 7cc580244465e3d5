// Which part of the mountains is shown.
import ./area { Area }
import ./art/voters
import ./rules/game { Game }
import ./rules/land { Course }
import ./rules/moves { Leap, swing_ticks }
import ./rules/pair { Pair }
import ./rules/vector { Vector }

// At least `extent` is shown around `center`, whatever the shape of the window.
pub data Camera { center: Vector, extent: Vector }

// The view that suits what's happening.
pub fn Camera.new(game: Game, screen: Vector) -> Camera {
  area =
    around_poll(game) else Area.around(points_to_show(game, screen)).grown(Vector(250.0, 130.0))
  Camera { center: area.center(), extent: area.extent() }
}

pub fn Camera.follow(edit self, game: Game, screen: Vector, seconds: F64) {
  wanted = Camera(game, screen)
  share = 1.0 - (-3.5 * seconds).exp()
  @center = @center.toward(wanted.center, share)
  @extent = @extent.toward(wanted.extent, share)
}

pub fn Camera.scale(self, screen: Vector) -> F64 { min(screen.x / @extent.x, screen.y / @extent.y) }

// A tall screen has height to spare, and most of that goes to the sky.
fn Camera.middle_of(self, screen: Vector) -> Vector {
  @center - Vector(0.0, 0.33 * (screen.y / @scale(screen) - @extent.y))
}

pub fn Camera.to_screen(self, point: Vector, screen: Vector) -> Vector {
  (point - @middle_of(screen)) * @scale(screen) + screen / 2.0
}

pub fn Camera.shown(self, screen: Vector) -> Area {
  Area.around([@middle_of(screen)]).grown(screen / (2.0 * @scale(screen)))
}

// A poll is framed closely, so that the voters are as large as they can be with the mule in sight.
fn around_poll(game: Game) -> Area? {
  if game.phase is not :dangling(_, _) { return none }
  ring = try game.course().ring

  // The margin keeps the mule clear of the border's rhododendrons, and the line needs less of it.
  var points: List<Vector> = [
    game.pose().mule.position,
    ring + Vector(180.0, 0.0),
    voters.back_of_line(game.progress.stage, ring) - Vector(110.0, 0.0),
  ]
  if game.course().far_ledge is not none {
    if not game.progress.has_voters_waiting() { return none }
    for quarter in 0..=2 {
      points.push(moves.swing(ring, quarter * swing_ticks / 4).mule.position)
    }
  }

  Area.around(points).grown(Vector(170.0, 110.0))
}

fn points_to_show(game: Game, screen: Vector) -> List<Vector> {
  (course, pair) = (game.course(), game.pose())
  mule = pair.mule.position
  if game.progress.stage == :hall {
    return [mule, course.stand + Vector(450.0, -400.0), course.stand - Vector(150.0, 0.0)]
  }

  // The last flight is too long to show at once.
  if game.progress.stage == :descent and game.phase is not :plodding(_, _) {
    middle = Area.around(ahead_of(pair)).center()
    lowest = min(middle.y + 450.0, course.thicket_top())
    return [Vector(middle.x - 350.0, lowest - 900.0), Vector(middle.x + 900.0, lowest)]
  }

  // A narrow screen leaves out the far side of a gorge until it counts.
  is_narrow = screen.x < 1.25 * screen.y
  marks = if is_narrow and course.far_ledge is not none and game.progress.has_voters_waiting() {
    near_side(course)
  } else {
    landmarks(course)
  }

  match game.phase {
    :plodding(_, _) => [mule + Vector(-200.0, 70.0), mule + Vector(500.0, -380.0)]
    // A rebound arcs over any peak that's in the way, which its velocity doesn't show.
    :rebounding(leap) => {
      later =
        moves.rebound(Leap { ..leap, share: min(leap.share + 0.25, 1.0) }, game.progress.stage)
      marks + ahead_of(pair) + [later.box.position]
    }
    else => marks + ahead_of(pair)
  }
}

// The camera lags, so it looks at where the pair are about to be.
fn ahead_of(pair: Pair) -> List<Vector> {
  lead = (pair.mule.velocity + pair.box.velocity) * 0.12
  [pair.mule.position + lead, pair.box.position + lead]
}

fn near_side(course: Course) -> List<Vector> {
  ring = course.ring else panic("a stage that has voters has no ring")
  [course.stand + Vector(0.0, 260.0), ring - Vector(0.0, 60.0)]
}

fn landmarks(course: Course) -> List<Vector> {
  var points: List<Vector> = [
    course.stand + Vector(-60.0, -20.0),
    course.stand - Vector(0.0, 340.0),
  ]
  if course.ring is some(ring) { points.push(ring + Vector(300.0, -60.0)) }
  if course.far_ledge is some(ledge) {
    points.push(course.stand + Vector(0.0, 170.0))
    points.push(Vector(ledge.left + 200.0, ledge.y - 120.0))
    points.extend(course.ground.filter(point => point.y < ledge.y))
  }

  points
}
