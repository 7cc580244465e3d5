// The stages' surveys, laid end to end to make one mountain range.
import ./aim { Aim }
import ./route { Stage }
import ./survey { survey_of }
import ./vector { Vector }

// Every ledge is level for at least this far past the place where the mule stands.
const ledge_margin = 130.0

pub data Ledge { left: F64, right: F64, y: F64 }

// Where a stage's wildflower grows, a throw that wins it, and whether that throw leaves it to the
// mule.
pub data WildflowerSpot { center: Vector, radius: F64, aim: Aim, is_for_mule: Bool }

pub data Course {
  stand: Vector,
  next_stand: Vector,
  ground: List<Vector>,
  ring: Vector?,
  far_ledge: Ledge?,
  sure_aim: Aim?,
  flower_spot: WildflowerSpot?,
}

const courses = lay_out()

// The outline of the ground, from left to right. It never overhangs.
pub const outline: List<Vector> = [
  Vector(-4000.0, 120.0),
  Vector(-700.0, 40.0),
  Vector(-200.0, 0.0),
  Vector {},
] + courses.flat_map(course => course.ground)

fn lay_out() -> List<Course> {
  var laid = List<Course>(), stand = Vector {}
  for stage in Stage.all {
    survey = survey_of(stage)
    ground = survey.ground.map(point => placed(stand, point))
    next_stand = ground.last() else panic("a stage has no ground")
    ring = survey.ring.map(point => placed(stand, point))

    // If no gorge follows, the path beyond the ledge is just as safe to land on.
    overrun = if survey_of(stage.next()).far_edge is none { 800.0 } else { ledge_margin }
    far_ledge = survey.far_edge.map(edge => Ledge {
      left: stand.x + F64(edge),
      right: next_stand.x + overrun,
      y: next_stand.y,
    })

    flower_spot = survey.flower_spot.map(surveyed => WildflowerSpot {
      center: placed(stand, surveyed.center),
      radius: F64(surveyed.radius),
      aim: surveyed.aim,
      is_for_mule: surveyed.is_for_mule,
    })

    sure_aim = survey.sure_aim
    laid.push(Course { stand, next_stand, ground, ring, far_ledge, sure_aim, flower_spot })
    stand = next_stand
  }

  laid
}

fn placed(stand: Vector, point: (Int, Int)) -> Vector {
  stand + Vector(F64(point.0), -F64(point.1))
}

pub fn course_of(stage: Stage) -> read Course { courses[Int(stage)] }

// Every gorge has a springy thicket of rhododendrons at the bottom.
pub fn Course.thicket_top(self) -> F64 { max(@stand.y, @next_stand.y) + 230.0 }

// The position in `outline` of the point that ends the stretch of ground at x.
fn stretch_at(x: F64) -> Int {
  outline.partition_point(point => point.x < x).clamp(1, outline.size - 1)
}

pub fn ground_at(x: F64) -> Vector {
  end = stretch_at(x)
  (from, to) = (outline[end - 1], outline[end])
  from.toward(to, (x - from.x) / (to.x - from.x))
}

// The y of the highest ground from `left` to `right`.
pub fn summit_between(left: F64, right: F64) -> F64 {
  var summit = min(ground_at(left).y, ground_at(right).y)
  for point in outline[stretch_at(left)..stretch_at(right)] { summit = min(summit, point.y) }
  summit
}

// `normal` points out of the ground.
pub data Contact { point: Vector, normal: Vector }

// Where a ball touches the ground, if it does.
pub fn contact_of(center: Vector, radius: F64) -> Contact? {
  below = ground_at(center.x)
  var point = below
  for end in stretch_at(center.x - radius)..=stretch_at(center.x + radius) {
    candidate = nearest_between(outline[end - 1], outline[end], center)
    if (center - candidate).length() < (center - point).length() { point = candidate }
  }

  away = center - point
  if center.y > below.y { return Contact { point, normal: away.direction() * -1.0 } }
  if away.length() > radius { return none }
  Contact { point, normal: away.direction() }
}

fn nearest_between(from: Vector, to: Vector, point: Vector) -> Vector {
  along = to - from
  from.toward(to, ((point - from).dot(along) / along.dot(along)).clamp(0.0, 1.0))
}

pub fn Ledge.has(self, point: Vector) -> Bool { @left <= point.x <= @right }
