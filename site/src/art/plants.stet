// What grows along the route: firs and rhododendron trees behind the path, trusses on the rocks
// below it, and a thicket in each gorge.
import browser
import random { Rng }
import ../area { Area }
import ../rules/land { Course, course_of, ground_at }
import ../rules/route { Stage }
import ../rules/vector { Vector }
import ./rhododendrons { Trusses, Variety }
import ./ink { Pen }
import ./rock

const plot_width = 130.0

// Calls `plant` for each plot of ground that could show in `area`. A plot always gets the same
// random numbers, so a plant looks the same on each tile that it crosses.
fn for_each_plot(area: Area, plant: fn(Vector, edit Rng)) {
  for x in rock.steps(area.left - 320.0, area.right + 100.0, plot_width) {
    var rng = random.new(x.to_int_clamped())
    plant(ground_at(x + rng.float() * plot_width * 0.7), edit rng)
  }
}

pub fn draw_behind_path(pen: Pen, trusses: Trusses, area: Area) {
  for_each_plot(area, (root, edit rng) => {
    is_level = (ground_at(root.x + 40.0).y - ground_at(root.x - 40.0).y).abs() < 30.0
    if not is_level or Stage.all.any(stage => is_in_the_way(root, stage)) { return }
    if root.y > rock.snow_line and rng.chance(0.45) {
      draw_tree(pen, trusses, root, edit rng)
    } else if root.y > -1500.0 and rng.chance(0.5) {
      ink.placed(pen, root, () => draw_fir(pen), size: 0.7 + 0.5 * rng.float())
    }
  })
}

// No tree crowds the mule, or hides a village or the hall.
fn is_in_the_way(root: Vector, stage: Stage) -> Bool {
  course = course_of(stage)
  clearing = if stage == :hall { 900.0 } else { 190.0 }
  if -190.0 < root.x - course.stand.x < clearing { return true }
  if course.far_ledge is some(ledge) and 0.0 < root.x - ledge.left < 280.0 { return true }
  course.ring is some(ring) and -40.0 < root.x - ring.x < 480.0 and root.y - ring.y < 330.0
}

pub fn draw_before_path(pen: Pen, trusses: Trusses, area: Area) {
  for_each_plot(area, (root, edit rng) => {
    if Stage.all.any(stage => is_gorge_floor(course_of(stage), root)) {
      for height in [110.0, 50.0, -20.0] {
        at = root + Vector(rng.float() * 90.0 - 45.0, -height)
        trusses.stamp(pen, any_variety(edit rng), at, 190.0 + 60.0 * rng.float())
      }
    } else if root.y > -1760.0 and rng.chance(0.5) {
      at = root + Vector(0.0, 115.0 + 50.0 * rng.float())
      trusses.stamp(pen, any_variety(edit rng), at, 130.0 + 70.0 * rng.float())
    }
  })
}

fn is_gorge_floor(course: Course, root: Vector) -> Bool {
  course.stand.x < root.x < course.next_stand.x and root.y > course.thicket_top()
}

fn any_variety(edit rng: Rng) -> Variety { Variety.all[rng.below(5) / 2] }

fn draw_tree(pen: Pen, trusses: Trusses, root: Vector, edit rng: Rng) {
  variety = any_variety(edit rng)
  tips = [Vector(0.0, -108.0), Vector(-44.0, -66.0), Vector(42.0, -58.0)]
  for tip in tips {
    ink.rod(pen, Path2D("M{root.x} {root.y + 8.0}q-8 -40 {tip.x} {tip.y}"), 6.0, ink.timber)
  }

  for tip in tips {
    trusses.stamp(pen, variety, root + tip, 100.0 + 24.0 * rng.float())
  }
}

fn draw_fir(pen: Pen) {
  ink.shape(pen, "M-4 12V-30H4V12Z", ink.timber)
  for tier in 0..6 {
    (y, reach) = (-18 - tier * 19, 38 - tier * 5)
    ink.shape(
      pen,
      "M0 {y - 38}Q-8 {y - 10} {-reach} {y}Q0 {y + 6} {reach} {y}Q8 {y - 10} 0 {y - 38}Z",
      "#4c7a5c",
    )
    for x in 3..reach by 4 { ink.line(pen, "M{x / 3} {y - 16}L{x} {y}", 0.7) }
  }
}
