// A sprig of each wildflower. Every one fits in a circle around the origin.
import browser
import math { tau }
import ../rules/vector { Vector }
import ../rules/wildflower { Wildflower }
import ./ink { Pen }

pub const radius = 50.0

const yellow = "#f7d13d"
const lilac = "#b99be0"
const magenta = "#d9519b"
const azure = "#4d8df0"
const leaf_green = "#7fae5c"

// Petals, pointing right from the middle of a flower.
const round_petal = "M0 0C6 -18 30 -21 31 0C30 21 6 18 0 0Z"
const heart_petal = "M0 0C8 -20 38 -22 28 0C38 22 8 20 0 0Z"
const pointed_petal = "M0 0Q18 -12 34 0Q18 12 0 0Z"
const ray = "M0 0Q30 -8 33 0Q30 8 0 0Z"

pub fn draw(pen: Pen, flower: Wildflower) {
  ink.rod(pen, Path2D("M0 0Q-3 24 2 45"), 2.2, leaf_green)
  for turn in [-0.55, -2.6] {
    ink.placed(pen, Vector(1.0, 40.0), () => draw_leaf(pen), turn: turn)
  }

  ink.placed(pen, Vector(0.0, -9.0), () => draw_head(pen, flower))
}

fn draw_head(pen: Pen, flower: Wildflower) {
  match flower {
    :musk_rose => draw_face(pen, 5, heart_petal, ink.snow, ink.gold)
    :balsam => draw_balsam(pen)
    :indigo => draw_spike(pen)
    :marigold => draw_face(pen, 6, round_petal, yellow, "#d9861f")
    :primula => draw_globe(pen)
    :cobra_lily => draw_cobra(pen)
    :clematis => draw_face(pen, 4, round_petal, ink.pink, yellow)
    :giant_lily => draw_trumpets(pen, [0.35, 2.8, -1.57], ink.snow, ink.crimson)
    :cinquefoil => draw_face(pen, 5, heart_petal, "#e0343f", "#4a1420")
    :aster => draw_face(pen, 18, ray, lilac, ink.gold)
    :cowslip => ink.placed(pen, Vector(0.0, -22.0), () => {
      draw_trumpets(pen, [0.5, 2.64, 1.57], yellow, "#b9861f")
    })
    :gentian => ink.placed(pen, Vector(0.0, 24.0), () => {
      draw_trumpets(pen, [-2.1, -1.04], azure, ink.snow)
    }, size: 1.35)
    :brahma_kamal => draw_lotus(pen)
    :edelweiss => {
      draw_whorl(pen, 6, pointed_petal, "#cfd8c8")
      pen.rotate(tau / 12.0)
      draw_face(pen, 6, pointed_petal, ink.snow, "#e3dc9a")
    }
  }
}

fn draw_leaf(pen: Pen) {
  ink.shape(pen, pointed_petal, leaf_green, width: 1.0)
  ink.line(pen, "M2 0H30M10 0l6 4M16 0l6 4M22 0l4 2", 0.6)
}

fn draw_whorl(pen: Pen, count: Int, petal: Str, color: Str) {
  for i in 0..count {
    ink.placed(
      pen,
      Vector {},
      () => {
        ink.shape(pen, petal, color, width: 1.0)
        ink.line(pen, "M8 0H22M9 -1L18 -3M9 1L18 3", 0.4)
      },
      turn: tau * (F64(i) / F64(count) - 0.25),
    )
  }
}

// An open flower, seen from the front.
fn draw_face(pen: Pen, count: Int, petal: Str, color: Str, eye: Str) {
  draw_whorl(pen, count, petal, color)
  for i in 0..9 {
    ink.solid(pen, ink.circle(Vector(8.0, 0.0).turned(tau * F64(i) / 9.0), 2.4), eye, width: 0.5)
  }

  ink.solid(pen, ink.circle(Vector {}, 5.5), eye, width: 0.7)
}

fn draw_floret(pen: Pen, at: Vector, color: Str) {
  ink.placed(pen, at, () => {
    ink.shape(
      pen,
      "M-3 -4C-8 -13 8 -13 3 -4C13 -9 13 6 4 2C11 12 -4 14 -1 5C-8 13 -15 -3 -3 -4Z",
      color,
      width: 0.7,
    )
    ink.fill(pen, ink.circle(Vector {}, 2.0), yellow)
  })
}

fn draw_globe(pen: Pen) {
  for (count, distance) in [(11, 21.0), (6, 11.0), (1, 0.0)] {
    for i in 0..count {
      draw_floret(pen, Vector(distance, 0.0).turned(tau * F64(i) / F64(count)), lilac)
    }
  }
}

fn draw_spike(pen: Pen) {
  for row in 0..6 {
    for turn in [-0.4, -2.74, -1.57] {
      ink.placed(
        pen,
        Vector(0.0, F64(row * 9 - 22)),
        () => {
          ink.shape(pen, round_petal, if row % 2 == 0 { magenta } else { ink.pink }, width: 1.6)
        },
        turn: turn,
        size: if turn == -1.57 { 0.4 } else { 0.3 + 0.1 * F64(row) },
      )
    }
  }
}

fn draw_trumpets(pen: Pen, turns: [F64], color: Str, stripe: Str) {
  for turn in turns {
    ink.placed(pen, Vector {}, () => {
      ink.shape(pen, "M0 -2Q20 -5 30 -17L31 -7L38 0L31 7L30 17Q20 5 0 2Z", color, width: 1.0)
      ink.line(pen, "M8 0H31M14 -2L27 -8M14 2L27 8", 1.1, color: stripe)
    }, turn: turn)
  }
}

fn draw_balsam(pen: Pen) {
  ink.shape(pen, "M4 -18C-22 -30 -34 -8 -28 6Q-38 14 -29 19Q-31 12 -22 12Q-8 18 6 10Z", magenta)
  ink.shape(pen, "M0 -10C-4 -38 30 -36 28 -10Q14 -18 0 -10Z", ink.pink)
  ink.shape(pen, "M2 -4C-8 24 10 34 16 16C26 34 42 14 26 -4Z", ink.pink)
  ink.shape(pen, "M2 -8Q14 -18 26 -8Q28 4 14 6Q0 4 2 -8Z", "#7d2436")
  ink.line(pen, "M14 -10V-3", 2.6, color: yellow)
  ink.line(pen, "M10 9L7 19M22 8L27 16M-6 -12Q-18 -10 -21 2M-5 -2Q-12 0 -14 8", 0.6)
}

fn draw_cobra(pen: Pen) {
  hood = Path2D("M-2 32Q-16 20 -12 0C-34 -22 -8 -42 12 -30Q30 -22 33 2Q24 -12 12 -10Q16 18 -2 32Z")
  ink.fill(pen, hood, "#9c3f6d")
  ink.inside(pen, hood, () => {
    for x in -12..12 by 6 {
      ink.line(pen, "M-2 32C{x} 0 {x * 3 - 8} -{34 - x} 30 -14", 1.8, color: "#e6efc4")
    }
  })

  ink.stroke(pen, hood, 1.3)
  ink.rod(pen, Path2D("M2 4Q2 -14 14 -4T26 22"), 1.6, yellow)
}

fn draw_lotus(pen: Pen) {
  ink.solid(pen, ink.circle(Vector(0.0, -12.0), 13.0), "#7b3f78")
  for turn in [-0.55, -2.6, -1.0, -2.15] {
    ink.placed(pen, Vector(0.0, 24.0), () => {
      ink.shape(pen, "M0 0Q14 -15 34 0Q14 15 0 0Z", "#eef2c0", width: 0.8)
      ink.line(pen, "M3 0H29M8 0L20 -5M8 0L20 5", 0.5, color: ink.green)
    }, turn: turn, size: 1.35)
  }
}
