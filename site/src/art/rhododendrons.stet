// Rhododendrons, far larger than life, as they always are on the packet.
import browser
import math { tau }
import ../rules/vector { Vector }
import ./ink { Pen }

pub table Variety | petal: Str | throat: Str {
  scarlet         | "#d33a4a"  | "#8c1830"
  rose            | "#f2a0ad"  | "#cf4a6c"
  ivory           | "#fdf3dc"  | "#eab06e"
}

// A truss of florets and its collar of leaves fit in a square of this size.
const truss_size = 300.0

// One painted truss of each variety, to be stamped wherever it's wanted.
pub type Trusses { sheets: List<Pen> }

pub fn Trusses.new() -> Trusses { Trusses { sheets: Variety.all.map(paint_truss) } }

pub fn Trusses.is_wiped(self) -> Bool { @sheets.any(ink.is_wiped) }

pub fn Trusses.stamp(self, pen: Pen, variety: Variety, at: Vector, width: F64) {
  sheet = @sheets[Int(variety)].canvas
  corner = -width / 2.0
  ink.placed(pen, at, () => pen.draw_image(sheet, corner, corner, width, width), turn: at.x + at.y)
}

fn paint_truss(variety: Variety) -> Pen {
  pen = ink.blank_sheet(truss_size, truss_size, 2.0)
  pen.translate(truss_size / 2.0, truss_size / 2.0)
  for i in 0..10 {
    color = if i < 5 { ink.green } else { "#4f8050" }
    turn = tau * (F64(i) / 5.0 + F64(i / 5) / 10.0) + 0.14 * F64(i * 7).sin()
    ink.placed(
      pen,
      Vector {},
      () => draw_leaf(pen, color),
      turn: turn,
      size: 1.0 - F64(i % 3) * 0.08,
    )
  }

  for (count, distance, size) in [(9, 54.0, 0.85), (5, 29.0, 0.95), (1, 2.0, 1.0)] {
    for i in 0..count {
      turn = tau * F64(i) / F64(count) + distance
      at = Vector(distance, 0.0).turned(turn)
      ink.placed(pen, at, () => draw_floret(pen, variety), turn: turn, size: size)
    }
  }

  pen
}

fn draw_leaf(pen: Pen, color: Str) {
  leaf = Path2D("M30 0C60 -28 118 -26 147 0C118 24 60 26 30 0Z")
  ink.fill(pen, leaf, color)
  ink.inside(pen, leaf, () => {
    for x in 30..146 by 3 { ink.line(pen, "M{x} 0l14 24", 0.7) }
    for x in 40..140 by 12 { ink.line(pen, "M{x} 0q6 -14 20 -22", 0.9, color: "#a9c27c") }
  })

  ink.line(pen, "M30 0H143", 1.8, color: "#c9d28c")
  ink.stroke(pen, leaf, 1.5)
}

fn draw_floret(pen: Pen, variety: Variety) {
  for _ in 0..5 {
    pen.rotate(tau / 5.0)
    ink.shape(
      pen,
      "M0 0C6 -14 17 -16 22 -9Q28 -7 27 0Q28 7 22 9C17 16 6 14 0 0Z",
      variety.petal,
      width: 1.0,
    )
    ink.line(pen, "M6 0H21M6 -2L17 -6M6 2L17 6", 0.9, color: variety.throat)
  }

  ink.fill(pen, ink.circle(Vector {}, 7.5), variety.throat)
  for i in 0..5 {
    tip = Vector(14.0, 0.0).turned(F64(i) * 0.4 - 0.8)
    ink.line(pen, "M0 0Q7 0 {tip.x} {tip.y}", 0.8, color: ink.snow)
    ink.solid(pen, ink.circle(tip, 1.5), ink.gold, width: 0.5)
  }
}
