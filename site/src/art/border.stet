// The printed border of the picture, with a spray of rhododendrons in each corner.
import browser
import ../rules/vector { Vector }
import ./rhododendrons { Trusses }
import ./ink { Pen }

pub fn paint(pixels: Vector, trusses: Trusses) -> Pen {
  unit = min(pixels.x / 1000.0, pixels.y / 600.0)
  (width, height) = (pixels.x / unit, pixels.y / unit)
  pen = ink.blank_sheet(width, height, unit)
  draw_left_corners(pen, height, trusses)
  pen.translate(width, 0)
  pen.scale(-1, 1)
  draw_left_corners(pen, height, trusses)
  pen
}

fn draw_left_corners(pen: Pen, height: F64, trusses: Trusses) {
  ink.shape(pen, "M-2 -2H210C90 6 6 70 -2 190Z", ink.green, width: 2.0)
  ink.line(pen, "M160 -2C70 10 10 60 -2 145", 1.6, color: ink.gold)
  trusses.stamp(pen, :rose, Vector(26.0, 24.0), 170.0)

  trusses.stamp(pen, :ivory, Vector(-4.0, height - 118.0), 170.0)
  trusses.stamp(pen, :rose, Vector(135.0, height + 4.0), 190.0)
  trusses.stamp(pen, :scarlet, Vector(36.0, height - 26.0), 260.0)
}
