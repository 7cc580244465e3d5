// The sky and the distant ranges, which slide past more slowly than the path does.
import browser
import math { tau }
import random
import ../camera { Camera }
import ../rules/vector { Vector }
import ./ink { Pen }
import ./snows { Tint }

// The backdrop is painted this high, and scaled to the window. Each range repeats.
const height = 700.0
const range_width = 2200.0

pub type Backdrop { sky: Pen, far_range: Pen, near_range: Pen }

pub fn Backdrop.new(pixels: Vector) -> Backdrop {
  resolution = pixels.y / height
  Backdrop {
    sky: paint_sky(pixels.x / resolution, resolution),
    far_range: paint_range(resolution, snows.snowy, 170.0, 1.0, 9),
    near_range: paint_range(resolution, snows.wooded, 420.0, 1.9, 7),
  }
}

pub fn Backdrop.is_wiped(self) -> Bool { [@sky, @far_range, @near_range].any(ink.is_wiped) }

// The pen has to be measuring in the canvas's own pixels.
pub fn Backdrop.draw(self, pen: Pen, camera: Camera, seconds: F64) {
  unit = F64(pen.canvas.height) / height
  climb = max(0.0, -camera.center.y) * unit
  pen.draw_image(@sky.canvas, 0, 0)
  ink.placed(
    pen,
    Vector {},
    () => draw_clouds(pen, camera.center.x * 0.04 + seconds * 4.0),
    size: unit,
  )
  draw_repeating(pen, @far_range, camera.center.x * 0.08 * unit, climb * 0.07)
  draw_repeating(pen, @near_range, camera.center.x * 0.2 * unit, climb * 0.15)
}

fn draw_repeating(pen: Pen, range: Pen, travel: F64, drop: F64) {
  width = F64(range.canvas.width)
  var x = -travel.floor_mod(width).round()
  while x < F64(pen.canvas.width) {
    pen.draw_image(range.canvas, x, drop.round())
    x += width
  }
}

fn paint_sky(width: F64, resolution: F64) -> Pen {
  pen = ink.blank_sheet(width, height, resolution)
  wash = pen.create_linear_gradient(0, 0, 0, height)
  wash.add_color_stop(0, "#7fb5b4")
  wash.add_color_stop(0.42, "#d9dfbd")
  wash.add_color_stop(0.7, "#f6d59c")
  pen.fill_style = wash
  pen.fill_rect(0, 0, width + 1.0, height + 1.0)

  for y in 0..400 by 4 {
    ink.line(pen, "M0 {y}H{width}", 0.9 - F64(y) / 460.0, color: "rgb(50 110 125 / 0.5)")
  }

  ink.placed(pen, Vector(width * 0.3, 190.0), () => draw_sun(pen))
  pen
}

fn draw_sun(pen: Pen) {
  for _ in 0..28 {
    pen.rotate(tau / 28.0)
    ink.fill(pen, Path2D("M0 0L2400 -120V120Z"), "rgb(255 244 205 / 0.2)")
    ink.line(pen, "M54 0H76M55 6L64 7", 1.2, color: "#c98a2a")
  }

  ink.fill(pen, ink.circle(Vector {}, 46.0), "#f5cc62")
  for radius in [46.0, 41.0] {
    ink.stroke(pen, ink.circle(Vector {}, radius), 1.0, color: "#c98a2a")
  }
}

fn draw_clouds(pen: Pen, travel: F64) {
  for i in 0..7 {
    at = Vector((F64(i) * 530.0 + 330.0 - travel).floor_mod(3710.0) - 200.0, F64(90 + i * 67 % 150))
    ink.placed(pen, at, () => draw_cloud(pen), size: 0.7 + F64(i % 3) * 0.2)
  }
}

fn draw_cloud(pen: Pen) {
  outline = Path2D(
    "M-120 16Q-85 12 -68 2A20 20 0 0 1 -36 -16A28 28 0 0 1 18 -22A21 21 0 0 1 54 -2Q80 12 125 12Q70 26 20 20Q-50 28 -120 16Z"
  )
  ink.fill(pen, outline, ink.snow)
  ink.stroke(pen, outline, 1.1, color: ink.blue)
  ink.line(
    pen,
    "M-36 -16C-20 -4 -34 12 -44 3Q-47 -4 -39 -4M18 -22C26 0 0 12 -9 -2Q-11 -14 2 -12",
    1.0,
    color: ink.blue,
  )
  ink.line(pen, "M54 -2C50 12 32 10 35 1M-70 16H-10M5 15H66", 0.7, color: ink.blue)
}

// `breadth` is a mountain's half width for each unit of its height.
fn paint_range(resolution: F64, tint: Tint, skyline: F64, breadth: F64, count: Int) -> Pen {
  pen = ink.blank_sheet(range_width, height, resolution)
  var rng = random.new(count)
  for i in 0..count {
    x = (F64(i * 5 % count) + rng.float() * 0.5) * range_width / F64(count)
    y = skyline + rng.float() * (height - skyline) * 0.3
    for shift in [-range_width, 0.0, range_width] {
      snows.draw_massif(pen, Vector(x + shift, y), Vector(breadth, 1.0) * (height - y), tint, i)
    }
  }

  mist = pen.create_linear_gradient(0, skyline, 0, height)
  mist.add_color_stop(0.3, "rgb(240 228 196 / 0)")
  mist.add_color_stop(1, "rgb(240 228 196 / 0.8)")
  pen.global_composite_operation = :source_atop
  pen.fill_style = mist
  pen.fill_rect(0, 0, range_width + 1.0, height + 1.0)
  pen
}
