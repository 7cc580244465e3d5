// The packet's few inks, and the strokes that all the pictures are made of.
import browser
import math { tau }
import ../rules/vector { Vector }

pub type Pen = CanvasRenderingContext2D

pub const black = "#262a35"
pub const paper = "#f4e8c9"
pub const snow = "#fdf9ec"
pub const blue = "#41678c"
pub const pale_blue = "#c3d5dc"
pub const green = "#2f5d43"
pub const meadow = "#8fa654"
pub const crimson = "#b8283e"
pub const pink = "#ee93a2"
pub const gold = "#e2a930"
pub const timber = "#7a4a2c"

// A canvas off the screen, for a picture that's painted once and shown often.
pub fn blank_sheet(width: F64, height: F64, resolution: F64) -> Pen {
  canvas = document.create_element("canvas")
  canvas.width = (width * resolution).ceil()
  canvas.height = (height * resolution).ceil()
  pen = canvas.get_context("2d") else panic("the browser has no 2D canvas")
  pen.scale(resolution, resolution)
  pen.image_smoothing_quality = :medium
  round_the_nib(pen)
  pen
}

// A restart of the browser's graphics wipes every canvas, and gives its pen a pointed nib again.
// That's still there to be seen in a tab that was hidden, and needs no listener on each sheet.
pub fn is_wiped(sheet: Pen) -> Bool { sheet.line_join != :round }

pub fn round_the_nib(pen: Pen) {
  pen.line_join = :round
  pen.line_cap = :round
}

// Draws with the origin moved to `at`, and then puts the pen back as it was.
pub fn placed(pen: Pen, at: Vector, draw: fn(), turn: F64 = 0.0, size: F64 = 1.0) {
  pen.save()
  pen.translate(at.x, at.y)
  pen.rotate(turn)
  pen.scale(size, size)
  draw()
  pen.restore()
}

pub fn inside(pen: Pen, path: Path2D, draw: fn()) {
  pen.save()
  pen.clip(path)
  draw()
  pen.restore()
}

pub fn path_through(points: [Vector]) -> Path2D {
  path = Path2D()
  for point in points { path.line_to(point.x, point.y) }
  path
}

pub fn add_line(path: Path2D, from: Vector, to: Vector) {
  path.move_to(from.x, from.y)
  path.line_to(to.x, to.y)
}

pub fn circle(center: Vector, radius: F64) -> Path2D {
  path = Path2D()
  path.arc(center.x, center.y, radius, 0, tau)
  path
}

pub fn fill(pen: Pen, path: Path2D, color: Str) {
  pen.fill_style = color
  pen.fill(path)
}

pub fn stroke(pen: Pen, path: Path2D, width: F64, color: Str = black) {
  pen.stroke_style = color
  pen.line_width = width
  pen.stroke(path)
}

// A flat color with a black outline.
pub fn solid(pen: Pen, path: Path2D, color: Str, width: F64 = 1.3) {
  fill(pen, path, color)
  stroke(pen, path, width)
}

// `shape` and `line` take an outline in the notation of SVG paths.
pub fn shape(pen: Pen, outline: Str, color: Str, width: F64 = 1.3) {
  solid(pen, Path2D(outline), color, width: width)
}

pub fn line(pen: Pen, outline: Str, width: F64, color: Str = black) {
  stroke(pen, Path2D(outline), width, color: color)
}

// A thick line with a black edge, such as a pole, a rope or a leg.
pub fn rod(pen: Pen, path: Path2D, width: F64, color: Str) {
  stroke(pen, path, width + 2.2)
  stroke(pen, path, width, color: color)
}

pub fn letter(pen: Pen, words: Str, at: Vector, size: F64, color: Str = black) {
  pen.font = "bold {size}px Georgia, 'Liberation Serif', serif"
  pen.text_align = :center
  pen.text_baseline = :middle
  pen.fill_style = color
  pen.fill_text(words, at.x, at.y)
}
