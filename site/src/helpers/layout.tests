// Sizes and boxes, for the tests of what fits where.
import test_tabs { BoundingBox, BrowserTab, css }
import ../rules/vector { Vector }

// The canvas in a window of each of these sizes.
pub const laptop = Vector(1334.0, 571.0)                  // 1366 by 768
pub const tablet = Vector(888.0, 648.0)                   // 900 by 800
pub const phone = Vector(378.0, 555.0)                    // 390 by 800
pub const phone_on_its_side = Vector(788.0, 208.0)        // 800 by 360
pub const small_phone_on_its_side = Vector(655.0, 223.0)  // 667 by 375

pub fn canvas_size(tab: BrowserTab) -> Vector {
  canvas = tab.bounding_box(css("canvas"))
  Vector(canvas.width, canvas.height)
}

pub fn window_of(width: Int, height: Int) -> BoundingBox {
  BoundingBox { x: 0.0, y: 0.0, width: F64(width), height: F64(height) }
}

pub fn is_within(inner: BoundingBox, outer: BoundingBox) -> Bool {
  outer.x <= inner.x <= outer.x + outer.width - inner.width
    and outer.y <= inner.y <= outer.y + outer.height - inner.height
}
