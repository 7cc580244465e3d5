// An upright rectangle of the landscape.
import ./rules/vector { Vector }

pub data Area { left: F64, top: F64, right: F64, bottom: F64 }

pub fn Area.around(points: [Vector]) -> Area {
  require points.size > 0

  var low = points[0], high = points[0]
  for point in points {
    low = Vector(min(low.x, point.x), min(low.y, point.y))
    high = Vector(max(high.x, point.x), max(high.y, point.y))
  }

  Area { left: low.x, top: low.y, right: high.x, bottom: high.y }
}

pub fn Area.center(self) -> Vector { Vector(@left + @right, @top + @bottom) / 2.0 }
pub fn Area.extent(self) -> Vector { Vector(@right - @left, @bottom - @top) }

pub fn Area.grown(self, margin: Vector) -> Area {
  Area.around([Vector(@left, @top) - margin, Vector(@right, @bottom) + margin])
}

pub fn Area.overlaps(self, other: Area) -> Bool {
  @left < other.right and other.left < @right and @top < other.bottom and other.top < @bottom
}
