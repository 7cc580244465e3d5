// Everything in the landscape that stays still. It's costly to engrave, so it's painted onto square
// tiles as they come into view, and each is kept until it's well out of sight.
import browser
import ../area { Area }
import ../camera { Camera }
import ../rules/land { course_of }
import ../rules/route { Stage }
import ../rules/vector { Vector }
import ./rhododendrons { Trusses }
import ./hall
import ./ink { Pen }
import ./plants
import ./rock
import ./village

const tile_size = 384.0

pub type Scenery { trusses: Trusses, resolution: F64, tiles: Map<(Int, Int), Pen> = Map() }

pub fn Scenery.new(pixels: Vector, take trusses: Trusses) -> Scenery {
  // Steps of a quarter make a tile a whole number of pixels.
  Scenery { trusses, resolution: ((pixels.x / 200.0).round() / 4.0).clamp(1.0, 2.5) }
}

pub fn Scenery.is_wiped(self) -> Bool {
  @trusses.is_wiped() or @tiles.any((_, tile) => ink.is_wiped(tile))
}

// The pen has to be measuring in the canvas's own pixels, so that tiles can meet without a seam.
pub fn Scenery.draw(edit self, pen: Pen, camera: Camera, pixels: Vector) {
  shown = camera.shown(pixels)
  for column in tile_at(shown.left)..=tile_at(shown.right) {
    for row in tile_at(shown.top)..=tile_at(shown.bottom) {
      area = area_of((column, row))
      tile = @tiles.get((column, row)) else @paint(area)
      @tiles[(column, row)] = tile
      from = camera.to_screen(Vector(area.left, area.top), pixels)
      to = camera.to_screen(Vector(area.right, area.bottom), pixels)
      (x, y) = (from.x.round(), from.y.round())
      pen.draw_image(tile.canvas, x, y, to.x.round() - x, to.y.round() - y)
    }
  }

  kept = shown.grown(Vector(2.0, 1.0) * tile_size)
  @tiles.retain((place, _) => area_of(place).overlaps(kept))
}

fn tile_at(distance: F64) -> Int { (distance / tile_size).floor().to_int_clamped() }

fn area_of(place: (Int, Int)) -> Area {
  corner = Vector(F64(place.0), F64(place.1)) * tile_size
  Area.around([corner, corner + Vector(tile_size, tile_size)])
}

fn Scenery.paint(self, area: Area) -> Pen {
  pen = ink.blank_sheet(tile_size, tile_size, @resolution)
  pen.translate(-area.left, -area.top)
  for stage in Stage.all {
    if course_of(stage).ring is some(ring) { village.draw(pen, stage, ring, @trusses, area) }
  }

  hall.draw(pen, area)
  plants.draw_behind_path(pen, @trusses, area)
  rock.draw_ground(pen, area)
  plants.draw_before_path(pen, @trusses, area)
  pen
}
