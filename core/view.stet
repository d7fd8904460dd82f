// The two ways in which a map says what it's showing.

import ./rect { Badge, Rect }
import ./world { Point }

pub data Viewport { center: Point, zoom: F64, width: F64, height: F64 }

pub data Bounds { west: F64, south: F64, east: F64, north: F64 }

// Pixels to the right and down.
pub data Offset { x: F64, y: F64 }

pub fn Viewport.is_valid(self) -> Bool {
  @center.is_valid() and 0.0 <= @width < F64.infinity() and 0.0 <= @height < F64.infinity()
}

pub fn viewport_area(viewport: Viewport, tile_size: Int) -> Rect {
  screen = Badge { width: viewport.width, height: viewport.height }
  rect.footprint(
    world.project(viewport.center),
    screen,
    world.units_per_pixel(viewport.zoom, tile_size),
  )
}

// Where a point is, from the top left corner, in the copy of the world that's nearest the center.
pub fn to_screen(point: Point, viewport: Viewport, tile_size: Int) -> Offset {
  center = world.project(viewport.center)
  spot = world.project(point)
  units_per_pixel = world.units_per_pixel(viewport.zoom, tile_size)
  Offset {
    x: viewport.width / 2.0 + F64(center.east_to(spot)) / units_per_pixel,
    y: viewport.height / 2.0 + F64(spot.y - center.y) / units_per_pixel,
  }
}

pub fn Bounds.is_valid(self) -> Bool {
  -90.0 <= @south <= @north <= 90.0 and (@east - @west).is_finite()
}

// Some maps write a view across the date line as 170 to -170, and others as 170 to 190.
pub fn bounds_area(bounds: Bounds) -> Rect {
  turns = (bounds.east - bounds.west) / 360.0
  share = if turns < 0.0 { turns - turns.floor() } else { min(turns, 1.0) }
  width = (share * F64(world.size)).ceil().to_int() else panic("a share is from 0 to 1")
  corner = world.project(Point { latitude: bounds.north, longitude: bounds.west })
  bottom = world.project(Point { latitude: bounds.south, longitude: bounds.west }).y
  Rect { left: corner.x, top: corner.y, right: corner.x + width, bottom }
}
