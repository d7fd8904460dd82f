// The two ways in which a map says what it's showing.

import ./rect { Badge, Rect }
import ./span
import ./world { Point, Spot }

pub data Viewport { center: Point, zoom: F64, width: F64, height: F64 }

pub data Bounds { west: F64, south: F64, east: F64, north: F64 }

// Pixels to the right and down.
pub data Offset { x: F64, y: F64 }

// Where a badge's middle is, from its anchor.
pub fn middle_of_badge(badge: Badge) -> Offset {
  Offset { x: badge.width * (0.5 - badge.anchor_x), y: badge.height * (0.5 - badge.anchor_y) }
}

pub fn Viewport.is_valid(self) -> Bool { @center.is_valid() and is_valid_size(@width, @height) }

pub fn is_valid_size(width: F64, height: F64) -> Bool {
  0.0 <= width < F64.infinity() and 0.0 <= height < F64.infinity()
}

// Whether a badge that's anchored at x, y lies wholly on the screen. It may touch an edge.
pub fn Viewport.holds(self, badge: Badge, x: F64, y: F64) -> Bool {
  span.across(badge, x).is_within(@width) and span.down(badge, y).is_within(@height)
}

// How far a badge that's anchored at x, y sticks out of the screen. It's 0 if it touches an edge.
pub fn overhang(badge: Badge, x: F64, y: F64, viewport: Viewport) -> F64 {
  claim if viewport.is_valid() and viewport.holds(badge, x, y) { result <= 0.0 }

  max(span.across(badge, x).overhang(viewport.width), span.down(badge, y).overhang(viewport.height))
}

// allow(slow-guard): the only loop in its `require` is the one inside a float's `%`.
pub fn viewport_area(viewport: Viewport, tile_size: Int) -> Rect {
  require viewport.is_valid()

  screen = Badge { width: viewport.width, height: viewport.height }
  rect.footprint_at(
    world.locate(viewport.center),
    screen,
    world.units_per_pixel(viewport.zoom, tile_size),
  )
}

// Where a point is, from the top left corner, in the copy of the world that's nearest the center.
// allow(slow-guard): the only loop in its `require` is the one inside a float's `%`.
pub fn to_screen(point: Point, viewport: Viewport, tile_size: Int) -> Offset {
  require point.is_valid(), viewport.is_valid()

  center = world.locate(viewport.center)
  spot = world.project(point)
  viewport.pixel_at(center.east_to(spot), spot.y - center.y, tile_size)
}

// The same, but in the nearest copy in which a badge on that point shows, if there is one.
// allow(slow-guard): the only loop in its `require` is the one inside a float's `%`.
pub fn badge_to_screen(point: Point, badge: Badge, viewport: Viewport, tile_size: Int) -> Offset {
  require point.is_valid(), viewport.is_valid()

  center = world.locate(viewport.center)
  spot = world.project(point)
  screen = viewport_area(viewport, tile_size)
  covered = rect.footprint(spot, badge, world.units_per_pixel(viewport.zoom, tile_size))

  // If the nearest copy is off one side of the screen, so are those beyond it. That leaves the next
  // one on the other side.
  var east = center.east_to(spot)
  if covered.touches(screen) and not screen.meets_shifted(covered, center.x + east - spot.x) {
    east += if east < 0 { world.size } else { -world.size }
  }

  viewport.pixel_at(east, spot.y - center.y, tile_size)
}

// The same view at a higher zoom. One that's already as far in stays as it is.
pub fn zoomed_in(viewport: Viewport, zoom: F64) -> Viewport {
  if viewport.zoom >= zoom { viewport } else { Viewport { ..viewport, zoom } }
}

// The same view, centered on the middle of a badge that's anchored on a spot.
pub fn centered_on(spot: Spot, badge: Badge, viewport: Viewport, tile_size: Int) -> Viewport {
  units_per_pixel = world.units_per_pixel(viewport.zoom, tile_size)
  middle = middle_of_badge(badge)
  center = spot.moved(middle.x * units_per_pixel, middle.y * units_per_pixel)
  Viewport { ..viewport, center: center.point() }
}

// The pixel on the screen that's so many of the map's units from its center.
fn Viewport.pixel_at(self, east: Int, south: Int, tile_size: Int) -> Offset {
  units_per_pixel = world.units_per_pixel(@zoom, tile_size)
  Offset {
    x: @width / 2.0 + F64(east) / units_per_pixel,
    y: @height / 2.0 + F64(south) / units_per_pixel,
  }
}

// Whether `at` is a spot's pixel on the screen in a copy of the world in which its badge shows, and
// no such copy has the spot nearer the center.
pub spec fn is_nearest_showing(
  at: Offset,
  spot: Spot,
  badge: Badge,
  viewport: Viewport,
  tile_size: Int,
) -> Bool {
  center = world.locate(viewport.center)
  screen = viewport_area(viewport, tile_size)
  covered = rect.footprint(spot, badge, world.units_per_pixel(viewport.zoom, tile_size))
  [-world.size, 0, world.size].any(shift => {
    east = spot.x + shift - center.x
    identical(at, viewport.pixel_at(east, spot.y - center.y, tile_size))
      and screen.touches_copy(covered, shift)
      and every turns: Int {
        if screen.touches_copy(covered, turns * world.size) {
          east.abs() <= (spot.x + turns * world.size - center.x).abs()
        }
      }
  })
}

fn Bounds.north_west(self) -> Point { Point { latitude: @north, longitude: @west } }
fn Bounds.south_west(self) -> Point { Point { latitude: @south, longitude: @west } }

pub fn Bounds.is_valid(self) -> Bool {
  @north_west().is_valid()
    and @south_west().is_valid()
    and @south <= @north
    and (@east - @west).is_finite()
}

// Some maps write a view across the date line as 170 to -170, and others as 170 to 190.
// allow(slow-guard): the only loop in its `require` is the one inside a float's `%`.
pub fn bounds_area(bounds: Bounds) -> Rect {
  require bounds.is_valid()

  turns = (bounds.east - bounds.west) / 360.0
  share = if turns < 0.0 { turns - turns.floor() } else { turns }

  // Going round more than once covers no more of the map.
  width = (share * F64(world.size)).ceil().to_int_clamped(0, world.size)
  corner = world.locate(bounds.north_west())
  bottom = world.locate(bounds.south_west()).y
  Rect { left: corner.x, top: corner.y, right: corner.x + width, bottom }
}
