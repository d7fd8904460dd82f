// The Web Mercator map, as a square of whole units whose left and right edges are joined. Whole
// units make every test for a collision exact, and the same on every machine.

import math { pi, tau }

// The map's width and height in units. A unit is about a seventh of a micrometer at the equator,
// which is nearly as fine as an F64 can give a longitude.
pub const size = 1 << 48

// A position on Earth, in degrees.
pub data Point { latitude: F64, longitude: F64 }

pub type Coordinate = Int where 0 <= it < size

// A position on the map. x runs east from the date line, and y runs south from the top edge.
pub data Spot { x: Coordinate, y: Coordinate }

// How far above or below the map a view can be. Web Mercator never reaches the poles, but 90
// degrees is a little less than a right angle in an F64, and comes out 5.55 maps past the edge.
pub const margin = 6 * size

// Where a view is. Unlike a spot, it may be above or below the map.
pub data ViewSpot { x: Coordinate, y: Int } where -margin <= y < size + margin

pub fn Spot.as_view_spot(self) -> ViewSpot { ViewSpot { x: @x, y: @y } }

// Any longitude has one meaning, and a map that's been dragged round the world reports those past
// 180. A latitude past 90 has none, and is usually a longitude in the wrong field.
pub fn Point.is_valid(self) -> Bool { @latitude.abs() <= 90.0 and x_of(@longitude) is not none }

// This is none if the longitude isn't finite.
fn x_of(longitude: F64) -> Coordinate? {
  east = (longitude % 360.0) / 360.0 + 0.5
  x = try (east * F64(size)).round().to_int()
  x.floor_mod(size)
}

// Where Web Mercator puts a view's center or corner, even past the map's edge.
// allow(slow-guard): the only loop in its `require` is the one inside a float's `%`.
pub fn locate(point: Point) -> ViewSpot {
  require point.is_valid()

  x = x_of(point.longitude) else never
  south = 0.5 - point.latitude.to_radians().tan().asinh() / tau
  ViewSpot { x, y: (south * F64(size)).round().to_int_clamped(-margin, size + margin - 1) }
}

// The map ends at about 85.05 degrees north and south. A point beyond that goes on its edge.
// allow(slow-guard): the only loop in its `require` is the one inside a float's `%`.
pub fn project(point: Point) -> Spot {
  require point.is_valid()

  ViewSpot { x, y } = locate(point)
  Spot { x, y: y.clamp(0, size - 1) }
}

// The center for a view of a point that has this spot. A point on the edge may belong beyond it.
pub fn view_center_for(point: Point, spot: Spot) -> Point {
  if 0 < spot.y < size - 1 { point } else { Point { ..point, latitude: unproject(spot).latitude } }
}

pub spec fn projects_to(point: Point, spot: Spot) -> Bool {
  point.is_valid() and project(point) == spot
}

pub fn unproject(spot: Spot) -> Point { spot.as_view_spot().point() }

pub fn ViewSpot.point(self) -> Point {
  Point {
    latitude: (pi - F64(@y) / F64(size) * tau).sinh().atan().to_degrees(),
    longitude: F64(@x) / F64(size) * 360.0 - 180.0,
  }
}

// The position that's so many units from a spot, or the nearest to it that a view can be.
pub fn Spot.moved(self, east: F64, south: F64) -> ViewSpot {
  ViewSpot {
    x: (F64(@x) + east).round().to_int_clamped().floor_mod(size),
    y: (F64(@y) + south).round().to_int_clamped(-margin, size + margin - 1),
  }
}

// How far east a spot is, by the shorter way round. It's negative if that's west.
pub fn ViewSpot.east_to(self, spot: Spot) -> Int {
  (spot.x - @x + size / 2).floor_mod(size) - size / 2
}

pub fn Spot.east_to(self, other: Spot) -> Int { @as_view_spot().east_to(other) }

// The square of the distance, which is exact, and orders spots as their distances do.
pub fn Spot.squared_distance_to(self, other: Spot) -> i128 {
  east = i128(@east_to(other))
  south = i128(other.y - @y)
  east * east + south * south
}

// The center of mass of two weighted spots, which may be on either side of the date line.
pub fn center_of_mass(a: Spot, a_weight: Size, b: Spot, b_weight: Size) -> Spot {
  require a_weight > 0, b_weight > 0

  total = a_weight + b_weight
  east = Int(i128(a.east_to(b)) * b_weight / total)
  south = Int(i128(b.y - a.y) * b_weight / total)
  Spot { x: (a.x + east).floor_mod(size), y: a.y + south }
}

// Each edge is rounded to the grid, so two widths that are equal in degrees can differ by this
// much.
const width_rounding = 2

// The center of the smallest rectangle around some spots, which may cross the date line. Of equally
// narrow ones, this takes the one whose west edge is first.
pub fn center_of_bounding_box(spots: [Spot]) -> Spot? {
  claim (result is none) == spots.is_empty()

  ys = spots.map(spot => spot.y)
  top = try ys.min()
  bottom = try ys.max()

  // A rectangle that starts at one spot has to reach round to the one before it.
  xs = spots.map(spot => spot.x).sorted()
  widths = List.filled_by(xs.size, at => {
    if at == 0 { xs[xs.size - 1] - xs[0] } else { xs[at - 1] + size - xs[at] }
  })

  least = widths.min() else never
  west = widths.find_where(width => width - width_rounding <= least) else never
  Spot { x: (xs[west] + widths[west] / 2).floor_mod(size), y: (top + bottom) / 2 }
}

// Z-order, in which spots that are close on the map are mostly close in the order. The coordinate
// that differs in the higher bit decides.
pub fn Spot.precedes(self, other: Spot) -> Bool {
  x_bits = @x ^ other.x
  y_bits = @y ^ other.y
  if y_bits < x_bits and y_bits < (x_bits ^ y_bits) { @x < other.x } else { @y < other.y }
}

// At zoom 0 the map is one tile wide, and each zoom level doubles it.
pub fn units_per_pixel(zoom: F64, tile_size: Int) -> F64 {
  F64(size) / (F64(tile_size) * zoom.exp2())
}
