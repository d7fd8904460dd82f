// Badges, and the rectangles that they cover on the map.

import ./world { ViewSpot, Spot }

// The size of what's drawn for a marker, in pixels. The anchor is the part of it that's placed on
// the marker's position, as fractions of its width and height from its top left corner. A pin that
// stands on its tip has an anchor_y of 1.
pub data Badge { width: F64, height: F64, anchor_x: F64 = 0.5, anchor_y: F64 = 0.5 }

// Past this, a fan's offsets could overflow an F64.
pub const max_pixels = 1e300

// A size of 0 is usually an element that was measured before it was laid out, and nothing would
// merge. With an anchor outside its badge, zooming in could slide one badge onto another.
pub fn Badge.is_valid(self) -> Bool {
  0.0 < @width <= max_pixels
    and 0.0 < @height <= max_pixels
    and 0.0 <= @anchor_x <= 1.0
    and 0.0 <= @anchor_y <= 1.0
}

// A left or right edge may hang over the map's own, by up to the size of the map.
pub type Edge = Int where -world.size <= it < 2 * world.size

// No view is further than this above or below any spot.
const vertical_limit = world.size + world.margin

pub type VerticalEdge = Int where -2 * vertical_limit <= it < 2 * vertical_limit

// A rectangle in the map's units, which includes its edges.
pub data Rect { left: Edge, top: VerticalEdge, right: Edge, bottom: VerticalEdge }

// What a badge covers when it's anchored on a spot, rounded outward.
pub fn footprint(spot: Spot, badge: Badge, units_per_pixel: F64) -> Rect {
  claim result.has(spot.x, spot.y)

  footprint_at(spot.as_view_spot(), badge, units_per_pixel)
}

// The same for a position that may be off the map, such as a screen's center.
pub fn footprint_at(at: ViewSpot, badge: Badge, units_per_pixel: F64) -> Rect {
  Badge { width, height, anchor_x, anchor_y } = badge
  Rect {
    left: at.x - reach(width * anchor_x, units_per_pixel, world.size),
    top: at.y - reach(height * anchor_y, units_per_pixel, vertical_limit),
    right: at.x + reach(width * (1.0 - anchor_x), units_per_pixel, world.size),
    bottom: at.y + reach(height * (1.0 - anchor_y), units_per_pixel, vertical_limit),
  }
}

// A badge or a screen that reaches as far as the limit already touches all that a larger one would.
fn reach(pixels: F64, units_per_pixel: F64, limit: Size) -> Int {
  (pixels * units_per_pixel).ceil().to_int_clamped(0, limit)
}

// Whether two rectangles overlap or share an edge, directly or across the date line.
pub fn Rect.touches(self, other: Rect) -> Bool {
  @top <= other.bottom
    and other.top <= @bottom
    and (@meets_shifted(other, 0)
      or @meets_shifted(other, world.size)
      or @meets_shifted(other, -world.size))
}

// Whether a rectangle touches the one copy of another that's `east` units east of it.
pub spec fn Rect.touches_copy(self, other: Rect, east: Int) -> Bool {
  @top <= other.bottom
    and other.top <= @bottom
    and @left <= other.right + east
    and other.left + east <= @right
}

// Whether they meet from side to side, at any height, once the other is moved east.
pub fn Rect.meets_shifted(self, other: Rect, east: Edge) -> Bool {
  @left <= other.right + east and other.left + east <= @right
}

// The rectangle that covers just one spot.
pub fn around(spot: Spot) -> Rect {
  Rect { left: spot.x, top: spot.y, right: spot.x, bottom: spot.y }
}

// The square of the distance to a spot from the nearest part of a rectangle that's within the map.
pub fn Rect.squared_distance_to(self, spot: Spot) -> i128 {
  direct = max(max(@left - spot.x, spot.x - @right), 0)
  over_date_line = min(@left - spot.x, spot.x - @right) + world.size
  across = i128(min(direct, over_date_line))
  down = i128(max(max(@top - spot.y, spot.y - @bottom), 0))
  across * across + down * down
}

// The smallest rectangle that covers both. Either may be missing.
pub fn union(first: Rect?, second: Rect?) -> Rect? {
  claim covers(result, first) and covers(result, second)

  a = first else return second
  b = second else return first
  Rect {
    left: min(a.left, b.left),
    top: min(a.top, b.top),
    right: max(a.right, b.right),
    bottom: max(a.bottom, b.bottom),
  }
}

pub spec fn covers(outer: Rect?, inner: Rect?) -> Bool {
  b = inner else return true
  outer is some(a)
    and a.left <= b.left
    and a.top <= b.top
    and b.right <= a.right
    and b.bottom <= a.bottom
}

spec fn Rect.has(self, x: Int, y: Int) -> Bool { @left <= x <= @right and @top <= y <= @bottom }

// If `touches` says that two badges are apart, then no spot is under both, however many copies of
// the world are drawn side by side.
pub proof fn apart_in_every_copy(
  a: Rect,
  a_spot: Spot,
  b: Rect,
  b_spot: Spot,
  x: Int,
  y: Int,
  turns: Int,
) {
  require a.has(a_spot.x, a_spot.y), b.has(b_spot.x, b_spot.y), not a.touches(b)

  claim not (a.has(x, y) and b.has(x + turns * world.size, y))
}

// Zooming in only shrinks what a badge covers on the map.
pub proof fn covers_less_further_in(spot: Spot, badge: Badge, inner: F64, outer: F64) {
  require 0.0 <= inner <= outer

  claim covers(footprint(spot, badge, outer), footprint(spot, badge, inner))

  reaches_less_further_in(badge.width * badge.anchor_x, inner, outer, world.size)
  reaches_less_further_in(badge.height * badge.anchor_y, inner, outer, vertical_limit)
  reaches_less_further_in(badge.width * (1.0 - badge.anchor_x), inner, outer, world.size)
  reaches_less_further_in(badge.height * (1.0 - badge.anchor_y), inner, outer, vertical_limit)
}

proof fn reaches_less_further_in(pixels: F64, inner: F64, outer: F64, limit: Size) {
  require 0.0 <= inner <= outer

  claim reach(pixels, inner, limit) <= reach(pixels, outer, limit)

  if pixels * inner > 0.0 {
    prove pixels > 0.0
    prove inner > 0.0
    prove pixels * inner <= pixels * outer
  } else {
    prove reach(pixels, inner, limit) == 0
  }
}
