// Merges crowded map pins into counted badges at each zoom level.
//
// Call `cluster` once, and then ask its result for the markers whenever the map moves. This file
// has the types, and the calls are in its four parts.

pub module

part levels, views, fans, search

// A program that imports this has to prove each `proved require` on a `pub` function in core/
// again, for its own `measure`, which is slow and may fail. So functions that have one are
// `internal`.
must not panic
must terminate

import ./core/badges { InvalidBadge }
import ./core/pyramid { Pyramid }
import ./core/rect { Rect }
import ./core/ring
import ./core/rows
import ./core/spiral
import ./core/view
import ./core/world { Spot }

// A latitude and a longitude, in degrees.
pub type Point = world.Point

// A width and a height in pixels. It's centered on its marker unless it has an anchor_x or an
// anchor_y, which go from 0 at its left or top to 1 at its right or bottom.
pub type Badge = rect.Badge

// A screen's center, its zoom, which may be fractional, and its width and height in pixels.
pub type Viewport = view.Viewport

// A screen's west, south, east and north edges, in degrees.
pub type Bounds = view.Bounds

// An x and a y, in pixels to the right and down.
pub type Offset = view.Offset

// A pixel is about a tenth of a millimeter at this zoom, and map libraries go no further.
pub const zoom_limit = pyramid.zoom_limit

// There's a level for each whole zoom from min_zoom, which is 0 by default, to max_zoom. tile_size
// is the width of the world at zoom 0, in pixels: 256 by default, as in Leaflet and Google Maps,
// and 512 in MapLibre and Mapbox.
pub type Levels = pyramid.Levels

// A point or a group of points to draw.
pub data Marker {
  // This stays the same at every level that has the same group, but a group's only holds for the
  // map that gave it. A pin's is its point's index.
  id: Int,
  // A pin's own point, or the center of a group's points.
  position: Point,
  count: Int,
  badge: Badge,
  kind: Kind,
}

// A marker is one point, a group that comes apart at a zoom level, or a group that's still together
// at max_zoom.
pub type Kind = pin | splits_at(Int) | never_splits

// One pin of a group that's fanned out. The offset is from the group's position, at any zoom.
pub data Leg { point_index: Int, offset: Offset }

// The part of a fan that's on the screen at one time, and the number of pages in the whole fan.
pub data FanPage { legs: List<Leg>, page_count: Int }

// A view of all of a map's points, and whether every badge is wholly on its screen.
pub data Frame { viewport: Viewport, everything_fits: Bool }

// A view of one point's pin, and the point's marker there. If that's a group, the pin is on this
// page of its fan.
pub data Destination { viewport: Viewport, marker: Marker, page: Int? }

pub type Problem =
  | invalid_levels
  | invalid_point(Int)
  | invalid_badge(Int)
  | invalid_viewport
  | invalid_bounds
  | invalid_zoom
  | invalid_position
  | unknown_marker(Int)
  | no_room
  | unknown_page(Int)
  | unknown_point(Int)
  | hidden_point(Int)
  | empty_map
  | no_room_for_pin

Problem is Shown {
  fn text(self) -> Text {
    match self {
      :invalid_levels => "levels need 0 <= min_zoom <= max_zoom <= {zoom_limit}, and tile_size > 0"
      :invalid_point(index) =>
        "point {index} needs a latitude from -90 to 90, and a finite longitude"
      :invalid_badge(count) =>
        "the badge for {count} needs 0 < size <= {rect.max_pixels}, and anchors from 0 to 1"
      :invalid_viewport => "a viewport needs a center on Earth, and a finite size of 0 or more"
      :invalid_bounds => "bounds need -90 <= south <= north <= 90, and finite longitudes"
      :invalid_zoom => "a view needs a zoom from -{zoom_limit} to {zoom_limit}"
      :invalid_position => "a position needs a latitude from -90 to 90, and a finite longitude"
      :unknown_marker(id) => "no marker has the id {id}"
      :no_room => "there's no room on the screen for any of the fan's pins"
      :unknown_page(page) => "the fan has no page {page}"
      :unknown_point(index) => "no point has the index {index}"
      :hidden_point(index) => "point {index} is hidden, since the map is narrowed to others"
      :empty_map => "the map is empty, so there's nothing to frame"
      :no_room_for_pin => "there's no room on the screen for the point's pin"
    }
  }
}

// The markers of every level. It keeps all of the points, even if it's narrowed to a few.
pub type Clusters { points: List<Point>, pyramid: Pyramid }
  claim @points.size == @pyramid.shown.size <= @pyramid.forest.groups.size
  claim every id, point in @points { world.projects_to(point, @pyramid.forest.groups[id].spot) }
