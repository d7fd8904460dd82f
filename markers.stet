// Merges crowded map pins into counted badges at each zoom level.
//
// Call `cluster` once, and then ask its result for the markers whenever the map moves.

pub module

part views, fans, search

// A program that imports this has to prove each `proved require` on a `pub` function in core/
// again, for its own `measure`, which is slow and may fail. So functions that have one are
// `internal`.
must not panic
must terminate

import ./core/badges { InvalidBadge }
import ./core/pyramid { Pyramid }
import ./core/rect { Rect }
import ./core/ring
import ./core/rows
import ./core/spiral
import ./core/view
import ./core/world { Spot }

// A latitude and a longitude, in degrees.
pub type Point = world.Point

// A width and a height in pixels. It's centered on its marker unless it has an anchor_x or an
// anchor_y, which go from 0 at its left or top to 1 at its right or bottom.
pub type Badge = rect.Badge

// A screen's center, its zoom, which may be fractional, and its width and height in pixels.
pub type Viewport = view.Viewport

// A screen's west, south, east and north edges, in degrees.
pub type Bounds = view.Bounds

// An x and a y, in pixels to the right and down.
pub type Offset = view.Offset

// A pixel is about a tenth of a millimeter at this zoom, and map libraries go no further.
pub const zoom_limit = pyramid.zoom_limit

// There's a level for each whole zoom from min_zoom, which is 0 by default, to max_zoom. tile_size
// is the width of the world at zoom 0, in pixels: 256 by default, as in Leaflet and Google Maps,
// and 512 in MapLibre and Mapbox.
pub type Levels = pyramid.Levels

// A point or a group of points to draw.
pub data Marker {
  // This stays the same at every level that has the same group, but a group's only holds for the
  // map that gave it. A pin's is its point's index.
  id: Int,
  // A pin's own point, or the center of a group's points.
  position: Point,
  count: Int,
  badge: Badge,
  kind: Kind,
}

// A marker is one point, a group that comes apart at a zoom level, or a group that's still together
// at max_zoom.
pub type Kind = pin | splits_at(Int) | never_splits

// One pin of a group that's fanned out. The offset is from the group's position, at any zoom.
pub data Leg { point_index: Int, offset: Offset }

// The part of a fan that's on the screen at one time, and the number of pages in the whole fan.
pub data FanPage { legs: List<Leg>, page_count: Int }

// A view of all of a map's points, and whether every badge is wholly on its screen.
pub data Frame { viewport: Viewport, everything_fits: Bool }

// A view of one point's pin, and the point's marker there. If that's a group, the pin is on this
// page of its fan.
pub data Destination { viewport: Viewport, marker: Marker, page: Int? }

pub type Problem =
  | invalid_levels
  | invalid_point(Int)
  | invalid_badge(Int)
  | invalid_viewport
  | invalid_bounds
  | invalid_zoom
  | invalid_position
  | unknown_marker(Int)
  | no_room
  | unknown_page(Int)
  | unknown_point(Int)
  | hidden_point(Int)
  | empty_map
  | no_room_for_pin

Problem is Shown {
  fn text(self) -> Text {
    match self {
      :invalid_levels => "levels need 0 <= min_zoom <= max_zoom <= {zoom_limit}, and tile_size > 0"
      :invalid_point(index) =>
        "point {index} needs a latitude from -90 to 90, and a finite longitude"
      :invalid_badge(count) =>
        "the badge for {count} needs 0 < size <= {rect.max_pixels}, and anchors from 0 to 1"
      :invalid_viewport => "a viewport needs a center on Earth, and a finite size of 0 or more"
      :invalid_bounds => "bounds need -90 <= south <= north <= 90, and finite longitudes"
      :invalid_zoom => "a view needs a zoom from -{zoom_limit} to {zoom_limit}"
      :invalid_position => "a position needs a latitude from -90 to 90, and a finite longitude"
      :unknown_marker(id) => "no marker has the id {id}"
      :no_room => "there's no room on the screen for any of the fan's pins"
      :unknown_page(page) => "the fan has no page {page}"
      :unknown_point(index) => "no point has the index {index}"
      :hidden_point(index) => "point {index} is hidden, since the map is narrowed to others"
      :empty_map => "the map is empty, so there's nothing to frame"
      :no_room_for_pin => "there's no room on the screen for the point's pin"
    }
  }
}

// The markers of every level. It keeps all of the points, even if it's narrowed to a few.
pub type Clusters { points: List<Point>, pyramid: Pyramid }
  claim @points.size == @pyramid.shown.size <= @pyramid.forest.groups.size
  claim every id, point in @points { world.projects_to(point, @pyramid.forest.groups[id].spot) }

// Groups the points at each level. `measure` gives the badge for a count, and for 1 it gives a
// single pin. It's called at most once for each count.
pub fn cluster(points: [Point], levels: Levels, measure: fn(Int) -> Badge) -> Clusters
    fails Problem {
  claim if succeeds {
    identical(result.points, points) and result.point_count() == points.size
  }

  claim if succeeds {
    result.shown_count() == points.size and every index in 0..points.size { result.shows(index) }
  }

  claim if succeeds { result.pyramid.levels == levels }
  claim terminates

  // Each marker has the badge that `measure` gives for its count.
  claim if succeeds {
    every zoom: Int {
      every marker in result.markers_at(zoom) { identical(marker.badge, measure(marker.count)) }
    }
  }

  claim if succeeds and not points.is_empty() { identical(result.pin_badge(), measure(1)) }

  cluster_shown(points, List.filled(points.size, true), levels, measure)
}

fn cluster_shown(
  points: [Point],
  shown: [Bool],
  levels: Levels,
  measure: fn(Int) -> Badge,
) -> Clusters fails Problem {
  require shown.size == points.size

  if not levels.is_valid() { fail :invalid_levels }
  built = Pyramid.new(project_all(points), shown, levels, measure) catch InvalidBadge(bad) {
    fail :invalid_badge(bad.count)
  }

  Clusters { points, pyramid: built }
}

fn project_all(points: [Point]) -> List<Spot> fails Problem {
  claim succeeds == points.all(point => point.is_valid())

  // This stands alone, since only a short claim can prove a guard in code that takes `measure`.
  claim if succeeds { result.size == points.size }
  claim if succeeds {
    every index, point in points { world.projects_to(point, result[index]) }
  }

  var spots = List<Spot>()
  for index, point in points {
    if not point.is_valid() { fail :invalid_point(index) }
    spots.push(world.project(point))
  }

  spots
}

// All the markers of a level. A zoom outside the levels gets the nearest one's.
pub fn Clusters.markers_at(self, zoom: Int) -> List<Marker> {
  claim result.map(marker => marker.id) == @pyramid.level_at(zoom).ids()
  claim every marker in result { identical(marker, @marker(marker.id)) }

  // Each shown point is in exactly one marker, a hidden one is in none, and the counts are right.
  claim every point: Int {
    result.sum(marker => @members(marker.id).count_of(point)) == Int(@shows(point))
  }

  claim every marker in result { marker.count == @members(marker.id).size > 0 }
  claim result.sum(marker => marker.count) == @shown_count()

  // A marker is drawn at the spot where it was tested for collisions, and a pin on its own point.
  claim every marker in result {
    spot = @pyramid.forest.groups[marker.id].spot
    if marker.kind is :pin {
      @members(marker.id) == [marker.id]
        and identical(marker.position, @points[marker.id])
        and world.projects_to(marker.position, spot)
    } else {
      identical(marker.position, world.unproject(spot))
    }
  }

  // No two badges overlap, or even touch.
  claim every at, marker in result {
    every other in result[..at] {
      not @footprint(marker, F64(@pyramid.nearest_level(zoom)))
        .touches(@footprint(other, F64(@pyramid.nearest_level(zoom))))
    }
  }

  proof @pyramid.badges_are_apart(zoom)
  proof @pyramid.lists_no_hidden_pin(zoom)
  @markers_for(@pyramid.level_at(zoom).ids())
}

// The indexes of a marker's points, in rising order.
pub fn Clusters.points_of(self, id: Int) -> List<Int> fails Problem {
  claim fails == @members(id).is_empty()
  claim if succeeds { is_permutation(result, @members(id)) }

  if not @pyramid.has(id) { fail :unknown_marker(id) }
  @pyramid.forest.points_of(id)
}

fn Clusters.markers_for(self, ids: [Size]) -> List<Marker> {
  proved require every id in ids { @pyramid.has(id) }

  claim result.size == ids.size
  claim every id: Size { result.count(marker => marker.id == id) == ids.count_of(id) }
  claim every at, marker in result { identical(marker, @marker(ids[at])) }
  claim every at, marker in result {
    marker.id == ids[at] and marker.count == @members(marker.id).size > 0
  }

  claim result.sum(marker => marker.count) == @pyramid.forest.tally_all(ids, none)
  claim every point: Int {
    result.sum(marker => @members(marker.id).count_of(point))
      == @pyramid.forest.tally_all(ids, point)
  }

  ids.map(id => @marker(id))
}

fn Clusters.marker(self, id: Size) -> Marker {
  proved require @pyramid.has(id)

  claim result.id == id and result.count == @members(id).size > 0

  group = @pyramid.forest.groups[id]
  kind: Kind = match group.merge {
    none => :pin
    some(merge) if merge.zoom < @pyramid.levels.max_zoom => :splits_at(merge.zoom + 1)
    some(_) => :never_splits
  }

  position = if kind is :pin { @points[id] } else { world.unproject(group.spot) }
  Marker { id, position, count: group.count, badge: group.badge, kind }
}

// The claims above are written in terms of these definitions, which are never compiled.

pub spec fn Clusters.point_count(self) -> Int { @points.size }

// A map shows all of its points unless it has been narrowed.
pub spec fn Clusters.shows(self, index: Int) -> Bool {
  0 <= index < @points.size and @pyramid.shown[index]
}

pub spec fn Clusters.shown_count(self) -> Int { @pyramid.shown.count_of(true) }

// The points of the marker with this id, which `points_of` returns.
pub spec fn Clusters.members(self, id: Int) -> [Int] {
  if @pyramid.has(id) { @pyramid.forest.groups[id].points } else { [] }
}

// What a marker's badge covers on the map at some zoom.
spec fn Clusters.footprint(self, marker: Marker, zoom: F64) -> Rect {
  rect.footprint(
    @pyramid.forest.groups[marker.id].spot,
    marker.badge,
    world.units_per_pixel(zoom, @pyramid.levels.tile_size),
  )
}

// Each marker's points are all in one marker of the next level out.
pub proof fn Clusters.zooming_in_only_splits(self, zoom: Int, next_zoom: Int) {
  require next_zoom == zoom + 1
  require @markers_at(zoom) returns _, @markers_at(next_zoom) returns _

  claim every inner in @markers_at(next_zoom) {
    any outer in @markers_at(zoom) {
      every point in @members(inner.id) { @members(outer.id).has(point) }
    }
  }

  inner_ids = @pyramid.level_at(next_zoom).ids()
  outer_ids = @pyramid.level_at(zoom).ids()
  prove @pyramid.forest.nests(outer_ids, inner_ids)
}

// A group's points share a marker at every zoom below its split zoom, and at no other. If it never
// splits, they share one at every zoom.
pub proof fn Clusters.splits_just_where_it_says(self, zoom: Int, at: Size, other_zoom: Int) {
  require at < @markers_at(zoom).size

  spec marker = @markers_at(zoom)[at]
  spec is_together = any other in @markers_at(other_zoom) {
    every point in @members(marker.id) { @members(other.id).has(point) }
  }

  claim match marker.kind {
    :pin => marker.count == 1
    :splits_at(split_zoom) => marker.count > 1 and is_together == (other_zoom < split_zoom)
    :never_splits => marker.count > 1 and is_together
  }

  id = @pyramid.level_at(zoom).ids()[at]
  prove marker.id == id
  @pyramid.lists_no_hidden_pin(other_zoom)
  @pyramid.splits_past_where_made(zoom, id, other_zoom)
  prove is_together == @pyramid.forest.is_within(id, @pyramid.level_at(other_zoom).ids())
}
