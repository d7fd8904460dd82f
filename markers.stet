// Merges crowded map pins into counted badges at each zoom level.
//
// Call `cluster` once, and then ask its result for the markers whenever the map moves.

pub module

import ./core/badges { InvalidBadge }
import ./core/forest { Forest }
import ./core/level { Scale }
import ./core/rect { Rect }
import ./core/rect_tree { RectTree }
import ./core/spiral
import ./core/view
import ./core/world

// A latitude and a longitude, in degrees.
pub type Point = world.Point

// A width and a height in pixels. It's centered on its marker unless it has an anchor_x or an
// anchor_y, which go from 0 at its left or top to 1 at its right or bottom.
pub type Badge = rect.Badge

// A screen's center, its zoom, which may be fractional, and its width and height in pixels.
pub type Viewport = view.Viewport

// A screen's west, south, east and north edges, in degrees.
pub type Bounds = view.Bounds

// An x and a y, in pixels to the right and down.
pub type Offset = view.Offset

// A pixel is about a tenth of a millimeter at this zoom, and map libraries go no further.
pub const zoom_limit = 30

// There's a level for each whole zoom from min_zoom to max_zoom. tile_size is the width of the
// world at zoom 0, in pixels: 256 in Leaflet and Google Maps, and 512 in MapLibre and Mapbox.
pub data Levels { min_zoom: Int = 0, max_zoom: Int, tile_size: Int = 256 }

fn Levels.is_valid(self) -> Bool { 0 <= @min_zoom <= @max_zoom <= zoom_limit and @tile_size > 0 }

// A point or a group of points to draw.
pub data Marker {
  // This stays the same at every level that has the same group. A pin's is its point's index.
  id: Int,
  // A pin's own point, or the center of a group's points.
  position: Point,
  count: Int,
  badge: Badge,
  kind: Kind,
}

// A marker is one point, a group that comes apart at a zoom level, or a group that's still together
// at max_zoom.
pub type Kind = pin | splits_at(Int) | never_splits

// One pin of a group that's fanned out. The offset is from the group's position, at any zoom.
pub data Leg { point_index: Int, offset: Offset }

pub type Problem =
  | invalid_levels
  | invalid_point(Int)
  | invalid_badge(Int)
  | invalid_viewport
  | invalid_bounds
  | invalid_zoom
  | invalid_position
  | unknown_marker(Int)

Problem is Shown {
  fn text(self) -> Text {
    match self {
      :invalid_levels => "levels need 0 <= min_zoom <= max_zoom <= {zoom_limit}, and tile_size > 0"
      :invalid_point(index) =>
        "point {index} needs a latitude from -90 to 90, and a finite longitude"
      :invalid_badge(count) =>
        "the badge for {count} needs 0 < size <= {rect.max_pixels}, and anchors from 0 to 1"
      :invalid_viewport => "a viewport needs a center on Earth, and a finite size of 0 or more"
      :invalid_bounds => "bounds need -90 <= south <= north <= 90, and finite longitudes"
      :invalid_zoom => "a view needs a zoom from -{zoom_limit} to {zoom_limit}"
      :invalid_position => "a position needs a latitude from -90 to 90, and a finite longitude"
      :unknown_marker(id) => "no marker has the id {id}"
    }
  }
}

// The markers of every level.
pub type Clusters {
  points: List<Point>,
  levels: Levels,
  forest: Forest,
  // Each level's badges, starting with max_zoom's.
  placed: List<RectTree>,
}
  claim @levels.is_valid() and @placed.size == @levels.max_zoom - @levels.min_zoom + 1
  claim every tree in @placed { @forest.is_partition(tree.ids(), @points.size) }
  claim every depth in 1..@placed.size {
    @forest.nests(@placed[depth].ids(), @placed[depth - 1].ids())
  }
  claim every depth, tree in @placed {
    level.is_clear(@forest, tree, @levels.scale_at(@levels.max_zoom - depth))
  }

// Groups the points at each level. `measure` gives the badge for a count, and for 1 it gives a
// single pin. It's called at most once for each count.
pub fn cluster(points: [Point], levels: Levels, measure: fn(Int) -> Badge) -> Clusters
    fails Problem {
  claim if succeeds { result.point_count() == points.size }
  claim terminates

  // Each marker has the badge that `measure` gives for its count.
  claim if succeeds {
    every zoom: Int {
      every marker in result.markers_at(zoom) { identical(marker.badge, measure(marker.count)) }
    }
  }

  if not levels.is_valid() { fail :invalid_levels }
  if points.find_where(point => not point.is_valid()) is some(index) { fail :invalid_point(index) }

  build(points, levels, measure) catch bad { fail :invalid_badge(bad.count) }
}

fn build(points: [Point], levels: Levels, measure: fn(Int) -> Badge) -> Clusters
    fails InvalidBadge {
  proved require levels.is_valid()

  claim if succeeds { result.point_count() == points.size }
  claim if succeeds { result.forest.is_measured_by(measure) }

  spots = points.map(world.project)
  var forest = Forest.new(spots, measure)
  var ids = List<Size>.filled_by(spots.size, id => id)
  proof forest.pins_are_a_partition(ids)
  ids.sort_with((a, b) => spots[a].precedes(spots[b]))
  prove forest.is_partition(ids, points.size)

  // Points on the very same spot are merged first, at a scale where badges have no size. Otherwise
  // a neighbor could take one of them, move away and leave the rest.
  exact = Scale { zoom: levels.max_zoom, units_per_pixel: 0.0 }
  ids = level.merge_colliding(edit forest, ids, exact, measure).ids()

  var placed = List<RectTree>()
  for zoom in reverse levels.min_zoom..levels.max_zoom + 1 {
    invariant placed.size == levels.max_zoom + 1 - zoom
    invariant forest.is_partition(ids, points.size)
    invariant every done in placed { forest.is_partition(done.ids(), points.size) }
    invariant if placed.last() is some(last) { ids == last.ids() }
    invariant every depth in 1..placed.size {
      forest.nests(placed[depth].ids(), placed[depth - 1].ids())
    }

    invariant every depth, done in placed {
      level.is_clear(forest, done, levels.scale_at(levels.max_zoom - depth))
    }

    spec earlier = forest
    tree = level.merge_colliding(edit forest, ids, levels.scale_at(zoom), measure)
    prove every done in placed { forest.is_partition(done.ids(), points.size) } by {
      forest.keeps_partition(earlier, done.ids(), points.size)
    }

    ids = tree.ids()
    placed.push(tree)
  }

  Clusters { points, levels, forest, placed }
}

fn Levels.scale_at(self, zoom: Int) -> Scale {
  Scale { zoom, units_per_pixel: world.units_per_pixel(F64(zoom), @tile_size) }
}

// All the markers of a level. A zoom outside the levels gets the nearest one's.
pub fn Clusters.markers_at(self, zoom: Int) -> List<Marker> {
  claim result.map(marker => marker.id) == @level_at(zoom).ids()
  claim every marker in result { identical(marker, @marker(marker.id)) }

  // Each point is in exactly one marker, and the counts are right.
  claim every point: Int {
    result.sum(marker => @members(marker.id).count_of(point)) == Int(0 <= point < @point_count())
  }

  claim every marker in result { marker.count == @members(marker.id).size > 0 }
  claim result.sum(marker => marker.count) == @point_count()

  // No two badges overlap, or even touch.
  claim every at, marker in result {
    every other in result[..at] {
      not @footprint(marker, F64(@nearest_level(zoom)))
        .touches(@footprint(other, F64(@nearest_level(zoom))))
    }
  }

  ids = @level_at(zoom).ids()
  proof level.clear_means_apart(@forest, @level_at(zoom), @levels.scale_at(@nearest_level(zoom)))
  @markers_for(ids)
}

// The markers whose badges show in a viewport, even in part. A fractional zoom gets the level below
// it, whose badges are then further apart than they need to be. Each marker is listed once, even if
// the screen is wider than the world.
pub fn Clusters.markers_in(self, viewport: Viewport) -> List<Marker> fails Problem {
  check_viewport(viewport)
  @markers_touching(view.viewport_area(viewport, @levels.tile_size), viewport.zoom)
}

// The same as `markers_in`, for a map that gives its edges. They may cross the date line.
pub fn Clusters.markers_within(self, bounds: Bounds, zoom: F64) -> List<Marker> fails Problem {
  if not bounds.is_valid() { fail :invalid_bounds }
  check_zoom(zoom)
  @markers_touching(view.bounds_area(bounds), zoom)
}

// Where to draw a position, from a viewport's top left corner.
pub fn Clusters.to_screen(self, position: Point, viewport: Viewport) -> Offset fails Problem {
  if not position.is_valid() { fail :invalid_position }
  check_viewport(viewport)
  view.to_screen(position, viewport, @levels.tile_size)
}

// The indexes of a marker's points, in rising order.
pub fn Clusters.points_of(self, id: Int) -> List<Int> fails Problem {
  claim fails == @members(id).is_empty()
  claim if succeeds { is_permutation(result, @members(id)) }

  if not 0 <= id < @forest.groups.size { fail :unknown_marker(id) }
  @forest.points_of(id)
}

// Arranges a marker's points in a spiral around it, which is how to show those of a group that
// never splits. The pins don't overlap each other or the marker's badge, but may cover other
// markers.
pub fn Clusters.fan_out(self, id: Int) -> List<Leg> fails Problem {
  members = @points_of(id)
  pin = @forest.groups[members[0]].badge
  offsets = spiral.offsets(members.size, pin, @forest.groups[id].badge)
  List.filled_by(members.size, at => Leg { point_index: members[at], offset: offsets[at] })
}

fn check_viewport(viewport: Viewport) fails Problem {
  if not viewport.is_valid() { fail :invalid_viewport }
  check_zoom(viewport.zoom)
}

fn check_zoom(zoom: F64) fails Problem {
  if zoom.is_nan() or zoom.abs() > F64(zoom_limit) { fail :invalid_zoom }
}

fn Clusters.markers_touching(self, area: Rect, zoom: F64) -> List<Marker> {
  whole_zoom = zoom.floor().to_int() else panic("the zoom has been checked")
  placed = @level_at(whole_zoom)

  // The tree has what each badge covers at the level's own zoom. It covers less further in, so the
  // tree's answers need sifting. Below min_zoom it covers more, and the tree would miss some.
  ids = if whole_zoom < @levels.min_zoom { placed.ids() } else { placed.ids_touching(area) }
  units_per_pixel = world.units_per_pixel(zoom, @levels.tile_size)
  shown = ids.filter(id => @forest.groups[id].footprint(units_per_pixel).touches(area))
  @markers_for(shown)
}

fn Clusters.nearest_level(self, zoom: Int) -> Int { zoom.clamp(@levels.min_zoom, @levels.max_zoom) }

fn Clusters.level_at(self, zoom: Int) -> read RectTree {
  @placed[@levels.max_zoom - @nearest_level(zoom)]
}

fn Clusters.markers_for(self, ids: [Size]) -> List<Marker> {
  claim result.size == ids.size
  claim every at, marker in result { identical(marker, @marker(ids[at])) }
  claim every at, marker in result {
    marker.id == ids[at] and marker.count == @members(marker.id).size > 0
  }

  claim result.sum(marker => marker.count) == @forest.tally_all(ids, none)
  claim every point: Int {
    result.sum(marker => @members(marker.id).count_of(point)) == @forest.tally_all(ids, point)
  }

  ids.map(id => @marker(id))
}

fn Clusters.marker(self, id: Size) -> Marker {
  claim result.id == id and result.count == @members(id).size > 0

  group = @forest.groups[id]
  kind: Kind = match group.merge {
    none => :pin
    some(merge) if merge.zoom < @levels.max_zoom => :splits_at(merge.zoom + 1)
    some(_) => :never_splits
  }

  position = if kind is :pin { @points[id] } else { world.unproject(group.spot) }
  Marker { id, position, count: group.count, badge: group.badge, kind }
}

// The claims above are written in terms of these definitions, which are never compiled.

pub spec fn Clusters.point_count(self) -> Int { @points.size }

// The points of the marker with this id, which `points_of` returns.
pub spec fn Clusters.members(self, id: Int) -> [Int] {
  if @forest.groups.get(id) is some(group) { group.points } else { [] }
}

// What a marker's badge covers on the map at some zoom.
spec fn Clusters.footprint(self, marker: Marker, zoom: F64) -> Rect {
  rect.footprint(
    @forest.groups[marker.id].spot,
    marker.badge,
    world.units_per_pixel(zoom, @levels.tile_size),
  )
}

// Each marker's points are all in one marker of the next level out.
pub proof fn Clusters.zooming_in_only_splits(self, zoom: Int, next_zoom: Int) {
  require next_zoom == zoom + 1
  require @markers_at(zoom) returns _, @markers_at(next_zoom) returns _

  claim every inner in @markers_at(next_zoom) {
    any outer in @markers_at(zoom) {
      every point in @members(inner.id) { @members(outer.id).has(point) }
    }
  }

  inner_ids = @level_at(next_zoom).ids()
  outer_ids = @level_at(zoom).ids()
  prove @forest.nests(outer_ids, inner_ids)
}
