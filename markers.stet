// Merges crowded map pins into counted badges at each zoom level.
//
// Call `cluster` once, and then ask its result for the markers whenever the map moves.

pub module

import ./core/forest { Forest }
import ./core/level { Scale }
import ./core/rect
import ./core/rect_tree { RectTree }
import ./core/world

// A latitude and a longitude, in degrees.
pub type Point = world.Point

// A width and a height in pixels. It's centered on its marker unless it has an anchor_x or an
// anchor_y, which go from 0 at its left or top to 1 at its right or bottom.
pub type Badge = rect.Badge

// A pixel is about a tenth of a millimeter at this zoom, and map libraries go no further.
pub const zoom_limit = 30

// There's a level for each whole zoom from min_zoom to max_zoom. tile_size is the width of the
// world at zoom 0, in pixels: 256 in Leaflet and Google Maps, and 512 in MapLibre and Mapbox.
pub data Levels { min_zoom: Int = 0, max_zoom: Int, tile_size: Int = 256 }

fn Levels.is_valid(self) -> Bool { 0 <= @min_zoom <= @max_zoom <= zoom_limit and @tile_size > 0 }

// A point or a group of points to draw.
pub data Marker {
  // This stays the same at every level that has the same group. A pin's is its point's index.
  id: Int,
  // A pin's own point, or the center of a group's points.
  position: Point,
  count: Int,
  badge: Badge,
  kind: Kind,
}

// A marker is one point, a group that comes apart at a zoom level, or a group that's still together
// at max_zoom.
pub type Kind = pin | splits_at(Int) | never_splits

pub type Problem = invalid_levels | invalid_point(Int) | invalid_badge(Int) | unknown_marker(Int)

Problem is Shown {
  fn text(self) -> Text {
    match self {
      :invalid_levels => "levels need 0 <= min_zoom <= max_zoom <= {zoom_limit}, and tile_size > 0"
      :invalid_point(index) =>
        "point {index} needs a latitude from -90 to 90, and a finite longitude"
      :invalid_badge(count) =>
        "the badge for {count} needs a finite size above 0, and anchors from 0 to 1"
      :unknown_marker(id) => "no marker has the id {id}"
    }
  }
}

// The markers of every level.
pub type Clusters {
  points: List<Point>,
  levels: Levels,
  forest: Forest,
  // Each level's badges, starting with max_zoom's.
  placed: List<RectTree>,
}

// Groups the points at each level. `measure` gives the badge for a count, and for 1 it gives a
// single pin. It's called at most once for each count.
pub fn cluster(points: [Point], levels: Levels, measure: fn(Int) -> Badge) -> Clusters
    fails Problem {
  if not levels.is_valid() { fail :invalid_levels }
  if points.find_where(point => not point.is_valid()) is some(index) { fail :invalid_point(index) }

  var badges = Map<Int, Badge>()
  build(points, levels, count => {
    badge = badges.get_or_insert_by(count, () => measure(count))
    if not badge.is_valid() { fail Problem.invalid_badge(count) }
    badge
  })
}

fn build(points: [Point], levels: Levels, measure: fn(Size) -> Badge fails Problem) -> Clusters {
  spots = points.map(world.project)
  var forest = Forest.new(spots, measure(1))
  var ids = List<Size>.filled_by(spots.size, id => id)
  ids.sort_with((a, b) => spots[a].precedes(spots[b]))

  // Points on the very same spot are merged first, at a scale where badges have no size. Otherwise
  // a neighbor could take one of them, move away and leave the rest.
  exact = Scale { zoom: levels.max_zoom, units_per_pixel: 0.0 }
  ids = level.merge_colliding(edit forest, ids, exact, measure).ids()

  var placed = List<RectTree>()
  for zoom in reverse levels.min_zoom..levels.max_zoom + 1 {
    tree = level.merge_colliding(edit forest, ids, levels.scale_at(zoom), measure)
    ids = tree.ids()
    placed.push(tree)
  }

  Clusters { points, levels, forest, placed }
}

fn Levels.scale_at(self, zoom: Int) -> Scale {
  Scale { zoom, units_per_pixel: world.units_per_pixel(F64(zoom), @tile_size) }
}

// All the markers of a level. A zoom outside the levels gets the nearest one's.
pub fn Clusters.markers_at(self, zoom: Int) -> List<Marker> {
  @level_at(zoom).ids().map(id => @marker(id))
}

// The indexes of a marker's points, in rising order.
pub fn Clusters.points_of(self, id: Int) -> List<Int> fails Problem {
  if not 0 <= id < @forest.groups.size { fail :unknown_marker(id) }
  @forest.points_of(id)
}

fn Clusters.level_at(self, zoom: Int) -> read RectTree {
  @placed[@levels.max_zoom - zoom.clamp(@levels.min_zoom, @levels.max_zoom)]
}

fn Clusters.marker(self, id: Size) -> Marker {
  group = @forest.groups[id]
  kind: Kind = match group.merge {
    none => :pin
    some(merge) if merge.zoom < @levels.max_zoom => :splits_at(merge.zoom + 1)
    some(_) => :never_splits
  }

  position = if kind is :pin { @points[id] } else { world.unproject(group.spot) }
  Marker { id, position, count: group.count, badge: group.badge, kind }
}
