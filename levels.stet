// The calls that cluster the points, and list each level's markers.

part of markers

// Groups the points at each level. `measure` gives the badge for a count, and for 1 it gives a
// single pin. It's called at most once for each count.
pub fn cluster(points: [Point], levels: Levels, measure: fn(Int) -> Badge) -> Clusters
    fails Problem {
  claim if succeeds {
    identical(result.points, points) and result.point_count() == points.size
  }

  claim if succeeds {
    result.shown_count() == points.size and every index in 0..points.size { result.shows(index) }
  }

  claim if succeeds { result.pyramid.levels == levels }
  claim terminates

  // Each marker has the badge that `measure` gives for its count.
  claim if succeeds {
    every zoom: Int {
      every marker in result.markers_at(zoom) { identical(marker.badge, measure(marker.count)) }
    }
  }

  claim if succeeds and not points.is_empty() { identical(result.pin_badge(), measure(1)) }

  cluster_shown(points, List.filled(points.size, true), levels, measure)
}

fn cluster_shown(
  points: [Point],
  shown: [Bool],
  levels: Levels,
  measure: fn(Int) -> Badge,
) -> Clusters fails Problem {
  require shown.size == points.size

  if not levels.is_valid() { fail :invalid_levels }
  built = Pyramid.new(project_all(points), shown, levels, measure) catch InvalidBadge(bad) {
    fail :invalid_badge(bad.count)
  }

  Clusters { points, pyramid: built }
}

fn project_all(points: [Point]) -> List<Spot> fails Problem {
  claim succeeds == points.all(point => point.is_valid())

  // This stands alone, since only a short claim can prove a guard in code that takes `measure`.
  claim if succeeds { result.size == points.size }
  claim if succeeds {
    every index, point in points { world.projects_to(point, result[index]) }
  }

  var spots = List<Spot>()
  for index, point in points {
    if not point.is_valid() { fail :invalid_point(index) }
    spots.push(world.project(point))
  }

  spots
}

// All the markers of a level. A zoom outside the levels gets the nearest one's.
pub fn Clusters.markers_at(self, zoom: Int) -> List<Marker> {
  claim result.map(marker => marker.id) == @pyramid.level_at(zoom).ids()
  claim every marker in result { identical(marker, @marker(marker.id)) }

  // Each shown point is in exactly one marker, a hidden one is in none, and the counts are right.
  claim every point: Int {
    result.sum(marker => @members(marker.id).count_of(point)) == Int(@shows(point))
  }

  claim every marker in result { marker.count == @members(marker.id).size > 0 }
  claim result.sum(marker => marker.count) == @shown_count()

  // A marker is drawn at the spot where it was tested for collisions, and a pin on its own point.
  claim every marker in result {
    spot = @pyramid.forest.groups[marker.id].spot
    if marker.kind is :pin {
      @members(marker.id) == [marker.id]
        and identical(marker.position, @points[marker.id])
        and world.projects_to(marker.position, spot)
    } else {
      identical(marker.position, world.unproject(spot))
    }
  }

  // No two badges overlap, or even touch.
  claim every at, marker in result {
    every other in result[..at] {
      not @footprint(marker, F64(@pyramid.nearest_level(zoom)))
        .touches(@footprint(other, F64(@pyramid.nearest_level(zoom))))
    }
  }

  proof @pyramid.badges_are_apart(zoom)
  proof @pyramid.lists_no_hidden_pin(zoom)
  @markers_for(@pyramid.level_at(zoom).ids())
}

// The indexes of a marker's points, in rising order.
pub fn Clusters.points_of(self, id: Int) -> List<Int> fails Problem {
  claim fails == @members(id).is_empty()
  claim if succeeds { is_permutation(result, @members(id)) }

  if not @pyramid.has(id) { fail :unknown_marker(id) }
  @pyramid.forest.points_of(id)
}

fn Clusters.markers_for(self, ids: [Size]) -> List<Marker> {
  proved require every id in ids { @pyramid.has(id) }

  claim result.size == ids.size
  claim every id: Size { result.count(marker => marker.id == id) == ids.count_of(id) }
  claim every at, marker in result { identical(marker, @marker(ids[at])) }
  claim every at, marker in result {
    marker.id == ids[at] and marker.count == @members(marker.id).size > 0
  }

  claim result.sum(marker => marker.count) == @pyramid.forest.tally_all(ids, none)
  claim every point: Int {
    result.sum(marker => @members(marker.id).count_of(point))
      == @pyramid.forest.tally_all(ids, point)
  }

  ids.map(id => @marker(id))
}

fn Clusters.marker(self, id: Size) -> Marker {
  proved require @pyramid.has(id)

  claim result.id == id and result.count == @members(id).size > 0

  group = @pyramid.forest.groups[id]
  kind: Kind = match group.merge {
    none => :pin
    some(merge) if merge.zoom < @pyramid.levels.max_zoom => :splits_at(merge.zoom + 1)
    some(_) => :never_splits
  }

  position = if kind is :pin { @points[id] } else { world.unproject(group.spot) }
  Marker { id, position, count: group.count, badge: group.badge, kind }
}

// The claims above are written in terms of these definitions, which are never compiled.

pub spec fn Clusters.point_count(self) -> Int { @points.size }

// A map shows all of its points unless it has been narrowed.
pub spec fn Clusters.shows(self, index: Int) -> Bool {
  0 <= index < @points.size and @pyramid.shown[index]
}

pub spec fn Clusters.shown_count(self) -> Int { @pyramid.shown.count_of(true) }

// The points of the marker with this id, which `points_of` returns.
pub spec fn Clusters.members(self, id: Int) -> [Int] {
  if @pyramid.has(id) { @pyramid.forest.groups[id].points } else { [] }
}

// What a marker's badge covers on the map at some zoom.
spec fn Clusters.footprint(self, marker: Marker, zoom: F64) -> Rect {
  rect.footprint(
    @pyramid.forest.groups[marker.id].spot,
    marker.badge,
    world.units_per_pixel(zoom, @pyramid.levels.tile_size),
  )
}

// Each marker's points are all in one marker of the next level out.
pub proof fn Clusters.zooming_in_only_splits(self, zoom: Int, next_zoom: Int) {
  require next_zoom == zoom + 1
  require @markers_at(zoom) returns _, @markers_at(next_zoom) returns _

  claim every inner in @markers_at(next_zoom) {
    any outer in @markers_at(zoom) {
      every point in @members(inner.id) { @members(outer.id).has(point) }
    }
  }

  inner_ids = @pyramid.level_at(next_zoom).ids()
  outer_ids = @pyramid.level_at(zoom).ids()
  prove @pyramid.forest.nests(outer_ids, inner_ids)
}

// A group's points share a marker at every zoom below its split zoom, and at no other. If it never
// splits, they share one at every zoom.
pub proof fn Clusters.splits_just_where_it_says(self, zoom: Int, at: Size, other_zoom: Int) {
  require at < @markers_at(zoom).size

  spec marker = @markers_at(zoom)[at]
  spec is_together = any other in @markers_at(other_zoom) {
    every point in @members(marker.id) { @members(other.id).has(point) }
  }

  claim match marker.kind {
    :pin => marker.count == 1
    :splits_at(split_zoom) => marker.count > 1 and is_together == (other_zoom < split_zoom)
    :never_splits => marker.count > 1 and is_together
  }

  id = @pyramid.level_at(zoom).ids()[at]
  prove marker.id == id
  @pyramid.lists_no_hidden_pin(other_zoom)
  @pyramid.splits_past_where_made(zoom, id, other_zoom)
  prove is_together == @pyramid.forest.is_within(id, @pyramid.level_at(other_zoom).ids())
}
