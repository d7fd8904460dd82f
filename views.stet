// The calls that say which markers a screen shows, and where to draw them.

part of markers

// The markers whose badges show in a viewport, even in part. A fractional zoom gets the level below
// it, whose badges are then further apart than they need to be. Each marker is listed once, even if
// the screen is wider than the world.
pub fn Clusters.markers_in(self, viewport: Viewport) -> List<Marker> fails Problem {
  claim succeeds == (viewport.is_valid() and is_valid_zoom(viewport.zoom))
  claim if succeeds {
    screen = view.viewport_area(viewport, @pyramid.levels.tile_size)
    @is_what_shows(result, @markers_at(level_below(viewport.zoom)), screen, viewport.zoom)
  }

  check_viewport(viewport)
  @markers_touching(view.viewport_area(viewport, @pyramid.levels.tile_size), viewport.zoom)
}

// The same as `markers_in`, for a map that gives its edges. They may cross the date line.
pub fn Clusters.markers_within(self, bounds: Bounds, zoom: F64) -> List<Marker> fails Problem {
  claim succeeds == (bounds.is_valid() and is_valid_zoom(zoom))
  claim if succeeds {
    @is_what_shows(result, @markers_at(level_below(zoom)), view.bounds_area(bounds), zoom)
  }

  if not bounds.is_valid() { fail :invalid_bounds }
  check_zoom(zoom)
  @markers_touching(view.bounds_area(bounds), zoom)
}

// Where a plain position is, from a viewport's top left corner, in the copy of the world that's
// nearest the center. A badge may only show in another, so draw markers by `marker_to_screen`.
pub fn Clusters.to_screen(self, position: Point, viewport: Viewport) -> Offset fails Problem {
  if not position.is_valid() { fail :invalid_position }
  check_viewport(viewport)
  view.to_screen(position, viewport, @pyramid.levels.tile_size)
}

// Where to draw a marker, from a viewport's top left corner. Of the copies of the world in which
// its badge shows, this picks the one that has its position nearest the screen's center. If none
// shows, it answers as `to_screen` does.
pub fn Clusters.marker_to_screen(self, marker: Marker, viewport: Viewport) -> Offset fails Problem {
  claim succeeds
    == (marker.position.is_valid() and viewport.is_valid() and is_valid_zoom(viewport.zoom))
  claim if succeeds {
    tile_size = @pyramid.levels.tile_size
    spot = world.project(marker.position)
    covered = rect.footprint(spot, marker.badge, world.units_per_pixel(viewport.zoom, tile_size))
    if covered.touches(view.viewport_area(viewport, tile_size)) {
      view.is_nearest_showing(result, spot, marker.badge, viewport, tile_size)
    } else {
      identical(result, @to_screen(marker.position, viewport))
    }
  }

  if not marker.position.is_valid() { fail :invalid_position }
  check_viewport(viewport)
  view.badge_to_screen(marker.position, marker.badge, viewport, @pyramid.levels.tile_size)
}

fn Clusters.markers_touching(self, area: Rect, zoom: F64) -> List<Marker> {
  proved require is_valid_zoom(zoom)

  claim @is_what_shows(result, @markers_at(level_below(zoom)), area, zoom)

  whole_zoom = round_down(zoom)
  proof @pyramid.lists_no_hidden_pin(whole_zoom)
  units_per_pixel = world.units_per_pixel(zoom, @pyramid.levels.tile_size)
  @markers_for(@pyramid.ids_showing(whole_zoom, area, units_per_pixel))
}

// This is the test by which `markers_in` lists a marker.
fn Clusters.badge_shows(self, marker: Marker, viewport: Viewport) -> Bool {
  proved require @pyramid.has(marker.id), viewport.is_valid()

  tile_size = @pyramid.levels.tile_size
  screen = view.viewport_area(viewport, tile_size)
  @pyramid.is_showing(marker.id, screen, world.units_per_pixel(viewport.zoom, tile_size))
}

fn check_viewport(viewport: Viewport) fails Problem {
  if not viewport.is_valid() { fail :invalid_viewport }
  check_zoom(viewport.zoom)
}

fn check_zoom(zoom: F64) fails Problem {
  if not is_valid_zoom(zoom) { fail :invalid_zoom }
}

fn is_valid_zoom(zoom: F64) -> Bool { -F64(zoom_limit) <= zoom <= F64(zoom_limit) }

fn round_down(zoom: F64) -> Int {
  proved require is_valid_zoom(zoom)

  claim result == level_below(zoom)

  zoom.floor().to_int() else never
}

// The claims above are written in terms of these definitions, which are never compiled.

spec fn level_below(zoom: F64) -> Int { zoom.floor().to_int_clamped() }

// `shown` has each of a level's markers whose badge touches an area, once, and nothing else.
spec fn Clusters.is_what_shows(
  self,
  shown: [Marker],
  level: [Marker],
  area: Rect,
  zoom: F64,
) -> Bool {
  every marker in shown {
    any other in level { identical(marker, other) }
  }
    and every marker in level {
      shown.count(other => other.id == marker.id) == Int(@footprint(marker, zoom).touches(area))
    }
}

// A marker that a viewport lists is drawn where its badge shows. That its position projects to its
// spot is proved for a pin, by `markers_at`, and only tested for a group.
pub proof fn Clusters.draws_what_it_lists(self, viewport: Viewport, at: Size) {
  require @markers_in(viewport) returns listed and at < listed.size

  spec marker = @markers_in(viewport)[at]
  spec spot = @pyramid.forest.groups[marker.id].spot

  claim if world.projects_to(marker.position, spot) {
    drawn = @marker_to_screen(marker, viewport)
    view.is_nearest_showing(drawn, spot, marker.badge, viewport, @pyramid.levels.tile_size)
  }
}
