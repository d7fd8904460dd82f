// The calls that show a search on the map.

part of markers

// A map of only these points, with the same levels, grouped as if there were no others. Indexes
// always mean the list that `cluster` was given, so this can bring hidden points back.
pub fn Clusters.narrow(self, indexes: [Int], measure: fn(Int) -> Badge) -> Clusters fails Problem {
  claim if succeeds {
    identical(result.points, @points) and result.pyramid.levels == @pyramid.levels
  }

  // With the claims of `markers_at`, each match is at every level once, and no other point is.
  claim if succeeds {
    every index: Int { result.shows(index) == indexes.has(index) }
  }

  claim terminates

  // Each marker has the badge that `measure` gives for its count.
  claim if succeeds {
    every zoom: Int {
      every marker in result.markers_at(zoom) { identical(marker.badge, measure(marker.count)) }
    }
  }

  claim if succeeds and not indexes.is_empty() { identical(result.pin_badge(), measure(1)) }

  cluster_shown(@points, @mark_shown(indexes), @pyramid.levels, measure)
}

// A viewport of this size that's centered on the smallest rectangle around the shown points. Its
// zoom is the highest level at which every badge is wholly on the screen. If there's none, it's
// centered on the highest level's only badge if that fits, or else is at the lowest level.
pub fn Clusters.frame(self, width: F64, height: F64) -> Frame fails Problem {
  claim if not view.is_valid_size(width, height) {
    fails :invalid_viewport
  } else if @shown_count() == 0 {
    fails :empty_map
  }

  claim if succeeds {
    identical(result.viewport.width, width) and identical(result.viewport.height, height)
  }

  // A frame that says everything fits cuts off no badge.
  claim if succeeds and result.everything_fits {
    every marker in @markers_at(level_below(result.viewport.zoom)) {
      @is_drawn_whole(marker, result.viewport)
    }
  }

  // No level above the frame's fits, and if it says that its own doesn't, then none does.
  claim if succeeds {
    every zoom in @pyramid.levels.min_zoom..=@pyramid.levels.max_zoom {
      if zoom > level_below(result.viewport.zoom) or not result.everything_fits {
        @level_fits(zoom, Viewport { ..result.viewport, zoom: F64(zoom) }) returns false
      }
    }
  }

  if not view.is_valid_size(width, height) { fail :invalid_viewport }
  center =
    world.unproject(world.center_of_bounding_box(@pyramid.shown_spots()) else fail :empty_map)

  // A level may fit although the next one out doesn't, as its badges are different.
  for zoom in reverse @pyramid.levels.min_zoom..@pyramid.levels.max_zoom + 1 {
    viewport = Viewport { center, zoom: F64(zoom), width, height }
    proof shows_its_own_level(zoom)
    if @level_fits(zoom, viewport) { return Frame { viewport, everything_fits: true } }
  }

  max_zoom = @pyramid.levels.max_zoom
  if @pyramid.level_at(max_zoom).ids() is [id] {
    viewport = @centered_on_badge(id, Viewport { center, zoom: F64(max_zoom), width, height })
    if @level_fits(max_zoom, viewport) { return Frame { viewport, everything_fits: true } }
  }

  lowest = Viewport { center, zoom: F64(@pyramid.levels.min_zoom), width, height }
  Frame { viewport: lowest, everything_fits: false }
}

// The marker that holds a point, just as `markers_at` lists it. A zoom outside the levels gets the
// nearest one's. This is quick, however many points the marker has.
pub fn Clusters.marker_of(self, index: Int, zoom: Int) -> Marker fails Problem {
  claim if not 0 <= index < @point_count() {
    fails :unknown_point(index)
  } else if not @shows(index) {
    fails :hidden_point(index)
  } else {
    succeeds
  }

  claim if succeeds { @members(result.id).has(index) }
  claim if succeeds {
    any listed in @markers_at(zoom) { identical(result, listed) }
  }

  @check_shown(index)
  @marker(@pyramid.holder_of(index, zoom))
}

// A viewport of the same size that has a point's own pin wholly on its screen, alone or in a fan.
// It zooms in until the point is a single pin, or to max_zoom, and never zooms out. It's centered
// on the point's marker, unless the pin was already there to see. If that would cut a single pin
// off, it's centered on the pin's middle.
pub fn Clusters.go_to(self, index: Int, viewport: Viewport) -> Destination fails Problem {
  claim if not 0 <= index < @point_count() {
    fails :unknown_point(index)
  } else if not @shows(index) {
    fails :hidden_point(index)
  }

  claim if succeeds {
    identical(result.viewport.width, viewport.width)
      and identical(result.viewport.height, viewport.height)
      and result.viewport.zoom >= viewport.zoom
  }

  claim if succeeds {
    @marker_of(index, level_below(result.viewport.zoom)) returns held
      and identical(result.marker, held)
  }

  // The point's own pin is wholly on the screen, alone or on the page given. `fan_page` claims that
  // of each pin on a page.
  claim if succeeds {
    match result.page {
      none => result.marker.kind is :pin
        and result.marker.id == index
        and @is_drawn_whole(result.marker, result.viewport)
      some(page) => result.marker.kind is not :pin
        and @fan_page(result.marker.id, result.viewport, page) returns fan
        and any leg in fan.legs { leg.point_index == index }
    }
  }

  @check_shown(index)
  check_viewport(viewport)

  zoomed = view.zoomed_in(viewport, F64(@zoom_to_reach(index)))
  marker = @marker_of(index, round_down(zoomed.zoom))
  if marker.kind is :pin {
    Destination { viewport: @view_of_pin(marker, viewport, zoomed), marker, page: none }
  } else {
    centered = @centered_on_marker(marker, zoomed)
    Destination { viewport: centered, marker, page: @page_of(index, marker, centered) }
  }
}

// The lowest level at which a point is a single pin, or the highest if it never is.
fn Clusters.zoom_to_reach(self, index: Int) -> Int {
  proved require @shows(index)

  claim @pyramid.levels.min_zoom <= result <= @pyramid.levels.max_zoom

  for zoom in @pyramid.levels.min_zoom..@pyramid.levels.max_zoom {
    if @pyramid.holder_of(index, zoom) == index { return zoom }
  }

  @pyramid.levels.max_zoom
}

// What a view may be centered on to show a single pin, in the order that they're tried.
type Center = on_marker | on_badge

// The first view that has a single pin wholly on its screen. `zoomed` is `start` at the new zoom.
fn Clusters.view_of_pin(self, pin: Marker, start: Viewport, zoomed: Viewport) -> Viewport
    fails Problem {
  proved require @pyramid.has(pin.id)

  can_stay = zoomed.zoom == start.zoom and @is_drawn_whole(pin, start)
  if can_stay { return start }

  for center in Center.all {
    viewport = match center {
      :on_marker => @centered_on_marker(pin, zoomed)
      :on_badge => @centered_on_badge(pin.id, zoomed)
    }

    if @is_drawn_whole(pin, viewport) { return viewport }
  }

  fail :no_room_for_pin
}

// The page of a group's fan that has one of its points.
fn Clusters.page_of(self, index: Int, group: Marker, viewport: Viewport) -> Int fails Problem {
  proved require @members(group.id).has(index)

  places = @fan_places(group, viewport)
  if places.is_empty() { fail :no_room_for_pin }
  rank = @points_of(group.id).find(index) else never
  rank / places.size
}

fn Clusters.centered_on_marker(self, marker: Marker, viewport: Viewport) -> Viewport {
  proved require @pyramid.has(marker.id)

  center = world.view_center_for(marker.position, @pyramid.forest.groups[marker.id].spot)
  Viewport { ..viewport, center }
}

fn Clusters.centered_on_badge(self, id: Size, viewport: Viewport) -> Viewport {
  proved require id < @pyramid.forest.groups.size

  group = @pyramid.forest.groups[id]
  view.centered_on(group.spot, group.badge, viewport, @pyramid.levels.tile_size)
}

fn Clusters.mark_shown(self, indexes: [Int]) -> List<Bool> fails Problem {
  claim succeeds == indexes.all(index => 0 <= index < @points.size)
  claim if succeeds {
    result.size == @points.size
      and every index, is_shown in result { is_shown == indexes.has(index) }
  }

  var shown = List.filled(@points.size, false)
  for index in indexes {
    @check_index(index)
    shown[index] = true
  }

  shown
}

fn Clusters.level_fits(self, zoom: Int, viewport: Viewport) -> Bool fails Problem {
  claim if succeeds {
    result == every id in @pyramid.level_at(zoom).ids() {
      @is_drawn_whole(@marker(id), viewport) returns true
    }
  }

  proof @pyramid.lists_no_hidden_pin(zoom)
  for id in @pyramid.level_at(zoom).ids() {
    if not @is_drawn_whole(@marker(id), viewport) { return false }
  }

  true
}

fn Clusters.is_drawn_whole(self, marker: Marker, viewport: Viewport) -> Bool fails Problem {
  at = @marker_to_screen(marker, viewport)
  viewport.holds(marker.badge, at.x, at.y)
}

fn Clusters.check_index(self, index: Int) fails Problem {
  if not 0 <= index < @points.size { fail :unknown_point(index) }
}

fn Clusters.check_shown(self, index: Int) fails Problem {
  @check_index(index)
  if not @pyramid.shown[index] { fail :hidden_point(index) }
}

proof fn shows_its_own_level(zoom: Int) {
  require 0 <= zoom <= zoom_limit

  claim level_below(F64(zoom)) == zoom
}
