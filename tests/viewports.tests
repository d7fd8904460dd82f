import markers { Badge, Bounds, Clusters, Levels, Marker, Offset, Point, Viewport }
import ./scenes { Area, Scene, Sheet, Style }
import ./screens { origin, phone_at, window_at }
import ./stores { levels, measure, on_equator }

fn ids_of(found: [Marker]) -> List<Int> { found.map(marker => marker.id).sorted() }

// Each badge is 30 pixels square, and on the equator.
fn squares_at(longitudes: [F64]) -> Clusters {
  markers.cluster(on_equator(longitudes), levels, count => Style.fixed.measure(count))
}

// Steps through the quarter zooms from -2 to 30, and gives the whole zoom below each one too.
fn zoom_for(index: Int) -> (F64, Int) {
  quarters = index * 37 % 129
  (F64(quarters) / 4.0 - 2.0, quarters / 4 - 2)
}

fn expect_just_what_shows(shown: [Marker], level: [Marker], sheet: Sheet, screen: Area) {
  expect shown.all(marker => level.has(marker))
  for marker in level {
    gap = sheet.gap(screen, sheet.area(marker.position, marker.badge))
    times = shown.count(other => other.id == marker.id)
    expect if gap.abs() <= sheet.rounding() { times <= 1 } else { times == Int(gap < 0.0) }
  }
}

test "a viewport has just the badges that show in it, once each" (
  scene: Scene,
  width: u8,
  height: u8,
) {
  clusters = scene.cluster()
  for index, center in scene.points() {
    (zoom, level) = zoom_for(index)
    viewport = Viewport { center, zoom, width: F64(width), height: F64(height) }
    sheet = Sheet.new(scene.levels(), zoom)
    screen = sheet.screen(viewport)
    expect_just_what_shows(clusters.markers_in(viewport), clusters.markers_at(level), sheet, screen)
  }
}

// The bounds start a few pixels from a point, so that their edges often cut through badges.
test "bounds have just the badges that show in them, once each" (
  scene: Scene,
  shift: (i8, i8),
  width: u8,
  height: u8,
) {
  clusters = scene.cluster()
  for index, near in scene.points() {
    (zoom, level) = zoom_for(index)
    sheet = Sheet.new(scene.levels(), zoom)
    degrees_per_pixel = 360.0 / sheet.width
    west = near.longitude + F64(shift.0) * degrees_per_pixel
    east = west + F64(width) * degrees_per_pixel
    north = (near.latitude + F64(shift.1) * degrees_per_pixel).clamp(-90.0, 90.0)
    south = max(north - F64(height) * degrees_per_pixel, -90.0)

    (left, top) = sheet.mercator(Point { latitude: north, longitude: west })
    (right, bottom) = sheet.mercator(Point { latitude: south, longitude: east })
    screen = Area { left, top, width: right - left, height: bottom - top }
    shown = clusters.markers_within(Bounds { west, south, east, north }, zoom)
    expect_just_what_shows(shown, clusters.markers_at(level), sheet, screen)
  }
}

// Each step is about half as far from a pole, from the equator to the pole itself.
fn toward_pole(steps: i8) -> F64 {
  (90.0 - 90.0 / (F64(steps).abs() / 2.0).exp2()).copysign(F64(steps))
}

// The world is 32 to 1,024 pixels wide, so a screen or a badge can reach from the map to a pole.
test "wherever a view is dragged, it lists and draws each marker where it is" (
  scene: Scene,
  steps: (i8, i8),
  height: u8,
  is_tall: Bool,
) {
  clusters = markers.cluster(scene.points(), scene.levels(), count => {
    badge = scene.style.measure(count)
    Badge { ..badge, height: badge.height * if is_tall { 20.0 } else { 1.0 } }
  })

  (a, b) = (toward_pole(steps.0), toward_pole(steps.1))
  for half_zooms in -6..=2 {
    zoom = F64(half_zooms) / 2.0
    sheet = Sheet.new(scene.levels(), zoom)
    level = clusters.markers_at(half_zooms.floor_div(2))

    center = Point { latitude: a, longitude: b }
    viewport = Viewport { center, zoom, width: 400.0, height: 8.0 * F64(height) }
    screen = sheet.screen(viewport)
    expect_just_what_shows(clusters.markers_in(viewport), level, sheet, screen)
    for marker in level {
      y = clusters.marker_to_screen(marker, viewport).y
      expect (screen.top + y - sheet.pixel(marker.position).1).abs() <= sheet.rounding()
    }

    bounds = Bounds { west: -180.0, south: min(a, b), east: 180.0, north: max(a, b) }
    top = sheet.mercator(Point { ..origin, latitude: bounds.north }).1
    bottom = sheet.mercator(Point { ..origin, latitude: bounds.south }).1
    band = Area { left: 0.0, top, width: sheet.width, height: bottom - top }
    expect_just_what_shows(clusters.markers_within(bounds, zoom), level, sheet, band)
  }
}

test "bounds at a fractional zoom get the level below it" {
  clusters = squares_at([0.0, 1.0])  // These split at zoom 6.
  bounds = Bounds { west: -5.0, south: -5.0, east: 5.0, north: 5.0 }
  for zoom in [5.0, 5.5, 5.999999999999999] {
    expect clusters.markers_within(bounds, zoom).map(marker => marker.count) == [2]
  }

  expect clusters.markers_within(bounds, 6.0).map(marker => marker.count) == [1, 1]
}

test "a badge leaves the bounds as the map zooms in" {
  // Half a badge is one degree at zoom 4.4.
  bounds = Bounds { west: 1.0, south: -5.0, east: 5.0, north: 5.0 }
  expect ids_of(squares_at([0.0]).markers_within(bounds, 4.35)) == [0]
  expect squares_at([0.0]).markers_within(bounds, 4.45).is_empty()
}

test "a position is drawn where the map has it, at whole zooms or between them" (scene: Scene) {
  clusters = scene.cluster()
  points = scene.points()
  for index, center in points {
    viewport = window_at(zoom_for(index).0, center)
    sheet = Sheet.new(scene.levels(), viewport.zoom)
    screen = sheet.screen(viewport)
    for position in points {
      at = clusters.to_screen(position, viewport)
      (x, y) = sheet.pixel(position)
      expect sheet.wrapped(screen.left + at.x - x).abs() <= sheet.rounding()
      expect (screen.top + at.y - y).abs() <= sheet.rounding()

      // It's in the copy of the world that's nearest the center.
      expect (at.x - viewport.width / 2.0).abs() <= sheet.width / 2.0 + sheet.rounding()
    }
  }
}

test "half a zoom spreads the map by the square root of 2" {
  at = squares_at([]).to_screen(Point { ..origin, longitude: 90.0 }, window_at(2.5))
  expect (at.x - (200.0 + 256.0 * 2.0.sqrt())).abs() < 1e-9 and at.y == 400.0
}

test "badges don't overlap on the screen, at whole zooms or between them" (scene: Scene) {
  clusters = scene.cluster()
  for index, center in scene.points() {
    zoom = min(F64(scene.levels().min_zoom) + F64(index) / 3.0, 30.0)
    viewport = window_at(zoom, center)
    sheet = Sheet.new(scene.levels(), zoom)
    areas = clusters.markers_in(viewport).map(marker => {
      at = clusters.marker_to_screen(marker, viewport)
      scenes.area_at(at.x, at.y, marker.badge)
    })

    for at, area in areas {
      expect areas[..at].all(other => sheet.gap(area, other) >= 0.0)
    }
  }
}

test "a badge shows before its center does" {
  clusters = squares_at([90.0])
  expect clusters.to_screen(Point { ..origin, longitude: 90.0 }, window_at(2.0))
    == Offset { x: 456.0, y: 400.0 }
  expect ids_of(clusters.markers_in(Viewport { ..window_at(2.0), width: 481.0 })).is_empty()
  expect ids_of(clusters.markers_in(Viewport { ..window_at(2.0), width: 483.0 })) == [0]
}

test "past max_zoom, a group may be off a screen that's centered on one of its points" {
  first = Point { latitude: 48.8606, longitude: 2.3376 }
  points: List<Point> = [first, Point { ..first, longitude: 2.3392 }]
  viewport = phone_at(19.0, first)
  expect markers.cluster(points, Levels { max_zoom: 14 }, measure).markers_in(viewport).is_empty()

  listed = markers.cluster(points, Levels { max_zoom: 19 }, measure).markers_in(viewport)
  expect listed.map(marker => (marker.id, marker.kind)) == [(0, :pin)]
}

test "north is up, and the date line is no gap" {
  viewport = window_at(2.0, Point { ..origin, longitude: 157.5 })
  at = squares_at([]).to_screen(Point { latitude: 66.51326, longitude: -157.5 }, viewport)
  expect at.x == 328.0 and (at.y - 144.0).abs() < 0.001
}

test "bounds may cross the date line, or go right round" {
  clusters = squares_at([-175.0, 0.0, 175.0])
  (west, east, expected) = each(
    (-10.0, 10.0, "[1]"),
    (170.0, -170.0, "[0, 2]"),
    (170.0, 190.0, "[0, 2]"),
    (-190.0, -170.0, "[0, 2]"),
    (710.0, 730.0, "[1]"),
    (10.0, -10.0, "[0, 2]"),
    (530.0, -170.0, "[0, 2]"),
    (-180.0, 180.0, "[0, 1, 2]"),
    (-500.0, 500.0, "[0, 1, 2]"),
  )

  bounds = Bounds { west, south: -10.0, east, north: 10.0 }
  expect "{ids_of(clusters.markers_within(bounds, 6.0))}" == expected
  expect clusters.markers_within(Bounds { ..bounds, south: 1.0 }, 6.0).is_empty()
  expect clusters.markers_within(Bounds { ..bounds, north: -1.0 }, 6.0).is_empty()
}

test "views that make no sense are refused" {
  clusters = squares_at([0.0])
  nowhere = Point { latitude: 91.0, longitude: 0.0 }
  expect clusters.markers_in(Viewport { ..window_at(2.0), width: -1.0 }) fails :invalid_viewport
  expect clusters.markers_in(window_at(2.0, nowhere)) fails :invalid_viewport
  expect clusters.markers_in(window_at(each(30.5, -30.5, 0.0 / 0.0))) fails :invalid_zoom
  expect clusters.to_screen(nowhere, window_at(2.0)) fails :invalid_position

  upside_down = Bounds { west: 0.0, south: 1.0, east: 1.0, north: 0.0 }
  expect clusters.markers_within(upside_down, 3.0) fails :invalid_bounds
}

test "no view causes a panic" (viewport: Viewport, bounds: Bounds, position: Point) {
  clusters = squares_at([-175.0, 0.0, 175.0])
  _ = clusters.markers_in(viewport) catch _ {}
  _ = clusters.markers_within(bounds, viewport.zoom) catch _ {}
  _ = clusters.to_screen(position, viewport) catch _ {}
}
