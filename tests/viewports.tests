import markers { Badge, Bounds, Clusters, Levels, Marker, Offset, Point, Viewport }
import ./scenes { Scene, Sheet, Style }

fn ids_of(found: [Marker]) -> List<Int> { found.map(marker => marker.id).sorted() }

// Each badge is 30 pixels square.
fn on_equator(longitudes: [F64]) -> Clusters {
  points = longitudes.map(longitude => Point { latitude: 0.0, longitude })
  markers.cluster(points, Levels { max_zoom: 18 }, count => Style.fixed.measure(count))
}

const origin = Point { latitude: 0.0, longitude: 0.0 }
const phone = Viewport { center: origin, zoom: 2.0, width: 400.0, height: 800.0 }

test "a viewport has just the badges that show in it, once each" (
  scene: Scene,
  width: u8,
  height: u8,
) {
  clusters = scene.cluster()
  for index, center in scene.points() {
    zoom = F64(index * 37 % 129) / 4.0 - 2.0
    viewport = Viewport { center, zoom, width: F64(width), height: F64(height) }
    sheet = Sheet.new(scene.levels(), zoom)
    screen = sheet.area(center, Badge { width: viewport.width, height: viewport.height })

    shown = clusters.markers_in(viewport)
    level = clusters.markers_at(index * 37 % 129 / 4 - 2)
    expect shown.all(marker => level.has(marker))
    for marker in level {
      gap = sheet.gap(screen, sheet.area(marker.position, marker.badge))
      times = shown.count(other => other.id == marker.id)
      expect if gap.abs() <= sheet.rounding() { times <= 1 } else { times == Int(gap < 0.0) }
    }
  }
}

test "badges don't overlap on the screen, at whole zooms or between them" (scene: Scene) {
  clusters = scene.cluster()
  for index, center in scene.points() {
    zoom = min(F64(scene.levels().min_zoom) + F64(index) / 3.0, 30.0)
    viewport = Viewport { ..phone, center, zoom }
    sheet = Sheet.new(scene.levels(), zoom)
    areas = clusters.markers_in(viewport).map(marker => {
      at = clusters.to_screen(marker.position, viewport)
      scenes.area_at(at.x, at.y, marker.badge)
    })

    for at, area in areas {
      expect areas[..at].all(other => sheet.gap(area, other) >= 0.0)
    }
  }
}

test "a badge shows before its center does" {
  clusters = on_equator([90.0])
  expect clusters.to_screen(Point { ..origin, longitude: 90.0 }, phone)
    == Offset { x: 456.0, y: 400.0 }
  expect ids_of(clusters.markers_in(Viewport { ..phone, width: 481.0 })).is_empty()
  expect ids_of(clusters.markers_in(Viewport { ..phone, width: 483.0 })) == [0]
}

test "north is up, and the date line is no gap" {
  viewport = Viewport { ..phone, center: Point { ..origin, longitude: 157.5 } }
  at = on_equator([]).to_screen(Point { latitude: 66.51326, longitude: -157.5 }, viewport)
  expect at.x == 328.0 and (at.y - 144.0).abs() < 0.001
}

test "bounds may cross the date line, or go right round" {
  clusters = on_equator([-175.0, 0.0, 175.0])
  (west, east, expected) = each(
    (-10.0, 10.0, "[1]"),
    (170.0, -170.0, "[0, 2]"),
    (170.0, 190.0, "[0, 2]"),
    (-190.0, -170.0, "[0, 2]"),
    (710.0, 730.0, "[1]"),
    (-180.0, 180.0, "[0, 1, 2]"),
    (-500.0, 500.0, "[0, 1, 2]"),
  )

  bounds = Bounds { west, south: -10.0, east, north: 10.0 }
  expect "{ids_of(clusters.markers_within(bounds, 6.0))}" == expected
  expect clusters.markers_within(Bounds { ..bounds, south: 1.0 }, 6.0).is_empty()
  expect clusters.markers_within(Bounds { ..bounds, north: -1.0 }, 6.0).is_empty()
}

test "views that make no sense are refused" {
  clusters = on_equator([0.0])
  nowhere = Point { latitude: 91.0, longitude: 0.0 }
  expect clusters.markers_in(Viewport { ..phone, width: -1.0 }) fails :invalid_viewport
  expect clusters.markers_in(Viewport { ..phone, center: nowhere }) fails :invalid_viewport
  expect clusters.markers_in(Viewport {
    ..phone,
    zoom: each(30.5, -30.5, 0.0 / 0.0),
  }) fails :invalid_zoom

  expect clusters.to_screen(nowhere, phone) fails :invalid_position

  upside_down = Bounds { west: 0.0, south: 1.0, east: 1.0, north: 0.0 }
  expect clusters.markers_within(upside_down, 3.0) fails :invalid_bounds
}

test "no view causes a panic" (viewport: Viewport, bounds: Bounds, position: Point) {
  clusters = on_equator([-175.0, 0.0, 175.0])
  _ = clusters.markers_in(viewport) catch _ {}
  _ = clusters.markers_within(bounds, viewport.zoom) catch _ {}
  _ = clusters.to_screen(position, viewport) catch _ {}
}
