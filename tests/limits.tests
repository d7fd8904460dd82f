// Each limit on input in NOTES.md, from both sides, in every call that has it.

import markers { Badge, Bounds, Clusters, Levels, Marker, Point, Viewport }
import ./screens { origin, window_at }
import ./stores { one_store }

const earth = Bounds { west: -180.0, south: -90.0, east: 180.0, north: 90.0 }
const square = Badge { width: 30.0, height: 30.0 }
const pin = Marker { id: 0, position: origin, count: 1, badge: square, kind: :pin }

fn one_pin(point: Point = origin, badge: Badge = square) -> Clusters { one_store(point, badge) }

test "a view's zoom goes from -30 to 30, with tiles of any size" {
  tile_size = each(1, 256, Int.max_value())
  clusters = markers.cluster([origin], Levels { max_zoom: 30, tile_size }, _ => square)
  zoom = each(-30.0, -29.5, -5e-324, -0.0, 5e-324, 29.5, 30.0)
  expect clusters.markers_in(window_at(zoom)).size == 1
  expect clusters.markers_within(earth, zoom).size == 1
  expect clusters.to_screen(origin, window_at(zoom)).x == 200.0
  expect clusters.marker_to_screen(pin, window_at(zoom)).x == 200.0
  expect clusters.fan_page(0, window_at(zoom), 0).page_count == 1
  expect clusters.go_to(0, window_at(zoom)).viewport.zoom == max(zoom, 0.0)
}

test "any other zoom is refused" {
  zoom = each(-30.001, 30.001, F64.infinity(), 0.0 / 0.0)
  expect one_pin().markers_in(window_at(zoom)) fails :invalid_zoom
  expect one_pin().markers_within(earth, zoom) fails :invalid_zoom
  expect one_pin().to_screen(origin, window_at(zoom)) fails :invalid_zoom
  expect one_pin().marker_to_screen(pin, window_at(zoom)) fails :invalid_zoom
  expect one_pin().fan_page(0, window_at(zoom), 0) fails :invalid_zoom
  expect one_pin().go_to(0, window_at(zoom)) fails :invalid_zoom
}

test "a point may be at a pole, or any number of turns round the world" {
  point = Point { latitude: each(-90.0, 90.0), longitude: each(-F64.max_value(), 1e18, 180.0) }
  viewport = one_pin(point).go_to(0, window_at(2.0)).viewport
  expect viewport == window_at(2.0, Point { ..point, latitude: viewport.center.latitude })
  expect (viewport.center.latitude - 85.0511287798.copysign(point.latitude)).abs() < 1e-9
  expect one_pin(point).markers_in(viewport).map(marker => marker.position) == [point]
  expect one_pin(point).markers_within(earth, 18.0).size == 1
  expect one_pin(point).to_screen(point, viewport).y == 400.0
  expect one_pin(point).marker_to_screen(Marker { ..pin, position: point }, viewport).y == 400.0
  expect one_pin(point).fan_page(0, viewport, 0).page_count == 1
  expect one_pin(point).frame(30.0, 30.0).everything_fits
}

test "a view may be centered on a pole, and gives finite answers" {
  pole = Point { ..origin, latitude: each(-90.0, 90.0) }
  viewport = window_at(each(-30.0, 2.0, 30.0), pole)
  at = one_pin(pole).to_screen(pole, viewport)
  expect at.x == 200.0 and at.y.is_finite() and (at.y - 400.0).sign() == pole.latitude.sign()
  expect one_pin(pole).marker_to_screen(Marker { ..pin, position: pole }, viewport) == at
  expect one_pin(pole).markers_in(viewport).size == Int(viewport.zoom == -30.0)
}

test "a point that isn't on Earth is refused" {
  point = each(
    Point { ..origin, latitude: -90.001 },
    Point { ..origin, latitude: 90.001 },
    Point { ..origin, latitude: 0.0 / 0.0 },
    Point { ..origin, longitude: F64.infinity() },
    Point { ..origin, longitude: 0.0 / 0.0 },
  )

  expect one_pin(point) fails :invalid_point(0)
  expect one_pin().markers_in(window_at(2.0, point)) fails :invalid_viewport
  expect one_pin().fan_page(0, window_at(2.0, point), 0) fails :invalid_viewport
  expect one_pin().go_to(0, window_at(2.0, point)) fails :invalid_viewport
  expect one_pin().to_screen(point, window_at(2.0)) fails :invalid_position
  expect one_pin()
    .marker_to_screen(Marker { ..pin, position: point }, window_at(2.0)) fails :invalid_position

  south_west = Bounds { ..earth, south: point.latitude, west: point.longitude }
  north_east = Bounds { ..earth, north: point.latitude, east: point.longitude }
  expect one_pin().markers_within(each(south_west, north_east), 2.0) fails :invalid_bounds
}

test "a screen may have any finite size, even 0" {
  viewport = Viewport {
    ..window_at(2.0),
    width: each(0.0, F64.max_value()),
    height: each(0.0, F64.max_value()),
  }

  expect one_pin().markers_in(viewport).size == 1
  expect one_pin().marker_to_screen(pin, viewport).x == viewport.width / 2.0
  expect one_pin().frame(viewport.width, viewport.height).everything_fits
    == (min(viewport.width, viewport.height) > 0.0)

  if min(viewport.width, viewport.height) == 0.0 {
    expect one_pin().fan_page(0, viewport, 0) fails :no_room
    expect one_pin().go_to(0, viewport) fails :no_room_for_pin
  } else {
    expect one_pin().go_to(0, viewport).viewport == viewport
    expect one_pin().fan_page(0, viewport, 0).page_count == 1
  }
}

test "any other screen is refused" {
  size = each(-0.001, F64.infinity(), 0.0 / 0.0)
  viewport =
    each(Viewport { ..window_at(2.0), width: size }, Viewport { ..window_at(2.0), height: size })
  expect one_pin().markers_in(viewport) fails :invalid_viewport
  expect one_pin().to_screen(origin, viewport) fails :invalid_viewport
  expect one_pin().marker_to_screen(pin, viewport) fails :invalid_viewport
  expect one_pin().fan_page(0, viewport, 0) fails :invalid_viewport
  expect one_pin().frame(viewport.width, viewport.height) fails :invalid_viewport
  expect one_pin().go_to(0, viewport) fails :invalid_viewport
}

test "a badge may have any size up to 1e300" {
  badge = Badge { width: each(5e-324, 1e300), height: each(5e-324, 1e300) }
  expect one_pin(origin, badge).markers_in(window_at(2.0)).map(marker => marker.badge) == [badge]
  expect one_pin(origin, Badge { ..badge, width: 1.001e300 }) fails :invalid_badge(1)
  expect one_pin(origin, Badge { ..badge, height: 1.001e300 }) fails :invalid_badge(1)
}
