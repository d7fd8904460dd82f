// Pins that only fit the screen if their middle is at its center, and not their point.

import markers { Badge, Clusters, Frame, Levels, Offset, Point, Viewport }
import ./scenes
import ./screens { origin }
import ./shapes { Shape }
import ./stores { levels, one_store }

const tall_pin = Badge { width: 100.0, height: 110.0, anchor_y: 1.0 }

fn tall_store() -> Clusters { one_store(origin, tall_pin) }

fn elsewhere(height: F64) -> Viewport {
  Viewport { center: Point { latitude: 40.0, longitude: 40.0 }, zoom: 10.0, width: 320.0, height }
}

fn tip_in(viewport: Viewport) -> Offset { tall_store().to_screen(origin, viewport) }

test "going to a tall pin centers its middle, but only if its tip won't do" {
  (height, y) = each((200.0, 155.0), (220.0, 110.0))
  viewport = tall_store().go_to(0, elsewhere(height)).viewport
  expect viewport.zoom == 10.0 and tip_in(viewport) == Offset { x: 160.0, y }
}

test "so does framing it" {
  (height, y) = each((200.0, 155.0), (220.0, 110.0))
  Frame { viewport, everything_fits } = tall_store().frame(320.0, height)
  expect everything_fits and viewport.zoom == 18.0
  expect tip_in(viewport) == Offset { x: 160.0, y }
}

test "a pin that's taller than the screen has no room, and is framed at the lowest level" {
  expect tall_store().go_to(0, elsewhere(100.0)) fails :no_room_for_pin
  viewport = Viewport { center: origin, zoom: 0.0, width: 320.0, height: 100.0 }
  expect tall_store().frame(320.0, 100.0) == Frame { viewport, everything_fits: false }
}

fn expect_whole(clusters: Clusters, viewport: Viewport) {
  [marker] = clusters.markers_in(viewport) else panic("the marker is on the screen")
  at = clusters.marker_to_screen(marker, viewport)
  area = scenes.area_at(at.x, at.y, marker.badge)
  expect area.margin_in(viewport.width, viewport.height) >= 0.0
}

// The store may be on the date line or past the map's edge, and so may the middle of its pin.
test "any pin that's smaller than the screen can be gone to, and any lone badge framed" (
  shape: Shape,
  spare: (u8, u8),
  position: (i8, i8),
  zoom_step: u8,
) {
  // The screen is larger than the badge by anything from just over a thousandth of a pixel.
  badge = shape.tall_badge()
  (width, height) = (badge.width + 0.0011 + F64(spare.0), badge.height + 0.0011 + F64(spare.1))

  store = Point {
    latitude: F64(position.0) * 90.0 / 128.0,
    longitude: F64(position.1) * 180.0 / 128.0,
  }

  zoom = Int(zoom_step) % 31
  trio = markers.cluster([store, store, store], Levels { max_zoom: zoom }, _ => badge)
  alone = trio.narrow([1], _ => badge)

  start = Viewport { center: origin, zoom: F64(zoom), width, height }
  expect_whole(alone, alone.go_to(1, start).viewport)
  for clusters in [alone, trio] {
    frame = clusters.frame(width, height)
    expect frame.everything_fits and frame.viewport.zoom == F64(zoom)
    expect_whole(clusters, frame.viewport)
  }
}

test "a lone group is framed on the middle of its badge, but going to its point centers the marker" {
  pair = markers.cluster([origin, origin], levels, count => {
    if count == 1 { Badge { width: 20.0, height: 20.0 } } else { tall_pin }
  })

  expect tip_in(pair.frame(320.0, 200.0).viewport) == Offset { x: 160.0, y: 155.0 }
  expect tip_in(pair.go_to(1, elsewhere(200.0)).viewport) == Offset { x: 160.0, y: 100.0 }
}

test "a frame isn't moved if a lower level fits, or if the highest has two markers" {
  // These two are one group up to zoom 8, and their pins are too tall.
  points: List<Point> = [Point { ..origin, longitude: -0.5 }, Point { ..origin, longitude: 0.5 }]
  (height, zoom, everything_fits) = each((20.0, 8.0, true), (110.0, 0.0, false))
  pair = markers.cluster(points, levels, count => {
    if count == 1 { Badge { ..tall_pin, width: 200.0 } } else { Badge { ..tall_pin, height } }
  })

  viewport = Viewport { center: origin, zoom, width: 900.0, height: 200.0 }
  expect pair.frame(900.0, 200.0) == Frame { viewport, everything_fits }
}

test "a pin that's wider than the world has no room if the copy that's drawn is cut off" {
  // With its middle at the center, the flag is on 10, and the nearer copy on 266.
  long_flag = Badge { width: 300.0, height: 30.0, anchor_x: 0.0 }
  clusters = markers.cluster([origin], Levels { max_zoom: 0 }, _ => long_flag)
  viewport = Viewport { center: origin, zoom: 0.0, width: 320.0, height: 200.0 }
  expect clusters.go_to(0, viewport) fails :no_room_for_pin
  expect clusters.frame(320.0, 200.0) == Frame { viewport, everything_fits: false }
}
