// Pins that only fit the screen if their middle is at its center, and not their point.

import markers { Badge, Clusters, Frame, Offset, Point, Viewport }
import ./stores { levels, origin }

const tall_pin = Badge { width: 100.0, height: 110.0, anchor_y: 1.0 }

fn one_store() -> Clusters { markers.cluster([origin], levels, _ => tall_pin) }

fn elsewhere(height: F64) -> Viewport {
  Viewport { center: Point { latitude: 40.0, longitude: 40.0 }, zoom: 10.0, width: 320.0, height }
}

fn tip_in(viewport: Viewport) -> Offset { one_store().to_screen(origin, viewport) }

test "going to a tall pin centers its middle, but only if its tip won't do" {
  (height, y) = each((200.0, 155.0), (220.0, 110.0))
  viewport = one_store().go_to(0, elsewhere(height)).viewport
  expect viewport.zoom == 10.0 and tip_in(viewport) == Offset { x: 160.0, y }
}

test "so does framing it" {
  (height, y) = each((200.0, 155.0), (220.0, 110.0))
  Frame { viewport, everything_fits } = one_store().frame(320.0, height)
  expect everything_fits and viewport.zoom == 18.0
  expect tip_in(viewport) == Offset { x: 160.0, y }
}

test "a pin that's taller than the screen has no room, and is framed at the lowest level" {
  expect one_store().go_to(0, elsewhere(100.0)) fails :no_room_for_pin
  viewport = Viewport { center: origin, zoom: 0.0, width: 320.0, height: 100.0 }
  expect one_store().frame(320.0, 100.0) == Frame { viewport, everything_fits: false }
}
