// Views that are dragged past the top or bottom of the map, which ends at about 85.05 degrees.

import markers { Bounds, Clusters, Offset, Point, Viewport }
import ./screens { origin, phone_at }
import ./stores { measure, one_store }

test "a pin stays on its place when the view's center leaves the map" {
  (north, y) = each((1.0, "594.12"), (-1.0, "105.88"))
  clusters = one_store(Point { latitude: 51.5074 * north, longitude: -0.1278 }, measure(1))
  viewport = phone_at(1.0, Point { ..origin, latitude: 88.0 * north })
  [pin] = clusters.markers_in(viewport) else panic("the pin is on the screen")
  expect clusters.marker_to_screen(pin, viewport).y.to_fixed(2) == y
}

test "a pin whose place is off the screen isn't listed" {
  london = Point { latitude: 51.5074, longitude: -0.1278 }
  clusters = one_store(london, measure(1))
  viewport = phone_at(2.0, Point { ..origin, latitude: 88.0 })
  expect clusters.markers_in(viewport).is_empty()
  expect clusters.to_screen(london, viewport).y.to_fixed(2) == "838.25"
}

test "bounds that are wholly off the map don't have a pin that's on its edge" {
  clusters = one_store(Point { ..origin, latitude: 89.0 }, measure(1))
  bounds = Bounds { west: -1.0, south: 87.0, east: 1.0, north: 89.0 }
  expect clusters.markers_within(bounds, 10.0).is_empty()
  expect clusters.markers_within(Bounds { ..bounds, south: 85.0 }, 10.0).size == 1
}

test "going to a point past the edge centers on the edge, where its pin is" {
  clusters = one_store(Point { ..origin, latitude: each(89.0, -89.0, 90.0, -90.0) }, measure(1))
  destination = clusters.go_to(0, phone_at(5.0))
  expect destination.viewport.zoom == 5.0
  expect clusters.marker_to_screen(destination.marker, destination.viewport)
    == Offset { x: 195.0, y: 350.0 }
}
