// Views that are dragged past the top or bottom of the map, which ends at about 85.05 degrees.

import markers { Bounds, Destination, Offset, Point }
import ./piles { expect_at, points_on }
import ./screens { origin, phone_at }
import ./stores { is_near, levels, measure, one_store }

test "a pin stays on its place when the view's center leaves the map" {
  (north, y) = each((1.0, "594.12"), (-1.0, "105.88"))
  clusters = one_store(Point { latitude: 51.5074 * north, longitude: -0.1278 }, measure(1))
  viewport = phone_at(1.0, Point { ..origin, latitude: 88.0 * north })
  [pin] = clusters.markers_in(viewport) else panic("the pin is on the screen")
  expect clusters.marker_to_screen(pin, viewport).y.to_fixed(2) == y
}

test "a pin whose place is off the screen isn't listed" {
  london = Point { latitude: 51.5074, longitude: -0.1278 }
  clusters = one_store(london, measure(1))
  viewport = phone_at(2.0, Point { ..origin, latitude: 88.0 })
  expect clusters.markers_in(viewport).is_empty()
  expect clusters.to_screen(london, viewport).y.to_fixed(2) == "838.25"
}

test "bounds that are wholly off the map don't have a pin that's on its edge" {
  clusters = one_store(Point { ..origin, latitude: 89.0 }, measure(1))
  bounds = Bounds { west: -1.0, south: 87.0, east: 1.0, north: 89.0 }
  expect clusters.markers_within(bounds, 10.0).is_empty()
  expect clusters.markers_within(Bounds { ..bounds, south: 85.0 }, 10.0).size == 1
}

test "going to a point past the edge centers on the edge, where its pin is" {
  clusters = one_store(Point { ..origin, latitude: each(89.0, -89.0, 90.0, -90.0) }, measure(1))
  destination = clusters.go_to(0, phone_at(5.0))
  expect destination.viewport.zoom == 5.0
  expect clusters.marker_to_screen(destination.marker, destination.viewport)
    == Offset { x: 195.0, y: 350.0 }
}

test "two points past the edge are one group on it, and going to one gives their ring" {
  points: List<Point> = [Point { ..origin, latitude: 89.0 }, Point { ..origin, latitude: 87.0 }]
  clusters = markers.cluster(points, levels, measure)
  [group] = clusters.markers_at(18) else panic("there's one marker")
  expect group.kind is :never_splits and is_near(group.position, 85.0511, 0.0)

  Destination { viewport, marker, page } = clusters.go_to(1, phone_at(5.0))
  expect viewport == phone_at(18.0, group.position) and marker == group and page == 0

  legs = clusters.fan_page(group.id, viewport, 0).legs
  expect points_on(legs) == [0, 1]
  expect_at(legs, [(0.0, -35.0), (0.0, 65.0)])
}
