import ./tests/stores { on_equator }

fn square(_count: Int) -> Badge { Badge { width: 32.0, height: 32.0 } }

fn Clusters.summary(self, zoom: Int) -> List<(List<Int>, Kind)> {
  @markers_at(zoom).map(marker => (@points_of(marker.id), marker.kind))
}

test "groups split as the map zooms in, apart from points on one spot" {
  // A degree is 23 pixels at zoom 5, and 46 at zoom 6.
  clusters = cluster(on_equator([0.0, 1.0, 0.0]), Levels { max_zoom: 18 }, square)
  expect clusters.summary(5) == [([0, 1, 2], :splits_at(6))]
  expect clusters.summary(6) == [([0, 2], :never_splits), ([1], :pin)]
  expect clusters.markers_at(18) == clusters.markers_at(6)
  expect (clusters.markers_at(5)[0].position.longitude - 1.0 / 3.0).abs() < 1e-9
}

test "a pin between two others joins the nearer, to its east or to its west" {
  // At zoom 5, the middle pin is 30 pixels from the first and 20 from the last.
  east = each(1.0, -1.0)
  points = on_equator([0.0, 1.3 * east, 2.2 * east])
  clusters = cluster(points, Levels { max_zoom: 18 }, square)
  expect clusters.markers_at(5).map(marker => clusters.points_of(marker.id)).sorted()
    == [[0], [1, 2]]
}

test "a close pair doesn't take in a pin that its badge is clear of" {
  // At zoom 5, the pair's center is 34 pixels from the first pin.
  east = each(1.0, -1.0)
  clusters = cluster(on_equator([0.0, 1.3 * east, 1.7 * east]), Levels { max_zoom: 5 }, square)
  expect clusters.markers_at(5).map(marker => marker.count).sorted() == [1, 2]
}

test "larger tiles split a group one level sooner" {
  clusters = cluster(on_equator([0.0, 1.0]), Levels { max_zoom: 18, tile_size: 512 }, square)
  expect clusters.summary(0) == [([0, 1], :splits_at(5))]
}

test "points that are still too close at max_zoom never split" {
  clusters = cluster(on_equator([0.0, 1.0]), Levels { max_zoom: 5 }, square)
  expect clusters.summary(0) == [([0, 1], :never_splits)]
}

test "a zoom outside the levels gets the nearest level" {
  clusters = cluster(on_equator([0.0, 1.0]), Levels { min_zoom: 5, max_zoom: 6 }, square)
  expect clusters.markers_at(Int.min_value()) == clusters.markers_at(5)
  expect clusters.markers_at(Int.max_value()) == clusters.markers_at(6)
}

test "a pin keeps its point exactly, even off the map's edge" {
  pole = Point { latitude: 90.0, longitude: 0.1 }
  expect cluster([pole], Levels { max_zoom: 3 }, square).markers_at(0)
    == [Marker { id: 0, position: pole, count: 1, badge: square(1), kind: :pin }]
}

expect cluster([], Levels { max_zoom: 3 }, square).markers_at(2).is_empty()

test "each count is measured once" {
  var counts = List<Int>()
  _ = cluster(on_equator([0.0, 0.0, 90.0, 90.0]), Levels { max_zoom: 9 }, count => {
    counts.push(count)
    square(count)
  })

  expect counts == [1, 2]
}

test "levels that make no sense are refused" {
  levels = each(
    Levels { min_zoom: -1, max_zoom: 3 },
    Levels { min_zoom: 4, max_zoom: 3 },
    Levels { max_zoom: 31 },
    Levels { max_zoom: 3, tile_size: 0 },
  )

  expect cluster([], levels, square) fails :invalid_levels
}

test "a refusal names the bad point, badge or id" {
  levels = Levels { max_zoom: 3 }
  swapped = Point { latitude: 151.2, longitude: -33.9 }
  expect cluster([swapped], levels, square) fails :invalid_point(0)
  expect cluster(on_equator([0.0, 0.0 / 0.0]), levels, square) fails :invalid_point(1)

  trio = on_equator([0.0, 0.0, 0.0])
  expect cluster(trio, levels, count => Badge {
    width: F64(3 - count),
    height: 9.0,
  }) fails :invalid_badge(3)

  expect cluster(trio, levels, square).points_of(-1) fails :unknown_marker(-1)
  expect cluster(trio, levels, square).points_of(5) fails :unknown_marker(5)
}

expect "{Problem.invalid_levels}"
  == "levels need 0 <= min_zoom <= max_zoom <= 30, and tile_size > 0"

expect "{Problem.invalid_zoom}" == "a view needs a zoom from -30 to 30"

expect "{Problem.invalid_viewport}"
  == "a viewport needs a center on Earth, and a finite size of 0 or more"

expect "{Problem.invalid_bounds}"
  == "bounds need -90 <= south <= north <= 90, and finite longitudes"

expect "{Problem.unknown_marker(9)}" == "no marker has the id 9"
