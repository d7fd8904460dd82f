import markers { Problem }
import ./scenes { Scene }
import ./stores { full_map, matches }

test "a store's marker shrinks as the map zooms in, and a zoom outside the levels gets the nearest" {
  (zoom, count) = each((-4, 5), (2, 5), (9, 4), (11, 3), (12, 2), (25, 2))
  expect full_map().marker_of(1, zoom).count == count
}

test "any whole zoom has a nearest level" {
  expect full_map().marker_of(1, Int.min_value()).count == 5
  expect full_map().marker_of(1, Int.max_value()).count == 2
}

test "among the matches, a store's marker only has matches" {
  expect matches().marker_of(1, 11).count == 2
  pin = matches().marker_of(1, 12)
  expect pin.id == 1 and pin.kind is :pin
}

test "a hidden point has no marker, and nor does an index that's no point's" {
  expect matches().marker_of(0, 12) fails :hidden_point(0)
  index = each(5, -1, Int.min_value(), Int.max_value())
  expect each(full_map(), matches()).marker_of(index, 12) fails :unknown_point(index)
}

expect "{Problem.hidden_point(0)}" == "point 0 is hidden, since the map is narrowed to others"

test "each point's marker is the one that its level lists it in" (scene: Scene, search: u32) {
  found = scene.narrowed(search)
  for clusters in [scene.cluster(), found] {
    for zoom in scene.levels().min_zoom - 1..=scene.levels().max_zoom + 1 {
      for marker in clusters.markers_at(zoom) {
        expect clusters.points_of(marker.id).all(index => clusters.marker_of(index, zoom) == marker)
      }
    }
  }

  shown = scene.matches(search)
  for index in 0..scene.size {
    if not shown.has(index) { expect found.marker_of(index, 9) fails :hidden_point(index) }
  }
}
