import markers { Badge, Bounds, Clusters, Kind, Marker, Problem }
import ./piles { points_on }
import ./scenes { Scene }
import ./screens { phone_at }
import ./stores { full_map, is_near, matches, measure }

fn ids_at(clusters: Clusters, zoom: Int) -> List<Int> {
  clusters.markers_at(zoom).map(marker => marker.id).sorted()
}

test "the matches are grouped alone, and keep their indexes" {
  full = full_map()
  found = full.narrow([4, 2, 1, 2], measure)
  [group] = found.markers_at(9) else panic("there's one marker")
  expect is_near(group.position, 48.8573, 2.3273) and group.kind == :splits_at(10)
  expect found.points_of(group.id) == [1, 2, 4]
  expect ids_at(found, 12) == [1, 2, 4] and found.markers_at(12).all(pin => pin.kind is :pin)
  expect full.markers_at(9).sum(marker => marker.count) == 5
}

test "a hidden point's index is no marker's id" {
  id = each(0, 3)
  expect matches().points_of(id) fails :unknown_marker(id)
  expect matches().fan_out(id) fails :unknown_marker(id)
  expect matches().fan_page(id, phone_at(3.0), 0) fails :unknown_marker(id)
}

test "narrowing a narrowed map can bring points back" {
  others = matches().narrow([0, 3], measure)
  for zoom in 0..=3 {
    expect others.markers_at(zoom).map(marker => others.points_of(marker.id)) == [[0, 3]]
  }

  for zoom in 4..=18 { expect ids_at(others, zoom) == [0, 3] }
}

test "narrowing to nothing gives an empty map, which can be narrowed again" {
  nothing = matches().narrow([], measure)
  expect nothing.markers_at(each(0..=18)).is_empty()
    and nothing.markers_in(phone_at(3.0)).is_empty()
  expect ids_at(nothing.narrow([3], measure), 0) == [3]
}

test "the first index that's not a point's is named" {
  expect matches().narrow([1, 5, -1], measure) fails :unknown_point(5)
  index = each(-1, Int.min_value(), Int.max_value())
  expect matches().narrow([0, index, 5], measure) fails :unknown_point(index)
}

expect "{Problem.unknown_point(5)}" == "no point has the index 5"

test "narrowing measures each count once, and refuses a bad badge" {
  var counts = List<Int>()
  _ = full_map().narrow([0, 1, 3], count => {
    counts.push(count)
    measure(count)
  })

  expect counts == [1, 2, 3]
  expect full_map()
    .narrow([0, 1], count => Badge { width: F64(2 - count), height: 9.0 }) fails :invalid_badge(2)
}

fn groups_at(clusters: Clusters, zoom: Int) -> List<(List<Int>, Kind)> {
  clusters.markers_at(zoom)
    .map(marker => (clusters.points_of(marker.id), marker.kind))
    .sorted_by(group => group.0[0])
}

test "the matches are grouped by the measure that narrow is given" {
  square = Badge { width: 100.0, height: 100.0 }
  found = full_map().narrow([1, 2, 4], _ => square)
  expect groups_at(found, 11) == [([1, 2, 4], :splits_at(12))]
  for zoom in [12, 13] {
    expect groups_at(found, zoom) == [([1, 2], :splits_at(14)), ([4], :pin)]
  }

  expect groups_at(found, 14) == [([1], :pin), ([2], :pin), ([4], :pin)]
  for zoom in 11..=14 {
    expect found.markers_at(zoom).all(marker => marker.badge == square)
  }
}

fn without_ids(listed: [Marker]) -> List<Marker> {
  listed.map(marker => Marker { ..marker, id: 0 })
}

test "a narrowed map is the map of its matches alone, under their original indexes" (
  scene: Scene,
  earlier_search: u32,
  search: u32,
) {
  points = scene.points()
  indexes = scene.matches(search)
  found = scene.narrowed(earlier_search)
    .narrow(indexes.reversed() + indexes, count => scene.style.measure(count))

  alone = markers.cluster(indexes.map(index => points[index]), scene.levels(), count => {
    scene.style.measure(count)
  })

  for zoom in scene.levels().min_zoom..=scene.levels().max_zoom {
    level = found.markers_at(zoom)
    expected = alone.markers_at(zoom)
    expect without_ids(level) == without_ids(expected)
    expect level.flat_map(marker => found.points_of(marker.id)).sorted() == indexes
    for at, marker in level {
      members = alone.points_of(expected[at].id).map(index => indexes[index])
      expect found.points_of(marker.id) == members
      expect points_on(found.fan_out(marker.id)) == members
      expect if marker.kind is :pin { members == [marker.id] } else { marker.id >= points.size }
    }
  }

  // A view may be centered on a hidden point.
  for index, center in points {
    if not indexes.has(index) { expect found.points_of(index) fails :unknown_marker(index) }
    zoom = F64(index % 61) / 2.0
    viewport = phone_at(zoom, center)
    expect without_ids(found.markers_in(viewport)) == without_ids(alone.markers_in(viewport))

    bounds = Bounds { west: center.longitude, south: center.latitude, east: 180.0, north: 90.0 }
    expect without_ids(found.markers_within(bounds, zoom))
      == without_ids(alone.markers_within(bounds, zoom))
  }
}
