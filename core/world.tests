fn at(latitude: F64, longitude: F64) -> Spot { project(Point { latitude, longitude }) }

expect at(0.0, 0.0) == Spot { x: size / 2, y: size / 2 }

test "the Brandenburg Gate is in the tile where web maps have it at zoom 17" {
  gate = at(52.51628, 13.37771)
  tile = size >> 17
  expect (gate.x / tile, gate.y / tile) == (70406, 42987)
}

test "longitudes wrap, and the poles are on the map's edges" {
  expect at(0.0, 180.0) == at(0.0, -180.0)
  expect at(0.0, 370.0) == at(0.0, 10.0) and at(0.0, -710.0) == at(0.0, 10.0)
  expect at(0.0, 360e9 + 10.0) == at(0.0, 10.0)
  expect at(90.0, 0.0).y == 0 and at(-90.0, 0.0).y == size - 1
}

test "any finite longitude is valid" (longitude: F64) {
  expect Point { latitude: 0.0, longitude }.is_valid() == longitude.is_finite()
}

test "every valid point has a spot" (point: Point) {
  if point.is_valid() { expect unproject(project(point)).is_valid() }
}

test "a spot's point projects back to that spot" (spot: Spot) {
  expect project(unproject(spot)) == spot
}

test "a distance is a straight line, by the shorter way round" {
  expect Spot { x: size - 1, y: 10 }.squared_distance_to(Spot { x: 2, y: 6 }) == 25
}

test "a center is nearer to the heavier spot, by the shorter way round" {
  expect center_of_mass(at(0.0, 0.0), 3, at(0.0, 90.0), 1) == at(0.0, 22.5)
  expect center_of_mass(at(0.0, 135.0), 1, at(0.0, -135.0), 3) == at(0.0, -157.5)
}

test "a center is between its spots" (a: Spot, b: Spot, a_extra: u32, b_extra: u32) {
  center = center_of_mass(a, Int(a_extra) + 1, b, Int(b_extra) + 1)
  expect min(a.y, b.y) <= center.y <= max(a.y, b.y)
  expect a.east_to(center).abs() + center.east_to(b).abs() == a.east_to(b).abs()
}

test "Z-order finishes one square before it starts the next" {
  var spots = List.filled_by(8, i => Spot { x: 3 - i % 4, y: i / 4 })
  spots.sort_with((a, b) => a.precedes(b))
  expect spots.map(spot => "{spot.x}{spot.y}").join(" ") == "00 10 01 11 20 30 21 31"
}

expect units_per_pixel(30.0, 256) == 1024.0
