fn square_at(x: world.Coordinate, y: world.Coordinate) -> Rect {
  footprint(Spot { x, y }, Badge { width: 10.0, height: 10.0 }, 1.0)
}

test "a pin stands on its anchor, and its footprint is rounded outward" {
  pin = Badge { width: 2.5, height: 4.0, anchor_y: 1.0 }
  expect footprint(Spot { x: 100, y: 100 }, pin, 2.0)
    == Rect { left: 97, top: 92, right: 103, bottom: 100 }
}

test "badges touch until there's a gap between them" {
  expect square_at(100, 100).touches(square_at(110, 110))
  expect not square_at(100, 100).touches(square_at(111, 100))
  expect not square_at(100, 100).touches(square_at(100, 111))
}

test "badges touch across the date line, but not from pole to pole" {
  expect square_at(2, 100).touches(square_at(world.size - 8, 100))
  expect not square_at(2, 100).touches(square_at(world.size - 9, 100))
  expect not square_at(100, 0).touches(square_at(100, world.size - 1))
}

test "touching goes both ways" (a: Rect, b: Rect) { expect a.touches(b) == b.touches(a) }

test "a badge that's larger than the map touches everything" (spot: Spot, other: Spot) {
  giant = Badge { width: F64.max_value(), height: F64.max_value() }
  expect footprint(spot, giant, 1e9).touches(square_at(other.x, other.y))
}

test "a rectangle is as far from a spot as its nearest part is" (a: Spot, b: Spot, spot: Spot) {
  bounds = union(around(a), around(b)) else panic("both are given")
  xs = [a.x, b.x, spot.x.clamp(min(a.x, b.x), max(a.x, b.x))]
  y = spot.y.clamp(min(a.y, b.y), max(a.y, b.y))
  expect bounds.squared_distance_to(spot)
    == xs.map(x => spot.squared_distance_to(Spot { x, y })).min()
}

test "a badge needs a size, and an anchor that's inside it" {
  badge = Badge { width: 1.0, height: 1.0, anchor_x: 0.0, anchor_y: 1.0 }
  expect badge.is_valid()
  for size in [0.0, -1.0, F64.max_value(), F64.infinity(), 0.0 / 0.0] {
    expect not Badge { ..badge, width: size }.is_valid()
    expect not Badge { ..badge, height: size }.is_valid()
  }

  for anchor in [-0.1, 1.1, 0.0 / 0.0] {
    expect not Badge { ..badge, anchor_x: anchor }.is_valid()
    expect not Badge { ..badge, anchor_y: anchor }.is_valid()
  }
}
