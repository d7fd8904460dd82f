import ./world { Spot }

fn fixed(_count: Int) -> Badge { Badge { width: 10.0, height: 10.0 } }
fn growing(count: Int) -> Badge { Badge { width: 10.0 * F64(count * count), height: 10.0 } }

// Places pins along one row, in the given order, at one unit for each pixel.
fn groups_along(xs: [Int], measure: fn(Int) -> Badge) -> List<List<Int>> {
  var forest = Forest.new(xs.map(x => Spot { x: x.floor_mod(world.size), y: 50 }), measure)
  ids = List<Size>.filled_by(xs.size, id => id)
  placed = merge_colliding(edit forest, ids, Scale { zoom: 0, units_per_pixel: 1.0 }, measure)
  placed.ids().map(id => forest.points_of(id)).sorted()
}

expect groups_along([], fixed).is_empty()

test "pins merge if they touch, and not if they don't" {
  expect groups_along([100, 110], fixed) == [[0, 1]]
  expect groups_along([100, 111], fixed) == [[0], [1]]
}

test "pins merge across the date line" { expect groups_along([-4, 50, 4], fixed) == [[0, 2], [1]] }

test "a badge that grows takes in each new neighbor that it reaches" {
  row = [500, 155, 125, 100, 102]
  expect groups_along(row, fixed) == [[0], [1], [2], [3, 4]]
  expect groups_along(row, growing) == [[0], [1, 2, 3, 4]]
}

test "a pin between two others joins the nearer, and leaves the other alone" {
  expect groups_along([100, 117, 108], fixed) == [[0, 2], [1]]
  expect groups_along([100, 117, 109], fixed) == [[0], [1, 2]]
}
