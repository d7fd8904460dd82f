fn as_wide_as_count(count: Int) -> Badge { Badge { width: F64(count), height: 1.0 } }

test "a merged group has both parts' points, at their center, and is measured again" {
  spots = [Spot { x: 0, y: 0 }, Spot { x: 9, y: 9 }, Spot { x: 30, y: 90 }, Spot { x: 60, y: 0 }]
  var forest = Forest.new(spots, as_wide_as_count)
  pair = forest.add(Merge { first: 3, second: 0, zoom: 5 }, as_wide_as_count)
  trio = forest.add(Merge { first: 2, second: pair, zoom: 4 }, as_wide_as_count)

  expect forest.points_of(1) == [1]
  expect forest.points_of(pair) == [0, 3]
  expect forest.points_of(trio) == [0, 2, 3]
  expect forest.groups[trio].count == 3 and forest.groups[trio].badge.width == 3.0
  expect forest.groups[trio].spot == Spot { x: 30, y: 30 }
}
