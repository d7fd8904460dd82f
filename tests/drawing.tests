// Which copy of the world a marker is drawn in.

import markers { Badge, Levels, Point, Viewport }

const origin = Point { latitude: 0.0, longitude: 0.0 }
const flag = Badge { width: 100.0, height: 30.0, anchor_x: 0.0 }

// The world is 512 pixels wide at this zoom.
const narrow = Viewport { center: origin, zoom: 1.0, width: 400.0, height: 800.0 }

test "a flag that only shows in the further copy of the world is drawn there" {
  (longitude, anchor_x, x) = each((175.0, 0.0, "-63.1"), (-175.0, 1.0, "463.1"))
  store = Point { ..origin, longitude }
  clusters = markers.cluster([store], Levels { max_zoom: 18 }, _ => Badge { ..flag, anchor_x })
  at = clusters.to_screen(clusters.markers_in(narrow)[0].position, narrow)
  expect at.x.to_fixed(1) == x
  expect at.y == 400.0
}
