// Times the package on ordinary and awkward maps. Its argument is the number of points.

import markers { Badge, Clusters, Levels, Point, Viewport }
import random

const levels = Levels { max_zoom: 20 }
const view_count = 1000

type Layout = city | worldwide | one_spot | one_street | giant_among_small

fn Layout.point(self, index: Int, edit rng: random.Rng) -> Point {
  (north, east) = (rng.float() - 0.5, rng.float() - 0.5)
  match self {
    :city => Point { latitude: 48.86 + north * 0.2, longitude: 2.35 + east * 0.3 }
    :worldwide => Point { latitude: north * 160.0, longitude: east * 360.0 }
    :one_spot => Point { latitude: 48.86, longitude: 2.35 }
    :one_street => Point { latitude: 48.86 + north * 0.02, longitude: 2.35 }
    :giant_among_small if index % 2 == 0 => Point { latitude: 0.0, longitude: 0.0 }
    :giant_among_small => Point { latitude: north * 20.0, longitude: east * 20.0 }
  }
}

fn Layout.measure(self, count: Int) -> Badge {
  side = if self is :giant_among_small { 20.0 * F64(count) } else { F64(20 + 6 * "{count}".size) }
  Badge { width: side, height: side }
}

fn time(layout: Layout, size: Size) {
  var rng = random.new(1)
  points = List.filled_by(size, index => layout.point(index, edit rng))

  start = Clock.monotonic()
  clusters = markers.cluster(points, levels, count => layout.measure(count))
  built = Clock.monotonic()

  var shown = 0
  for index in 0..view_count {
    zoom = F64(index % (levels.max_zoom + 1))
    viewport = Viewport { center: points[index % size], zoom, width: 400.0, height: 800.0 }
    shown += clusters.markers_in(viewport).size
  }

  per_view = (Clock.monotonic() - built) / view_count
  Console.print(
    "{layout.name}: {(built - start).ms()} ms to cluster, {per_view} for a view, {shown} markers shown"
  )

  time_search(layout, clusters, size)
}

// The search finds every point, which is the slowest case.
fn time_search(layout: Layout, clusters: Clusters, size: Size) {
  indexes = List<Int>.filled_by(size, index => index)
  start = Clock.monotonic()
  found = clusters.narrow(indexes, count => layout.measure(count))
  narrowed = Clock.monotonic()

  var counted = 0
  for index in 0..view_count {
    counted += found.marker_of(index * size / view_count, index % (levels.max_zoom + 1)).count
  }

  looked_up = Clock.monotonic()
  frame = found.frame(400.0, 800.0)
  framed = Clock.monotonic()

  // A giant badge leaves no room for its fan.
  outcome = ("at zoom {found.go_to(size - 1, frame.viewport).viewport.zoom}") catch e { "but {e}" }
  arrived = Clock.monotonic()

  Console.print("  {(narrowed - start).ms()} ms to narrow")
  Console.print("  {framed - looked_up} to frame, at zoom {frame.viewport.zoom}")
  Console.print("  {looked_up - narrowed} to find {view_count} markers, which count {counted}")
  Console.print("  {arrived - framed} to go to the last point, {outcome}")
}

fn main() -> u8 {
  args = Env.args()
  if args is [arg] and arg.to_int() is some(size) and size > 0 {
    for layout in Layout.all { time(layout, size) }
    return 0
  }

  Log.line("give the number of points, such as 50000")
  2
}
