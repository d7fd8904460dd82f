// README.md's stores, levels and badges, and the other small maps that the tests share.

import markers { Badge, Clusters, Levels, Point }

pub const levels = Levels { max_zoom: 18 }

// Two at one address in Paris, another in Paris, one in London, and one more in Paris.
pub const points: List<Point> = [
  Point { latitude: 48.8606, longitude: 2.3376 },
  Point { latitude: 48.8606, longitude: 2.3376 },
  Point { latitude: 48.8530, longitude: 2.3499 },
  Point { latitude: 51.5074, longitude: -0.1278 },
  Point { latitude: 48.8584, longitude: 2.2945 },
]

// This is README.md's `measure`.
pub fn measure(count: Int) -> Badge {
  if count == 1 { return Badge { width: 20.0, height: 30.0, anchor_y: 1.0 } }
  Badge { width: 24.0 + 8.0 * F64("{count}".size), height: 28.0 }
}

// This is anchored at the middle of its left edge.
pub const flag = Badge { width: 100.0, height: 30.0, anchor_x: 0.0 }

pub fn full_map() -> Clusters { markers.cluster(points, levels, measure) }

pub fn large_tile_map() -> Clusters {
  markers.cluster(points, Levels { min_zoom: 6, max_zoom: 18, tile_size: 512 }, measure)
}

pub fn matches() -> Clusters { full_map().narrow([4, 2, 1, 2], measure) }

pub fn one_store(store: Point, badge: Badge) -> Clusters {
  markers.cluster([store], levels, _ => badge)
}

pub fn on_equator(longitudes: [F64]) -> List<Point> {
  longitudes.map(longitude => Point { latitude: 0.0, longitude })
}

pub fn is_near(point: Point, latitude: F64, longitude: F64) -> Bool {
  (point.latitude - latitude).abs() <= 0.0001 and (point.longitude - longitude).abs() <= 0.0001
}
