// The stores, badges and phone that the tests of a search share.

import markers { Badge, Clusters, Levels, Point, Viewport }

pub const levels = Levels { max_zoom: 18 }
pub const origin = Point { latitude: 0.0, longitude: 0.0 }
pub const phone = Viewport { center: origin, zoom: 3.0, width: 390.0, height: 700.0 }

// Two at one address in Paris, another in Paris, one in London, and one more in Paris.
pub const points: List<Point> = [
  Point { latitude: 48.8606, longitude: 2.3376 },
  Point { latitude: 48.8606, longitude: 2.3376 },
  Point { latitude: 48.8530, longitude: 2.3499 },
  Point { latitude: 51.5074, longitude: -0.1278 },
  Point { latitude: 48.8584, longitude: 2.2945 },
]

// This is README.md's `measure`.
pub fn measure(count: Int) -> Badge {
  if count == 1 { return Badge { width: 20.0, height: 30.0, anchor_y: 1.0 } }
  Badge { width: 24.0 + 8.0 * F64("{count}".size), height: 28.0 }
}

pub fn full_map() -> Clusters { markers.cluster(points, levels, measure) }
pub fn matches() -> Clusters { full_map().narrow([4, 2, 1, 2], measure) }

pub fn is_near(point: Point, latitude: F64, longitude: F64) -> Bool {
  (point.latitude - latitude).abs() <= 0.0001 and (point.longitude - longitude).abs() <= 0.0001
}
