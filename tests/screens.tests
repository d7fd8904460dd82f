// The screens that the tests share. Each use gives its own zoom.

import markers { Point, Viewport }

pub const origin = Point { latitude: 0.0, longitude: 0.0 }

// A phone is always 390 by 700.
pub fn phone_at(zoom: F64, center: Point = origin) -> Viewport {
  Viewport { center, zoom, width: 390.0, height: 700.0 }
}

// A window is always 400 by 800, for tests that want round numbers.
pub fn window_at(zoom: F64, center: Point = origin) -> Viewport {
  Viewport { center, zoom, width: 400.0, height: 800.0 }
}
