// Generated maps, and plain geometry in pixels to judge them by, which shares no code with the
// package.

import markers { Badge, Clusters, Levels, Marker, Offset, Point, Viewport }
import math { pi }
import random

type Zoom = Int where 0 <= it <= 30
type PointCount = Int where 0 <= it <= 100

// Nothing says that a badge only grows with its count, so the last two don't.
pub type Style = fixed | pill | area | linear | shrinking | erratic

pub fn Style.measure(self, count: Int) -> Badge {
  n = F64(count)
  match self {
    :fixed => Badge { width: 30.0, height: 30.0 }
    :pill if count == 1 => Badge { width: 18.0, height: 30.0, anchor_y: 1.0 }
    :pill => Badge { width: 16.0 + 8.5 * F64("{count}".size), height: 24.0 }
    :area => Badge { width: 12.0 * n.sqrt(), height: 12.0 * n.sqrt() }
    :linear => Badge { width: 9.0 * n, height: 4.0 * n }
    :shrinking => Badge { width: 60.0 / n, height: 60.0 / n }
    :erratic => Badge {
      width: F64(1 + count * 37 % 90),
      height: F64(1 + count * 53 % 70),
      anchor_x: F64(count % 3) / 2.0,
      anchor_y: F64(count % 5) / 4.0,
    }
  }
}

pub data Scene { seed: u32, size: PointCount, style: Style, zooms: (Zoom, Zoom), is_512: Bool }

pub fn Scene.levels(self) -> Levels {
  (a, b) = @zooms
  Levels { min_zoom: min(a, b), max_zoom: max(a, b), tile_size: if @is_512 { 512 } else { 256 } }
}

// Each point is on or near an earlier one, at any scale, so that every level has collisions. The
// first is on the date line in a third of the scenes.
pub fn Scene.points(self) -> List<Point> {
  var rng = random.new(@seed), points = List<Point>()
  start = Point {
    latitude: rng.float() * 180.0 - 90.0,
    longitude: if rng.below(3) == 0 { 180.0 } else { rng.float() * 360.0 - 180.0 },
  }

  for _ in 0..@size {
    near = rng.choice(points) else start
    spread = if rng.below(6) == 0 { 0.0 } else { 200.0 / (rng.float() * 32.0).exp2() }
    points.push(Point {
      latitude: (near.latitude + spread * (rng.float() - 0.5)).clamp(-90.0, 90.0),
      longitude: near.longitude + spread * (rng.float() - 0.5),
    })
  }

  points
}

pub fn Scene.cluster(self) -> Clusters {
  markers.cluster(@points(), @levels(), count => @style.measure(count))
}

// The indexes that a search finds, in rising order. They're anything from none of them to all.
pub fn Scene.matches(self, search: u32) -> List<Int> {
  var rng = random.new(search)
  quarters = rng.below(5)
  List<Int>.filled_by(@size, index => index).filter(_ => rng.below(4) < quarters)
}

pub fn Scene.narrowed(self, search: u32) -> Clusters {
  @cluster().narrow(@matches(search), count => @style.measure(count))
}

// The world as it's drawn at some zoom.
pub data Sheet { width: F64 }

pub data Area { left: F64, top: F64, width: F64, height: F64 }

pub fn Sheet.new(levels: Levels, zoom: F64) -> Sheet {
  Sheet { width: F64(levels.tile_size) * 2.0.pow(zoom) }
}

// Where Web Mercator puts a position, which may be above or below the sheet.
pub fn Sheet.mercator(self, position: Point) -> (F64, F64) {
  angle = position.latitude.abs().to_radians()
  north = ((1.0 + angle.sin()) / angle.cos()).ln().copysign(position.latitude)
  ((position.longitude + 180.0) / 360.0 * @width, (1.0 - north / pi) / 2.0 * @width)
}

// Where a point goes, which is never off the sheet.
pub fn Sheet.pixel(self, point: Point) -> (F64, F64) {
  (x, y) = @mercator(point)
  (x, y.clamp(0.0, @width))
}

pub fn Sheet.screen(self, viewport: Viewport) -> Area {
  (x, y) = @mercator(viewport.center)
  area_at(x, y, Badge { width: viewport.width, height: viewport.height })
}

pub fn Sheet.area(self, point: Point, badge: Badge) -> Area {
  (x, y) = @pixel(point)
  area_at(x, y, badge)
}

pub fn area_at(x: F64, y: F64, badge: Badge) -> Area {
  Badge { width, height, anchor_x, anchor_y } = badge
  Area { left: x - width * anchor_x, top: y - height * anchor_y, width, height }
}

// The middle of a marker's badge is at the center of the screen, to within the package's grid.
pub fn expect_centered(clusters: Clusters, marker: Marker, viewport: Viewport) {
  at = clusters.marker_to_screen(marker, viewport)
  Area { left, top, width, height } = area_at(at.x, at.y, marker.badge)
  expect (left + width / 2.0 - viewport.width / 2.0).abs() < 0.001
  expect (top + height / 2.0 - viewport.height / 2.0).abs() < 0.001
}

// The offsets of a ring, if there are two to eight pins and none would cover another or the hub.
pub fn ring(count: Int, pin: Badge, hub: Badge) -> List<Offset>? {
  if count < 2 or count > 8 { return none }
  badge = area_at(0.0, 0.0, hub)
  var drawn: List<Area> = [badge], places = List<Offset>()
  for at in 0..count {
    bearing = (F64(at) * 360.0 / F64(count) - 90.0).to_radians()
    left = badge.left + badge.width / 2.0 + 50.0 * bearing.cos() - pin.width / 2.0
    top = badge.top + badge.height / 2.0 + 50.0 * bearing.sin() - pin.height / 2.0
    area = Area { left, top, width: pin.width, height: pin.height }
    if drawn.any(other => area.gap_to(other) < -1e-9) { return none }
    drawn.push(area)
    places.push(Offset { x: left + pin.width * pin.anchor_x, y: top + pin.height * pin.anchor_y })
  }

  places
}

// The package rounds a ring's offsets to billionths of a pixel.
pub fn are_near(a: [Offset], b: [Offset]) -> Bool {
  a.size == b.size and every at in 0..a.size { (a[at].x - b[at].x).hypot(a[at].y - b[at].y) < 1e-9 }
}

// The places where a pin is wholly on the screen, when its marker is drawn at `hub_at`.
pub fn that_fit(places: [Offset], pin: Badge, hub_at: Offset, viewport: Viewport) -> List<Offset> {
  places.filter(offset => {
    Area { left, top, width, height } = area_at(hub_at.x + offset.x, hub_at.y + offset.y, pin)
    left >= 0.0
      and top >= 0.0
      and left + width <= viewport.width
      and top + height <= viewport.height
  })
}

// No pin at these places covers another, or the hub, by more than `slack` pixels.
pub fn expect_apart(places: [Offset], pin: Badge, hub: Badge, hub_at: Offset, slack: F64) {
  var drawn: List<Area> = [area_at(hub_at.x, hub_at.y, hub)]
  for offset in places {
    area = area_at(hub_at.x + offset.x, hub_at.y + offset.y, pin)
    expect drawn.all(other => area.gap_to(other) >= -slack)
    drawn.push(area)
  }
}

// A pin that's on the screen and clear of a badge can slide away from it into one of the corners.
pub fn has_room(pin: Badge, badge: Area, viewport: Viewport) -> Bool {
  Badge { width, height, .. } = pin
  corners = [0.0, viewport.width - width].flat_map(left => {
    [0.0, viewport.height - height].map(top => Area { left, top, width, height })
  })

  width <= viewport.width
    and height <= viewport.height
    and corners.any(corner => corner.gap_to(badge) >= 0.0)
}

// The space between two areas on a screen. It's negative if they overlap.
pub fn Area.gap_to(self, other: Area) -> F64 {
  across = max(@left - other.left - other.width, other.left - @left - @width)
  down = max(@top - other.top - other.height, other.top - @top - @height)
  max(across, down)
}

// The least space between an area and the edges of a screen. It's negative if it's cut off.
pub fn Area.margin_in(self, width: F64, height: F64) -> F64 {
  min(min(@left, width - @left - @width), min(@top, height - @top - @height))
}

// The space between two areas on a world that repeats. It's negative if they overlap.
pub fn Sheet.gap(self, a: Area, b: Area) -> F64 {
  across = @wrapped(a.left + a.width / 2.0 - b.left - b.width / 2.0).abs()
  down = (a.top + a.height / 2.0 - b.top - b.height / 2.0).abs()
  max(across - (a.width + b.width) / 2.0, down - (a.height + b.height) / 2.0)
}

pub fn Sheet.wrapped(self, east: F64) -> F64 { east - (east / @width).round() * @width }

// The package rounds positions and sizes to 2^-48 of the world, so a gap can be off by a few of
// those. That's a millionth of a pixel at zoom 18.
pub fn Sheet.rounding(self) -> F64 { 4.0 * @width / 2.0.pow(48.0) }
