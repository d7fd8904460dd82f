// Lays a few pins out in an even ring around a badge.

import math { tau }
import ./rect { Badge }
import ./view { Offset, Viewport, center_of }

const fewest_pins = 2
const most_pins = 8

// From the center of the hub to the center of each pin, in pixels.
const radius = 50.0

// Where each pin's anchor goes, from the hub's anchor, starting straight up and going clockwise.
// There's no ring for too few pins or too many, or if one would cover another or the hub.
pub fn offsets(count: Int, pin: Badge, hub: Badge) -> List<Offset>? {
  claim if result is some(placed) { 2 <= count <= 8 and placed.size == count }

  if not fewest_pins <= count <= most_pins { return none }
  centers = List.filled_by(count, at => center_at(tau * F64(at) / F64(count)))
  if covers_anything(centers, pin, hub) { return none }

  hub_center = center_of(hub)
  pin_center = center_of(pin)
  centers.map(center => Offset {
    x: hub_center.x + center.x - pin_center.x,
    y: hub_center.y + center.y - pin_center.y,
  })
}

// The same ring, if every pin lies wholly on the screen when the hub is drawn at `hub_at`.
pub fn offsets_on_screen(
  count: Int,
  pin: Badge,
  hub: Badge,
  hub_at: Offset,
  viewport: Viewport,
) -> List<Offset>? {
  placed = try offsets(count, pin, hub)
  fits = placed.all(offset => viewport.holds(pin, hub_at.x + offset.x, hub_at.y + offset.y))
  if fits { placed } else { none }
}

// A pin's center, from the hub's.
fn center_at(angle: F64) -> Offset {
  Offset { x: to_billionths(radius * angle.sin()), y: to_billionths(-radius * angle.cos()) }
}

// Sines are slightly off even where they should be 0 or a half. That would make a pin that only
// touches its neighbor, or the screen's edge, seem to cross it.
fn to_billionths(pixels: F64) -> F64 { (pixels * 1e9).round() / 1e9 }

fn covers_anything(centers: [Offset], pin: Badge, hub: Badge) -> Bool {
  for at, center in centers {
    if overlap(pin, center, hub, Offset { x: 0.0, y: 0.0 }) { return true }
    if centers[..at].any(other => overlap(pin, center, pin, other)) { return true }
  }

  false
}

// Badges that only share an edge don't overlap.
fn overlap(a: Badge, a_center: Offset, b: Badge, b_center: Offset) -> Bool {
  (a_center.x - b_center.x).abs() < (a.width + b.width) / 2.0
    and (a_center.y - b_center.y).abs() < (a.height + b.height) / 2.0
}
