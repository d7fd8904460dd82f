// Lays a few pins out in an even ring around a badge.

import math { tau }
import ./rect { Badge }
import ./span
import ./view { Offset, Viewport, center_of }

const fewest_pins = 2
const most_pins = 8

// From the center of the hub to the center of each pin, in pixels.
const radius = 50.0

// Rounding can push a pin over an edge that it only touches, by an amount that depends on the
// anchors. So crossing one by this many pixels counts as touching.
const slack = 5e-10

// Where each pin's anchor goes, from the hub's anchor, starting straight up and going clockwise.
// There's no ring for too few pins or too many, or if one would cover another or the hub.
pub fn offsets(count: Int, pin: Badge, hub: Badge) -> List<Offset>? {
  claim if result is some(placed) { 2 <= count <= 8 and placed.size == count }

  if not fewest_pins <= count <= most_pins { return none }

  hub_center = center_of(hub)
  pin_center = center_of(pin)
  placed = List.filled_by(count, at => {
    angle = tau * F64(at) / F64(count)
    Offset {
      x: hub_center.x + to_billionths(radius * angle.sin()) - pin_center.x,
      y: hub_center.y - to_billionths(radius * angle.cos()) - pin_center.y,
    }
  })

  if covers_anything(placed, pin, hub) { none } else { placed }
}

// The same ring, if every pin lies wholly on the screen when the hub is drawn at `hub_at`.
pub fn offsets_on_screen(
  count: Int,
  pin: Badge,
  hub: Badge,
  hub_at: Offset,
  viewport: Viewport,
) -> List<Offset>? {
  placed = try offsets(count, pin, hub)
  fits = placed.all(offset => {
    view.overhang(pin, hub_at.x + offset.x, hub_at.y + offset.y, viewport) <= slack
  })

  if fits { placed } else { none }
}

// Sines are slightly off even where they should be 0 or a half.
fn to_billionths(pixels: F64) -> F64 { (pixels * 1e9).round() / 1e9 }

fn covers_anything(placed: [Offset], pin: Badge, hub: Badge) -> Bool {
  for at, offset in placed {
    if overlap(pin, offset, hub, Offset { x: 0.0, y: 0.0 }) { return true }
    if placed[..at].any(other => overlap(pin, offset, pin, other)) { return true }
  }

  false
}

// Badges that only share an edge don't overlap.
fn overlap(a: Badge, a_at: Offset, b: Badge, b_at: Offset) -> Bool {
  span.across(a, a_at.x).overlaps(span.across(b, b_at.x), slack)
    and span.down(a, a_at.y).overlaps(span.down(b, b_at.y), slack)
}
