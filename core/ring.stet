// Lays a few pins out in an even ring around a badge.

import math { tau }
import ./rect { Badge }
import ./span
import ./view { Offset, Viewport, middle_of_badge }

const fewest_pins = 2
const most_pins = 8

// From the middle of the hub to the middle of each pin, in pixels.
const radius = 50.0

// A ring has two answers to rounding. `to_billionths` decides where its pins go, and `slack`
// decides whether there's a ring at all.
//
// Crossing an edge by this many pixels counts as touching it. A pin that should only touch can be
// pushed over by `to_billionths`, which moves it by up to this much, or by the sums with the
// anchors, which come after it. This has to stay under the billionth that `fan_page` claims.
const slack = 5e-10

// Where each pin's anchor goes, from the hub's anchor, starting straight up and going clockwise.
// There's no ring for too few pins or too many, or if one would cover another or the hub.
pub fn offsets(count: Int, pin: Badge, hub: Badge) -> List<Offset>? {
  claim if result is some(placed) { 2 <= count <= 8 and placed.size == count }

  if not fewest_pins <= count <= most_pins { return none }

  hub_middle = middle_of_badge(hub)
  pin_middle = middle_of_badge(pin)
  placed = List.filled_by(count, at => {
    angle = tau * F64(at) / F64(count)
    Offset {
      x: hub_middle.x + to_billionths(radius * angle.sin()) - pin_middle.x,
      y: hub_middle.y - to_billionths(radius * angle.cos()) - pin_middle.y,
    }
  })

  if covers_anything(placed, pin, hub) { none } else { placed }
}

// The same ring, if every pin lies wholly on the screen when the hub is drawn at `hub_at`.
pub fn offsets_on_screen(
  count: Int,
  pin: Badge,
  hub: Badge,
  hub_at: Offset,
  viewport: Viewport,
) -> List<Offset>? {
  placed = try offsets(count, pin, hub)
  fits = placed.all(offset => {
    view.overhang(pin, hub_at.x + offset.x, hub_at.y + offset.y, viewport) <= slack
  })

  if fits { placed } else { none }
}

// Sines are slightly off even where they should be 0 or a half. Without this, the pin that's
// straight down would have an x of 6e-15, and not 0. `slack` can't mend that, as it moves nothing.
fn to_billionths(pixels: F64) -> F64 { (pixels * 1e9).round() / 1e9 }

fn covers_anything(placed: [Offset], pin: Badge, hub: Badge) -> Bool {
  for at, offset in placed {
    if overlap(pin, offset, hub, Offset { x: 0.0, y: 0.0 }) { return true }
    if placed[..at].any(other => overlap(pin, offset, pin, other)) { return true }
  }

  false
}

// Badges that only share an edge don't overlap.
fn overlap(a: Badge, a_at: Offset, b: Badge, b_at: Offset) -> Bool {
  span.across(a, a_at.x).overlaps(span.across(b, b_at.x), slack)
    and span.down(a, a_at.y).overlaps(span.down(b, b_at.y), slack)
}
