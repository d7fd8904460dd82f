// Lays pins out on an Archimedean spiral around a badge.

import math { tau }
import ./rect { Badge }
import ./view { Offset, Viewport, middle_of_badge }

// How far the spiral moves outward in one turn, in diagonals of a pin. It's more than 1 because the
// turns slant, which brings them up to 2% closer than this.
const pitch = 1.05

// How many of the spiral's places are tried for a page of a fan.
const place_limit = 10_000

// Where each pin's anchor goes, from the hub's anchor, starting straight up and going clockwise.
//
// Each badge is taken as the circle around it. The pins' middles are at least a diagonal apart,
// both along the spiral and from one turn to the next, so their circles don't overlap.
pub fn offsets(count: Size, pin: Badge, hub: Badge) -> List<Offset> {
  claim result.size == count

  spacing = diagonal(pin)
  hub_middle = middle_of_badge(hub)
  pin_middle = middle_of_badge(pin)

  var placed = List<Offset>(), angle = 0.0, radius = (diagonal(hub) + spacing) / 2.0
  for _ in 0..count {
    placed.push(Offset {
      x: hub_middle.x + radius * angle.sin() - pin_middle.x,
      y: hub_middle.y - radius * angle.cos() - pin_middle.y,
    })

    // This angle has a chord of `spacing` at the present radius, and moving outward only adds to
    // it.
    step = 2.0 * (spacing / 2.0 / radius).asin()
    angle += step
    radius += spacing * pitch * step / tau
  }

  placed
}

// The places, in order, where a pin lies wholly on the screen when the hub is drawn at `hub_at`.
pub fn offsets_on_screen(
  pin: Badge,
  hub: Badge,
  hub_at: Offset,
  viewport: Viewport,
) -> List<Offset> {
  offsets(place_limit, pin, hub)
    .filter(offset => viewport.holds(pin, hub_at.x + offset.x, hub_at.y + offset.y))
}

fn diagonal(badge: Badge) -> F64 { badge.width.hypot(badge.height) }
