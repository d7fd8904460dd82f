// Lays pins out in rows, in the room that a badge leaves on the screen.

import ./rect { Badge }
import ./span { Span }
import ./view { Offset, Viewport }

const place_limit = 10_000

// The least distance from one pin to the next, in widths or heights of a pin. It's more than 1 so
// that rounding can't push one onto another.
const pitch = 1.05

// Where each pin's anchor goes, from the hub's anchor, when the hub is drawn at `hub_at`. The rows
// go down the screen, and each from left to right. There's a place if any pin can lie wholly on the
// screen without covering the hub.
pub fn offsets_on_screen(
  pin: Badge,
  hub: Badge,
  hub_at: Offset,
  viewport: Viewport,
) -> List<Offset> {
  claim result.size <= 10_000
  claim every offset in result {
    viewport.holds(pin, hub_at.x + offset.x, hub_at.y + offset.y)
  }

  Viewport { width, height, .. } = viewport
  across = Axis { screen: width, hub_at: hub_at.x, pin_size: pin.width, pin_anchor: pin.anchor_x }
  down = Axis { screen: height, hub_at: hub_at.y, pin_size: pin.height, pin_anchor: pin.anchor_y }

  hub_across = span.across(hub, hub_at.x)
  (left, right) = (hub_across.start(), hub_across.end_from_anchor())
  whole_row = across.spread(0.0, width)
  split_row = across.spread(0.0, left) + across.spread(right, width)

  hub_down = span.down(hub, hub_at.y)
  (top, bottom) = (hub_down.start(), hub_down.end_from_anchor())
  above = down.spread(0.0, top)
  below = down.spread(bottom, height)

  // The rows beside the hub also get any room that's too low for a row above it or below it.
  beside = down.spread(
    if above.is_empty() { 0.0 } else { top },
    if below.is_empty() { height } else { bottom },
  )

  var placed = List<Offset>()
  add_rows(edit placed, whole_row, above)
  add_rows(edit placed, split_row, beside)
  add_rows(edit placed, whole_row, below)
  placed
}

fn add_rows(edit placed: List<Offset>, xs: [F64], ys: [F64]) {
  claim placed.size <= max((old placed).size, place_limit)
  claim every offset in placed {
    (any earlier in old placed { identical(offset, earlier) })
      or ((any x in xs { identical(offset.x, x) }) and (any y in ys { identical(offset.y, y) }))
  }

  for y in ys {
    for x in xs {
      if placed.size >= place_limit { return }
      placed.push(Offset { x, y })
    }
  }
}

// The screen, the hub and a pin, either from left to right or from top to bottom.
data Axis { screen: F64, hub_at: F64, pin_size: F64, pin_anchor: F64 }

// The offsets of pins that are spread evenly over as much of a stretch as is on the screen.
fn Axis.spread(self, from: F64, to: F64) -> List<F64> {
  claim every offset in result { @holds(offset) }

  start = max(from, 0.0)
  length = min(to, @screen) - start

  // Rounding can make the room for a pin that just fits seem too short.
  if length < @pin_size - @rounding() { return [] }

  count = (length / (@pin_size * pitch)).floor().to_int_clamped(1, place_limit)
  cell = length / F64(count)
  var offsets = List<F64>()
  for at in 0..count {
    edge = start + cell * F64(at) + (cell - @pin_size) / 2.0
    if @onto_screen(edge + @pin_size * @pin_anchor - @hub_at) is some(offset) {
      offsets.push(offset)
    }
  }

  offsets
}

// Rounding can push a pin that just fills its room over the screen's edge. This nudges it back, so
// that its anchor doesn't decide whether there's a page. If no nudge does, the place is dropped.
fn Axis.onto_screen(self, offset: F64) -> F64? {
  claim if result is some(found) { @holds(found) }

  // The smallest moves come first, and each goes both ways, since a pin may be over either edge.
  nearby = [
    offset,
    // The next F64 is for a pin that's as large as the screen, which a longer move would push over
    // the other edge.
    offset.nextafter(F64.infinity()),
    offset.nextafter(-F64.infinity()),
    // A small offset has finer steps than its sum with `hub_at`, so one step may not be enough.
    offset + @rounding(),
    offset - @rounding(),
  ]

  nearby.first_where(each => @holds(each))
}

fn Axis.holds(self, offset: F64) -> Bool {
  Span { at: @hub_at + offset, size: @pin_size, anchor: @pin_anchor }.is_within(@screen)
}

// How far rounding can move a pin's edge. About 16 operations lead from the hub's edge to there,
// and each can be off by half an epsilon of the screen's size, which makes 8 epsilons. That's an
// estimate, for a hub that's near the screen, so `holds` still checks every place.
fn Axis.rounding(self) -> F64 { 8.0 * F64.epsilon() * @screen }
