// Where a badge's edges are on the screen, in pixels.

import ./rect { Badge }

// A badge that's anchored at `at`, either from left to right or from top to bottom.
pub data Span { at: F64, size: F64, anchor: F64 }

pub fn across(badge: Badge, x: F64) -> Span {
  Span { at: x, size: badge.width, anchor: badge.anchor_x }
}

pub fn down(badge: Badge, y: F64) -> Span {
  Span { at: y, size: badge.height, anchor: badge.anchor_y }
}

// The left or top edge.
pub fn Span.start(self) -> F64 { @at - @size * @anchor }

// The right or bottom edge, for a caller who draws the badge from its start.
pub fn Span.end(self) -> F64 { @start() + @size }

// The same edge, rounded another way. If a badge starts far off the screen, `end` loses the last
// digits of `at`, or all of them. This keeps them, so the room past a huge badge is still right.
pub fn Span.end_from_anchor(self) -> F64 { @at + @size * (1.0 - @anchor) }

// Whether it's wholly on a screen of this size. It may touch an edge.
pub fn Span.is_within(self, screen_size: F64) -> Bool { 0.0 <= @start() and @end() <= screen_size }

// How far it sticks out of a screen of this size. That's 0 if it touches an edge.
pub fn Span.overhang(self, screen_size: F64) -> F64 { max(-@start(), @end() - screen_size) }

// Whether each reaches more than `slack` past the other's start.
pub fn Span.overlaps(self, other: Span, slack: F64) -> Bool {
  @start() + slack < other.end() and other.start() + slack < @end()
}
