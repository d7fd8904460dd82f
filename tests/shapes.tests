// Generated badges. Each test chooses their range of sizes, and the steps of their anchors.

import markers { Badge }

pub data Anchor { x: u8, y: u8 }

// The anchor goes from one edge to the other in `steps` equal steps.
pub fn Anchor.badge(self, width: F64, height: F64, steps: u8) -> Badge {
  Badge { width, height, anchor_x: fraction(@x, steps), anchor_y: fraction(@y, steps) }
}

fn fraction(drawn: u8, steps: u8) -> F64 { F64(Int(drawn) % (Int(steps) + 1)) / F64(steps) }

pub data Shape { width: u8, height: u8, anchor: Anchor }

// From 0.5 to 255.5 pixels a side.
pub fn Shape.any_badge(self) -> Badge { @anchor.badge(F64(@width) + 0.5, F64(@height) + 0.5, 255) }

// From 0.3 to 63.3 pixels a side, which is small enough that many have room for a ring.
pub fn Shape.small_badge(self) -> Badge {
  @anchor.badge(F64(@width % 64) + 0.3, F64(@height % 64) + 0.3, 255)
}

// From 1 to 256 times `scale` a side.
pub fn Shape.scaled_badge(self, scale: F64) -> Badge {
  @anchor.badge((F64(@width) + 1.0) * scale, (F64(@height) + 1.0) * scale, 10)
}

// From 0.3 pixels a side to 229.8 by 510.3.
pub fn Shape.tall_badge(self) -> Badge {
  @anchor.badge(F64(@width) * 0.9 + 0.3, F64(@height) * 2.0 + 0.3, 10)
}

// From 1,000 to 1,025.5 pixels a side.
pub fn Shape.huge_badge(self) -> Badge {
  @anchor.badge(1000.0 + F64(@width) / 10.0, 1000.0 + F64(@height) / 10.0, 10)
}
