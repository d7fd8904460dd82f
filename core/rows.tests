test "each nudge brings back a pin that's just over the screen's edge" {
  (screen, hub_at, pin_size, pin_anchor, offset, nudged) = each(
    (8.0, 4.0, 8.0, 0.1, -3.2, (-3.2).nextafter(0.0)),
    (6.6, 8.8, 6.6, 0.5, -5.5, (-5.5).nextafter(-6.0)),
    (390.0, 20.4, 26.8, 0.5, -7.0, -7.0 + 8.0 * F64.epsilon() * 390.0),
    (390.0, 312.1, 1.8, 0.5, 77.0, 77.0 - 8.0 * F64.epsilon() * 390.0),
  )

  expect Axis { screen, hub_at, pin_size, pin_anchor }.onto_screen(offset) == nudged
}
