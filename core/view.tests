test "a screen holds a badge that touches its edges, but not one that crosses any" {
  screen = Viewport {
    center: Point { latitude: 0.0, longitude: 0.0 },
    zoom: 0.0,
    width: 40.0,
    height: 30.0,
  }

  badge = Badge { width: 40.0, height: 30.0, anchor_x: 0.25, anchor_y: 1.0 }
  expect screen.holds(badge, 10.0, 30.0)
  for nudge in [-0.001, 0.001] {
    expect not screen.holds(badge, 10.0 + nudge, 30.0)
    expect not screen.holds(badge, 10.0, 30.0 + nudge)
  }
}
