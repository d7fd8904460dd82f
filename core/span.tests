test "a badge's edges are on either side of its anchor" {
  badge = Badge { width: 40.0, height: 30.0, anchor_x: 0.25, anchor_y: 1.0 }
  (sides, ends) = (across(badge, 100.0), down(badge, 50.0))
  expect (sides.start(), sides.end(), sides.end_from_anchor()) == (90.0, 130.0, 130.0)
  expect (ends.start(), ends.end(), ends.end_from_anchor()) == (20.0, 50.0, 50.0)
}

test "only the end that's measured from the anchor is right for a huge badge" {
  huge = Span { at: 350.0, size: 1e300, anchor: 1.0 }
  expect huge.end_from_anchor() == 350.0 and huge.end() == 0.0
}
