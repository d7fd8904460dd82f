import markers { Badge, Leg, Levels, Offset, Point }
import ./piles { Pile, offsets_of, points_on }
import ./scenes { Scene }
import ./shapes { Shape }

// The other tests of fans are at the origin, with every level.
fn fan_in_paris(count: Size, pin: Badge, hub: Badge) -> List<Leg> {
  Pile.of(count, pin, hub, Point { latitude: 48.86, longitude: 2.29 }, Levels { max_zoom: 0 }).fan()
}

fn expect_no_overlap(count: Size, pin: Badge, hub: Badge) {
  slack = if scenes.ring(count, pin, hub) is none { 0.0 } else { 1e-9 }
  places = offsets_of(fan_in_paris(count, pin, hub))
  expect places.size == count
  scenes.expect_apart(places, pin, hub, Offset { x: 0.0, y: 0.0 }, slack)
}

test "no pin covers another, or the group's badge" (extra: u8, pin: Shape, hub: Shape) {
  expect_no_overlap(Int(extra) + 2, pin.any_badge(), hub.any_badge())
}

test "nor does a pin of a small fan" (pin: Shape, hub: Shape) {
  for count in 2..=8 { expect_no_overlap(count, pin.any_badge(), hub.any_badge()) }
}

test "rounding pushes a pin that touches the badge less than a billionth of a pixel over it" {
  pin = Badge { width: 0.5, height: 44.5, anchor_x: 0.0, anchor_y: 0.0 }
  expect_no_overlap(2, pin, Badge { ..pin, height: 55.5, anchor_y: 4.0 / 255.0 })
}

// A thin pin is as long as its diagonal, so it has no room to spare.
test "thin pins don't overlap, whatever the size of the hub" {
  pin = each(Badge { width: 100.0, height: 5.0 }, Badge { width: 5.0, height: 100.0 })
  side = F64(each(1..30)) * 7.0
  expect_no_overlap(300, pin, Badge { width: side, height: side })
}

test "a fan has each of its marker's points once" (scene: Scene) {
  clusters = scene.cluster()
  for marker in clusters.markers_at(scene.levels().max_zoom) {
    expect points_on(clusters.fan_out(marker.id)) == clusters.points_of(marker.id)
  }

  expect clusters.fan_out(-1) fails :unknown_marker(-1)
}

test "a fan winds outward, and fifty pins fit on a phone" {
  pin = Badge { width: 24.0, height: 24.0 }
  distances = fan_in_paris(50, pin, pin).map(leg => leg.offset.x.hypot(leg.offset.y))
  for at in 1..50 { expect distances[at - 1] < distances[at] < 150.0 }
}

test "a fan starts straight up, and goes clockwise" {
  pin = Badge { width: 24.0, height: 24.0 }
  legs = fan_in_paris(each(3, 9), pin, pin)
  expect legs[0].offset.x == 0.0 and legs[0].offset.y < 0.0
  expect legs[1].offset.x > 0.0
}

test "the most extreme sizes still give finite offsets" {
  pin = each(5e-324, 1e300)
  hub = each(5e-324, 1e300)
  legs = fan_in_paris(99, Badge { width: pin, height: pin }, Badge { width: hub, height: hub })
  expect legs.all(leg => leg.offset.x.is_finite() and leg.offset.y.is_finite())
}
