import markers { Badge, FanPage, Leg, Offset, Point, Viewport }
import math { tau }
import /core/spiral
import ./piles { Pile, expect_at, offsets_of, points_on }
import ./scenes
import ./screens { origin, phone_at }
import ./shapes { Anchor, Shape }
import ./stores { levels, measure }

const ring_of_three: List<(F64, F64)> = [(0.0, -35.0), (43.30, 40.0), (-43.30, 40.0)]

test "two points fan out above and below, and three in a triangle" {
  expect_at(Pile(2, measure).fan(), [(0.0, -35.0), (0.0, 65.0)])
  expect_at(Pile(3, measure).fan(), ring_of_three)
}

test "a pin that's straight down has an x of exactly 0" {
  expect Pile(2, measure).fan()[1].offset == Offset { x: 0.0, y: 65.0 }
}

test "eight points are the largest ring" {
  expect_at(Pile(8, measure).fan(), [
    (0.0, -35.0),
    (35.36, -20.36),
    (50.0, 15.0),
    (35.36, 50.36),
    (0.0, 65.0),
    (-35.36, 50.36),
    (-50.0, 15.0),
    (-35.36, -20.36),
  ])
}

test "nine points keep the spiral, and so does a single pin" {
  nine = Pile(9, measure).fan()
  expect_at(nine[..2], [(0.0, -24.29), (36.72, -11.07)])
  expect_at(nine[8..], [(-51.76, -35.55)])
  expect_at(Pile(1, measure).fan(), [(0.0, -36.06)])
}

test "a ring is round the middle of the badge, wherever its anchor is" {
  pin = Badge { width: 20.0, height: 20.0 }
  hub = Badge { width: 32.0, height: 28.0, anchor_y: 1.0 }
  expect_at(Pile.of(2, pin, hub).fan(), [(0.0, -64.0), (0.0, 36.0)])
}

test "a group that splits further in gets its ring too" {
  three_stores: List<Point> = [stores.points[0], stores.points[2], stores.points[4]]
  clusters = markers.cluster(three_stores, levels, measure)
  [group] = clusters.markers_at(9) else panic("the stores are one group")
  expect group.kind == :splits_at(10)
  expect_at(clusters.fan_out(group.id), ring_of_three)
}

test "pins may touch each other or the badge in a ring, but any larger they keep the spiral" {
  (count, pin_size, hub_size) = each(
    // These touch the badge from above and below, or from the sides.
    (2, (20.0, 72.0), (32.0, 28.0)),
    (4, (68.0, 30.0), (32.0, 28.0)),
    (3, (20.0, 30.0), (200.0, 20.0)),
    // These touch each other.
    (4, (50.0, 50.0), (10.0, 10.0)),
    (6, (20.0, 50.0), (10.0, 10.0)),
    (6, (60.0, 25.0), (10.0, 10.0)),
  )

  pin = Badge { width: pin_size.0, height: pin_size.1 }
  hub = Badge { width: hub_size.0, height: hub_size.1 }
  expect offsets_of(Pile.of(count, pin, hub).fan())
    .all(at => (at.x.hypot(at.y) - 50.0).abs() < 1e-8)

  larger = Badge { width: pin.width + 0.001, height: pin.height + 0.001 }
  expect offsets_of(Pile.of(count, larger, hub).fan()) == spiral.offsets(count, larger, hub)
}

test "pins that touch the badge are a ring, wherever they're anchored" {
  (anchor_y, above, below) = each((0.8, -36.8, 63.2), (0.9, -32.4, 67.6))
  pin = Badge { width: 44.0, height: 44.0, anchor_y }
  hub = Badge { width: 56.0, height: 56.0 }
  expect_at(Pile.of(2, pin, hub).fan(), [(0.0, above), (0.0, below)])

  taller = Badge { ..hub, height: 56.01 }
  expect offsets_of(Pile.of(2, pin, taller).fan()) == spiral.offsets(2, pin, taller)
}

fn is_ring(legs: [Leg], pin: Badge, hub: Badge) -> Bool {
  scenes.ring(legs.size, pin, hub) is some(places) and scenes.are_near(offsets_of(legs), places)
}

// The least factor by which a pin has to grow to touch a neighbor or the hub in a ring.
fn growth_to_touch(count: Int, pin: Badge, hub: Badge) -> F64 {
  middles = List.filled_by(count, at => {
    angle = tau * F64(at) / F64(count)
    (50.0 * angle.sin(), 50.0 * angle.cos())
  })

  var least = F64.infinity()
  for at, (x, y) in middles {
    across = (2.0 * x.abs() - hub.width) / pin.width
    least = min(least, max(across, (2.0 * y.abs() - hub.height) / pin.height))
    for (other_x, other_y) in middles[..at] {
      least = min(least, max((x - other_x).abs() / pin.width, (y - other_y).abs() / pin.height))
    }
  }

  least
}

test "whatever the anchors, a ring may touch a pin or the badge, but not cross it" (
  pin_anchor: Anchor,
  hub_anchor: Anchor,
  sizes: (u8, u8, u8),
) {
  hub = hub_anchor.badge(F64(sizes.0 % 70) + 0.1, F64(sizes.1 % 70) + 0.1, 100)
  shape = pin_anchor.badge(1.0, 0.5 + F64(sizes.2) / 128.0, 100)
  for count in 2..=8 {
    growth = growth_to_touch(count, shape, hub)
    pin = Badge { ..shape, width: shape.width * growth, height: shape.height * growth }
    expect is_ring(Pile.of(count, pin, hub).fan(), pin, hub)

    larger = Badge { ..pin, width: pin.width + 3e-9, height: pin.height + 3e-9 }
    expect offsets_of(Pile.of(count, larger, hub).fan()) == spiral.offsets(count, larger, hub)
  }
}

test "whatever the anchors, a ring may touch the screen's edges, but not cross them" (
  pin_anchor: Anchor,
  hub_anchor: Anchor,
  size: (u8, u8),
) {
  hub = hub_anchor.badge(20.0, 20.0, 100)
  pin = pin_anchor.badge(F64(size.0) / 10.0 + 0.1, F64(size.1) / 10.0 + 0.1, 100)
  for count in 2..=8 {
    pile = Pile.of(count, pin, hub)
    places = scenes.ring(count, pin, hub) else panic("these pins are small enough")
    var width = 0.0, height = 0.0
    for place in places {
      area = scenes.area_at(place.x, place.y, pin)
      width = max(width, 2.0 * max(-area.left, area.left + area.width))
      height = max(height, 2.0 * max(-area.top, area.top + area.height))
    }

    snug = Viewport { ..phone_at(18.0), width, height }
    expect pile.page(snug, 0) == FanPage { legs: pile.fan(), page_count: 1 }
    for tight in [
      Viewport { ..snug, width: width - 2e-9 },
      Viewport { ..snug, height: height - 2e-9 },
    ] {
      expect (pile.page(tight, 0).legs catch :no_room { [] }) != pile.fan()
    }
  }
}

test "two to eight pins are an even ring if it covers nothing, and the rest a spiral" (
  pin_shape: Shape,
  hub_shape: Shape,
) {
  pin = pin_shape.small_badge()
  for count in 1..=12 {
    hub = if count == 1 { pin } else { hub_shape.small_badge() }
    legs = Pile.of(count, pin, hub).fan()
    expect points_on(legs) == List.filled_by(count, at => at)
    if scenes.ring(count, pin, hub) is some(places) {
      expect scenes.are_near(offsets_of(legs), places)
    } else {
      expect offsets_of(legs) == spiral.offsets(count, pin, hub)
    }
  }
}

test "each pin of a ring is one equal turn on from the last" {
  count = each(2..=8)
  pin = Badge { width: 24.0, height: 24.0 }
  places = offsets_of(Pile.of(count, pin, pin).fan())
  for at, here in places {
    next = places[(at + 1) % count]
    turn = (next.y.atan2(next.x) - here.y.atan2(here.x) + tau) % tau
    expect (here.x.hypot(here.y) - 50.0).abs() < 1e-8 and (turn - tau / F64(count)).abs() < 1e-9
  }
}

test "a ring is page 0 of one page" {
  pile = Pile(4, measure)
  FanPage { legs, page_count } = pile.page(phone_at(18.0), 0)
  expect page_count == 1 and points_on(legs) == [0, 1, 2, 3] and legs == pile.fan()
  expect_at(legs, [(0.0, -35.0), (50.0, 15.0), (0.0, 65.0), (-50.0, 15.0)])
  expect pile.page(phone_at(18.0), 1) fails :unknown_page(1)
}

test "a large fan's last few pins keep the spiral" {
  legs = Pile(175, measure).page(phone_at(18.0), 1).legs
  expect points_on(legs) == [173, 174]
  expect_at(legs, [(0.0, -30.81), (36.67, -19.99)])
}

test "only the matches count, and going to one gives the ring's page" {
  found = Pile(1000, measure).clusters.narrow([900, 7, 501], measure)
  destination = found.go_to(501, phone_at(3.0))
  expect destination.viewport == phone_at(18.0) and destination.page == 0

  legs = found.fan_page(destination.marker.id, destination.viewport, 0).legs
  expect points_on(legs) == [7, 501, 900]
  expect_at(legs, ring_of_three)
  expect Pile(1000, measure).clusters.go_to(501, phone_at(3.0)).page == 2
}

test "a ring may touch the screen's edges" {
  (count, width) = each((2, 20.0), (4, 120.0), (8, 120.0))
  snug = Viewport { ..phone_at(18.0), width, height: 130.0 }
  pile = Pile(count, measure)
  expect pile.page(snug, 0) == FanPage { legs: pile.fan(), page_count: 1 }
  expect pile.clusters.go_to(count - 1, snug).page == 0
}

test "a ring that the screen would cut off gets the spiral's pages, and each point is reached" {
  (width, height) = each((119.999, 130.0), (120.0, 129.999))
  tight = Viewport { ..phone_at(18.0), width, height }
  pile = Pile(8, measure)
  wound = spiral.offsets(10_000, measure(1), measure(8))
  places = scenes.that_fit(wound, measure(1), Offset { x: width / 2.0, y: height / 2.0 }, tight)
  expect 0 < places.size < 8
  for index in 0..8 {
    page = index / places.size
    expect pile.clusters.go_to(index, tight).page == page
    expect pile.page(tight, page).legs
      .has(Leg { point_index: index, offset: places[index % places.size] })
  }
}

test "a ring by a phone's edge gets the spiral's pages" {
  // The marker is drawn 20 pixels from the left edge.
  east = Point { ..origin, longitude: 175.0 * 360.0 / 256.0 / 18.0.exp2() }
  legs = Pile(4, measure).page(phone_at(18.0, east), 0).legs
  expect points_on(legs) == [0, 1, 2, 3]
  expect offsets_of(legs) == spiral.offsets(4, measure(1), measure(4))
}
