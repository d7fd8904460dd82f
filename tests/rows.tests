// Fans whose ring and spiral have no place on the screen.

import markers { Badge, Destination, Offset, Point, Viewport }
import math { tau }
import /core/spiral
import ./piles { Pile, expect_at, from_to, offsets_of, points_on }
import ./scenes { that_fit }
import ./screens { phone_at }
import ./shapes { Shape }

fn by_area(count: Int) -> Badge {
  side = 20.0 * F64(count).sqrt()
  Badge { width: side, height: side }
}

fn photos(count: Size) -> Pile { Pile(count, by_area) }

test "700 photos are at most ten pages, above and below their badge" {
  all = photos(700).pages(phone_at(18.0))
  expect all.size <= 10 and all.flat_map(legs => points_on(legs)) == List.filled_by(700, at => at)

  destination = photos(700).clusters.go_to(699, phone_at(18.0))
  expect destination.viewport == phone_at(18.0) and destination.page == all.size - 1
}

test "the first page of 700 photos goes from the screen's top left to its bottom right" {
  all = photos(700).pages(phone_at(18.0))
  expect all.size == 5
  expect points_on(all[0]) == from_to(0, 143) and points_on(all[4]) == from_to(576, 699)
  expect_at(all[0][..2], [(-184.17, -339.32), (-162.50, -339.32)])
  expect_at(all[0][143..], [(184.17, 339.32)])
}

test "narrowing shrinks a badge that left no room, and the rows' pages only count the matches" {
  all = photos(1400).clusters
  expect all.go_to(1399, phone_at(18.0)) fails :no_room_for_pin

  odd = all.narrow(List.filled_by(700, at => 2 * at + 1), by_area)
  expect odd.go_to(287, phone_at(18.0)).page == 0 and odd.go_to(289, phone_at(18.0)).page == 1
  Destination { viewport, marker, page } = odd.go_to(1399, phone_at(18.0))
  expect page == 4 and odd.fan_page(marker.id, viewport, 4).legs[0].point_index == 1153
}

test "pins may just fill the room above and below a badge" {
  all = photos(1089).pages(phone_at(18.0))
  expect all.flat_map(legs => points_on(legs)) == List.filled_by(1089, at => at)
  expect all[0].all(leg => leg.offset.y.abs() == 340.0)
}

test "a badge that's any larger leaves no room" {
  expect photos(1090).pages(phone_at(18.0)) fails :no_room
  expect photos(1090).clusters.go_to(0, phone_at(18.0)) fails :no_room_for_pin
}

test "a fan whose spiral has places keeps them" {
  wound = spiral.offsets(10_000, by_area(1), by_area(300))
  places = that_fit(wound, by_area(1), Offset { x: 195.0, y: 350.0 }, phone_at(18.0))
  all = photos(300).pages(phone_at(18.0))
  expect all.size == 4 and offsets_of(all[0]) == places
}

test "thumbnails stand beside their badge on a short map, if it's wide enough" {
  thumbnail = Badge { width: 100.0, height: 100.0 }
  trio = Pile.of(3, thumbnail, thumbnail)
  short = Viewport { ..phone_at(3.0), width: 320.0, height: 200.0 }
  destination = trio.clusters.go_to(2, short)
  expect destination.viewport == Viewport { ..short, zoom: 18.0 }
  page = destination.page else panic("the marker is a group")
  expect points_on(trio.pages(destination.viewport)[page]).has(2)

  expect trio.clusters.go_to(2, Viewport { ..short, width: 250.0 }) fails :no_room_for_pin
}

// The fan has each point once, and each page is on the screen and covers nothing. Rounding may take
// a pin over an edge that it touches, by up to `slack`, unless that's the screen's.
fn expect_reachable(pile: Pile, viewport: Viewport, pin: Badge, slack: F64) {
  hub = pile.drawn_at(viewport)
  all = pile.pages(viewport)
  expect all.flat_map(legs => points_on(legs)) == pile.clusters.points_of(pile.marker.id)
  expect all.all(legs => offsets_of(legs) == offsets_of(all[0]).first_items(legs.size))

  places = offsets_of(all[0])
  expect that_fit(places, pin, hub, viewport) == places
  scenes.expect_apart(places, pin, pile.marker.badge, hub, slack)
}

// A view that draws the origin so many pixels right of its center, and below it.
fn dragged(right: F64, down: F64, width: F64, height: F64) -> Viewport {
  radians_per_pixel = tau / 256.0 / 18.0.exp2()
  center = Point {
    latitude: (down * radians_per_pixel).sinh().atan().to_degrees(),
    longitude: (-right * radians_per_pixel).to_degrees(),
  }

  Viewport { center, zoom: 18.0, width, height }
}

test "a marker that shows has pages just when a pin fits on the screen, clear of its badge" (
  pin_shape: Shape,
  hub_shape: Shape,
  shift: (i8, i8),
  size: (u8, u8),
) {
  (pin, badge) = (pin_shape.scaled_badge(0.31), hub_shape.scaled_badge(1.5))
  pile = Pile.of(40, pin, badge)
  (width, height) = (F64(size.0) + 0.123, F64(size.1) + 0.123)
  viewport = dragged(F64(shift.0), F64(shift.1), width, height)
  [marker] = pile.clusters.markers_in(viewport) else return
  hub = pile.clusters.marker_to_screen(marker, viewport)
  if scenes.has_room(pin, scenes.area_at(hub.x, hub.y, badge), viewport) {
    expect_reachable(pile, viewport, pin, 0.0)
  } else {
    expect pile.pages(viewport) fails :no_room
  }
}

type Side = above | below | left | right

// The badge hides all of the screen but a strip along one side.
test "a pin may just fill the room on any side, whatever the anchors" (
  pin_shape: Shape,
  hub_shape: Shape,
  side: Side,
) {
  pin = pin_shape.scaled_badge(0.1)
  hub = hub_shape.huge_badge()
  pile = Pile.of(40, pin, hub)

  // How far the far side of such a pin is from the marker.
  reach = match side {
    :above => hub.height * hub.anchor_y + pin.height
    :below => hub.height * (1.0 - hub.anchor_y) + pin.height
    :left => hub.width * hub.anchor_x + pin.width
    :right => hub.width * (1.0 - hub.anchor_x) + pin.width
  }

  // The marker is moved away from that side by whole pixels, and the screen's size makes up the
  // rest.
  away = reach.floor() - 100.0
  length = 2.0 * (reach - away)
  middle = scenes.area_at(0.0, 0.0, hub)
  (right, down) = ((-middle.left - 500.0).round(), (-middle.top - 500.0).round())
  for shortfall in [0.0, 1e-9] {
    viewport = match side {
      :above => dragged(right, away, 200.0, length - shortfall)
      :below => dragged(right, -away, 200.0, length - shortfall)
      :left => dragged(away, down, length - shortfall, 200.0)
      :right => dragged(-away, down, length - shortfall, 200.0)
    }

    if shortfall == 0.0 {
      expect_reachable(pile, viewport, pin, 1e-11)
    } else {
      expect pile.pages(viewport) fails :no_room
    }
  }
}

test "a pin may be just as wide and as high as the room beside the badge" (pin_shape: Shape) {
  pin = pin_shape.scaled_badge(0.7)
  pile = Pile.of(40, pin, Badge { width: 1000.0, height: 1000.0, anchor_x: 1.0 })
  expect_reachable(pile, dragged(0.0, 0.0, 2.0 * pin.width, pin.height), pin, 1e-11)
}

test "a marker whose badge is off the screen gets no rows, unless it touches the edge" {
  // The spiral starts 5,000 pixels out.
  pile = Pile.of(40, by_area(1), Badge { width: 100.0, height: 10_000.0 })
  expect_reachable(pile, dragged(245.0, 0.0, 390.0, 700.0), by_area(1), 0.0)
  expect pile.pages(dragged(245.001, 0.0, 390.0, 700.0)) fails :no_room
}

test "rows go down the screen, each from left to right, in at most 10,000 places" {
  pin = Badge { width: 0.1, height: 20.0 }
  pile = Pile.of(10_001, pin, Badge { width: 300.0, height: 1e6, anchor_y: 1.0 })
  all = pile.pages(phone_at(18.0))
  expect all.map(legs => legs.size) == [10_000, 1]
  expect all[0].map(leg => (leg.offset.y, leg.offset.x)).is_sorted()
}

test "rows are finite and apart, however large the badge or small the pins" {
  side = each(5e-324, 1e-9, 20.0)
  pin = Badge { width: side, height: side }
  pile = Pile.of(40, pin, Badge { width: 1e300, height: 1e300, anchor_y: 1.0 })
  expect_reachable(pile, phone_at(18.0), pin, 0.0)
}
