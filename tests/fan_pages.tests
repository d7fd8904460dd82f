import markers { Badge, Clusters, FanPage, Marker, Offset, Point, Problem, Viewport }
import /core/rows
import /core/spiral
import ./piles { Pile, from_to, offsets_of, points_on }
import ./scenes { Scene, Sheet, that_fit }
import ./screens { origin, phone_at, window_at }
import ./stores { flag, measure }

fn thumbnail(_count: Int) -> Badge { Badge { width: 64.0, height: 64.0 } }

fn tenths(offset: Offset) -> Text { "{offset.x.to_fixed(1)}, {offset.y.to_fixed(1)}" }

test "a fan that fits is one page, with the legs of fan_out" {
  pile = Pile(10, measure)
  expect pile.page(phone_at(18.0), 0) == FanPage { legs: pile.fan(), page_count: 1 }
}

test "a thousand pins are six pages on a phone" {
  pile = Pile(1000, measure)
  pages = List.filled_by(6, page => pile.page(phone_at(18.0), page))
  expect pages.all(page => page.page_count == 6 and tenths(page.legs[0].offset) == "0.0, -34.3")
  expect points_on(pages[0].legs) == from_to(0, 173)
  expect points_on(pages[5].legs) == from_to(870, 999)
  for page in [6, -1, Int.max_value(), Int.min_value()] {
    expect pile.page(phone_at(18.0), page) fails :unknown_page(page)
  }
}

test "a hundred thumbnails are five full pages, and no sixth" {
  pile = Pile(100, thumbnail)
  for page in 0..5 {
    expect pile.page(phone_at(18.0), page).page_count == 5
    expect points_on(pile.page(phone_at(18.0), page).legs) == from_to(20 * page, 20 * page + 19)
  }

  expect pile.page(phone_at(18.0), 5) fails :unknown_page(5)
}

test "a fan by the screen's edge skips places, and carries the spiral on past its count" {
  pile = Pile(3, thumbnail, Point { ..origin, longitude: 90.0 })
  viewport = Viewport { ..phone_at(2.0), width: 600.0 }
  page = pile.page(viewport, 0)
  expect pile.drawn_at(viewport) == Offset { x: 556.0, y: 350.0 }
  expect page.page_count == 1 and points_on(page.legs) == [0, 1, 2]
  expect page.legs.map(leg => tenths(leg.offset)) == ["0.0, -90.5", "-37.0, 137.1", "-120.1, 92.9"]
}

test "a fan's hub is in the copy of the world where its marker is drawn" {
  pile = Pile(3, _ => flag, Point { ..origin, longitude: 175.0 })
  viewport = window_at(1.0)
  page = pile.page(viewport, 0)
  expect tenths(pile.drawn_at(viewport)) == "-63.1, 400.0"
  expect page.page_count == 1 and points_on(page.legs) == [0, 1, 2]
  expect page.legs.map(leg => tenths(leg.offset)) == ["106.2, -61.3", "129.4, 48.0", "64.5, 137.1"]
}

test "a screen with no room for a pin fails, whatever the page" {
  tiny = Viewport { ..phone_at(18.0), width: 100.0, height: 100.0 }
  expect Pile(3, thumbnail).page(tiny, each(0, 1, -1)) fails :no_room
}

test "a pin may touch the screen's edge" {
  // The first place is one diagonal up, which is exactly 50 pixels.
  pile = Pile(3, _ => Badge { width: 30.0, height: 40.0 })
  snug = Viewport { ..phone_at(18.0), width: 30.0, height: 140.0 }
  expect pile.page(snug, 0).page_count == 3
  expect pile.page(Viewport { ..snug, width: 29.999 }, 0) fails :no_room

  // Any shorter, the spiral has no place, and the pins stand in a row above and a row below.
  in_rows = pile.page(Viewport { ..snug, height: 139.999 }, 0)
  expect in_rows.legs.map(leg => tenths(leg.offset)) == ["0.0, -45.0", "0.0, 45.0"]
  expect pile.page(Viewport { ..snug, height: 120.0 }, 0).page_count == 2
  expect pile.page(Viewport { ..snug, height: 119.999 }, 0) fails :no_room
}

test "a page takes the ids that fan_out does, and checks its id first" {
  clusters = Pile(3, thumbnail).clusters
  for id in 0..5 {
    expect clusters.fan_page(id, phone_at(18.0), 0).legs == clusters.fan_out(id)
  }

  viewport = Viewport { ..phone_at(18.0), width: each(390.0, 0.0, -1.0) }
  expect clusters.fan_page(-1, viewport, 0) fails :unknown_marker(-1)
  expect clusters.fan_page(5, viewport, -1) fails :unknown_marker(5)
}

expect "{Problem.no_room}" == "there's no room on the screen for any of the fan's pins"
expect "{Problem.unknown_page(6)}" == "the fan has no page 6"

// A ring's places if they all fit, and otherwise those that fit of the spiral's first 10,000. If
// there are none, a marker that shows gets rows.
fn places_for(clusters: Clusters, marker: Marker, pin: Badge, viewport: Viewport) -> List<Offset> {
  hub = clusters.marker_to_screen(marker, viewport)
  if scenes.ring(marker.count, pin, marker.badge) is some(ring) {
    whole = offsets_of(clusters.fan_out(marker.id))
    expect scenes.are_near(whole, ring)
    if that_fit(whole, pin, hub, viewport).size == marker.count { return whole }
  }

  wound = that_fit(spiral.offsets(10_000, pin, marker.badge), pin, hub, viewport)
  if not wound.is_empty() or not clusters.markers_in(viewport).has(marker) { return wound }

  in_rows = that_fit(rows.offsets_on_screen(pin, marker.badge, hub, viewport), pin, hub, viewport)
  has_room = scenes.has_room(pin, scenes.area_at(hub.x, hub.y, marker.badge), viewport)
  expect in_rows.is_empty() != has_room
  in_rows
}

// The marker may be anywhere on the screen, or a little way off it.
fn expect_pages_to_fit(scene: Scene, shift: (i8, i8), width: u8, height: u8) {
  clusters = scene.cluster()
  zoom = scene.levels().min_zoom
  marker = clusters.markers_at(zoom).max_by(each => each.count) else return
  degrees_per_pixel = 360.0 / Sheet.new(scene.levels(), F64(zoom)).width
  center = Point {
    latitude: (marker.position.latitude + F64(shift.1) * degrees_per_pixel).clamp(-90.0, 90.0),
    longitude: marker.position.longitude + F64(shift.0) * degrees_per_pixel,
  }

  viewport = Viewport {
    center,
    zoom: F64(zoom),
    width: 300.0 - F64(width),
    height: 300.0 - F64(height),
  }

  hub = clusters.marker_to_screen(marker, viewport)
  pin = scene.style.measure(1)
  places = places_for(clusters, marker, pin, viewport)
  if places.is_empty() {
    expect clusters.fan_page(marker.id, viewport, 0) fails :no_room
    return
  }

  page_count = clusters.fan_page(marker.id, viewport, 0).page_count
  var dealt = List<Int>()
  for number in 0..page_count {
    page = clusters.fan_page(marker.id, viewport, number)
    expect page.page_count == page_count and not page.legs.is_empty()
    expect offsets_of(page.legs) == places.first_items(marker.count - dealt.size)
    dealt.extend(points_on(page.legs))
    scenes.expect_apart(offsets_of(page.legs), pin, marker.badge, hub, 0.0)
  }

  expect dealt == clusters.points_of(marker.id)
  expect clusters.fan_page(marker.id, viewport, page_count) fails :unknown_page(page_count)
}

test "the pages deal each point out once, over the places that fit" (
  scene: Scene,
  shift: (i8, i8),
  width: u8,
  height: u8,
) {
  expect_pages_to_fit(scene, shift, width, height)
}

test "so do the pages of a few points, which may be a ring" (
  scene: Scene,
  shift: (i8, i8),
  width: u8,
  height: u8,
) {
  expect_pages_to_fit(Scene { ..scene, size: 2 + scene.size % 9 }, shift, width, height)
}
