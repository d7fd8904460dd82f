// Fans whose ring and spiral have no place on the screen.

import markers { Badge, Clusters, Leg, Offset, Viewport }
import /core/spiral
import ./scenes
import ./stores { levels, origin, phone }

const zoomed_in = Viewport { ..phone, zoom: 18.0 }

fn by_area(count: Int) -> Badge {
  side = 20.0 * F64(count).sqrt()
  Badge { width: side, height: side }
}

fn photos(count: Size) -> Clusters { markers.cluster(List.filled(count, origin), levels, by_area) }

fn pile_of(count: Size, pin: Badge, hub: Badge) -> Clusters {
  markers.cluster(List.filled(count, origin), levels, n => if n == 1 { pin } else { hub })
}

fn pages(clusters: Clusters, viewport: Viewport) -> List<List<Leg>> {
  id = clusters.markers_at(18)[0].id
  var legs = List<List<Leg>>()
  for page in 0..clusters.fan_page(id, viewport, 0).page_count {
    legs.push(clusters.fan_page(id, viewport, page).legs)
  }

  legs
}

fn points_on(legs: [Leg]) -> List<Int> { legs.map(leg => leg.point_index) }
fn offsets_of(legs: [Leg]) -> List<Offset> { legs.map(leg => leg.offset) }

test "700 photos are at most ten pages, above and below their badge" {
  all = pages(photos(700), zoomed_in)
  expect all.size <= 10 and all.flat_map(legs => points_on(legs)) == List.filled_by(700, at => at)

  destination = photos(700).go_to(699, zoomed_in)
  expect destination.viewport == zoomed_in and destination.page == all.size - 1
}

test "pins may just fill the room above and below a badge" {
  all = pages(photos(1089), zoomed_in)
  expect all.flat_map(legs => points_on(legs)) == List.filled_by(1089, at => at)
  expect all[0].all(leg => leg.offset.y.abs() == 340.0)
}

test "a badge that's any larger leaves no room" {
  expect pages(photos(1090), zoomed_in) fails :no_room
  expect photos(1090).go_to(0, zoomed_in) fails :no_room_for_pin
}

test "a fan whose spiral has places keeps them" {
  places = spiral.offsets(10_000, by_area(1), by_area(300)).filter(offset => {
    scenes.area_at(195.0 + offset.x, 350.0 + offset.y, by_area(1)).margin_in(390.0, 700.0) >= 0.0
  })

  all = pages(photos(300), zoomed_in)
  expect all.size == 4 and offsets_of(all[0]) == places
}

test "thumbnails stand beside their badge on a short map, if it's wide enough" {
  thumbnail = Badge { width: 100.0, height: 100.0 }
  trio = pile_of(3, thumbnail, thumbnail)
  short = Viewport { ..phone, width: 320.0, height: 200.0 }
  destination = trio.go_to(2, short)
  expect destination.viewport == Viewport { ..short, zoom: 18.0 }
  page = destination.page else panic("the marker is a group")
  expect points_on(pages(trio, destination.viewport)[page]).has(2)

  expect trio.go_to(2, Viewport { ..short, width: 250.0 }) fails :no_room_for_pin
}
