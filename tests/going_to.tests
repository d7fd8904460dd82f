import markers { Badge, Clusters, Destination, Levels, Marker, Offset, Point, Problem, Viewport }
import /core/world { Spot }
import ./piles { Pile, points_on }
import ./scenes { Scene, Sheet }
import ./screens { origin, phone_at }
import ./stores { flag, full_map, is_near, matches, measure, one_store, points }

fn points_on_page(clusters: Clusters, destination: Destination) -> List<Int> {
  page = destination.page else return []
  points_on(clusters.fan_page(destination.marker.id, destination.viewport, page).legs)
}

test "going to a store zooms in until it's a single pin, and only moves if it has to" {
  (zoom, center, new_zoom) = each(
    (3.0, 2, 12.0),
    (11.9, 2, 12.0),
    (12.0, 0, 12.0),
    (13.5, 0, 13.5),
    (14.4, 2, 14.4),
    (25.0, 2, 25.0),
  )

  Destination { viewport, marker, page } = full_map().go_to(2, phone_at(zoom, points[0]))
  expect viewport == phone_at(new_zoom, points[center])
  expect marker.id == 2 and marker.kind is :pin and page is none
}

test "going to a store zooms in at least to min_zoom, and less far with larger tiles" {
  (index, zoom) = each((3, 6.0), (2, 11.0))
  destination = stores.large_tile_map().go_to(index, phone_at(2.0))
  expect destination.viewport == phone_at(zoom, points[index]) and destination.page is none
}

test "a store that's never alone is in a fan at the highest level" {
  destination = full_map().go_to(1, phone_at(3.0))
  expect is_near(destination.viewport.center, 48.8606, 2.3376) and destination.viewport.zoom == 18.0
  expect destination.marker.count == 2 and destination.page == 0
  expect points_on_page(full_map(), destination) == [0, 1]
}

test "a group is centered even if it's on the screen, and keeps a higher zoom" {
  near = phone_at(18.5, Point { ..points[1], longitude: 2.3377 })
  destination = full_map().go_to(1, near)
  expect destination.viewport == Viewport { ..near, center: destination.marker.position }
}

test "among the matches, that store is a single pin" {
  Destination { viewport, marker, page } = matches().go_to(1, phone_at(3.0))
  expect viewport == phone_at(12.0, points[1]) and marker.id == 1 and page is none
}

test "a screen may have no room for a pin, alone or in a fan" {
  tiny = Viewport { ..phone_at(3.0), width: 40.0, height: 40.0 }
  expect full_map().go_to(1, tiny) fails :no_room_for_pin
  expect full_map().go_to(3, tiny).page is none
  too_small = each(Viewport { ..tiny, width: 19.99 }, Viewport { ..tiny, height: 29.99 })
  expect full_map().go_to(3, too_small) fails :no_room_for_pin
}

expect "{Problem.no_room_for_pin}" == "there's no room on the screen for the point's pin"

test "a pin that touches the screen's edge stays where it is, and one that crosses it is centered" {
  // The pin's tip is 16 pixels right of the center, and about 15 below it.
  clusters = one_store(Point { ..origin, longitude: 22.5 }, measure(1))
  snug = Viewport {
    center: Point { ..origin, latitude: 20.0 },
    zoom: 0.0,
    width: 52.0,
    height: 40.0,
  }

  expect clusters.go_to(0, snug).viewport == snug
  moved = clusters.go_to(0, Viewport { ..snug, width: 51.999 })
  expect clusters.marker_to_screen(moved.marker, moved.viewport)
    == Offset { x: 51.999 / 2.0, y: 35.0 }
}

test "a pin counts as cut off if the copy of it that's drawn is" {
  // The world is 512 pixels wide, so the flag is drawn at 549, and would fit at 37.
  store = Point { ..origin, longitude: 175.0 }
  wide = Viewport { ..phone_at(1.0), width: 600.0 }
  expect one_store(store, flag).go_to(0, wide).viewport.center == store
}

test "the page is the one that has the point, among those that are shown" {
  pile = Pile(1000, measure).clusters
  destination = pile.go_to(501, phone_at(3.0))
  expect destination.viewport == phone_at(18.0) and destination.page == 2
  expect points_on_page(pile, destination) == List.filled_by(174, at => 348 + at)
  expect [347, 348, 521, 522].map(index => pile.go_to(index, phone_at(3.0)).page else -1)
    == [1, 2, 2, 3]

  odd = pile.narrow(List.filled_by(500, at => 2 * at + 1), measure)
  expect odd.go_to(501, phone_at(3.0)).page == 1
  expect points_on_page(odd, odd.go_to(501, phone_at(3.0)))
    == List.filled_by(173, at => 347 + 2 * at)
}

test "the index is checked before the viewport" {
  viewport = each(phone_at(3.0), Viewport { ..phone_at(3.0), width: -1.0 }, phone_at(31.0))
  index = each(5, -1, Int.min_value(), Int.max_value())
  expect matches().go_to(index, viewport) fails :unknown_point(index)
  expect matches().go_to(0, viewport) fails :hidden_point(0)
}

// A view of a point that's past the map's first or last row of units is centered on that row.
fn view_center_for(point: Point) -> Point {
  top = world.unproject(Spot { x: 0, y: 0 }).latitude
  bottom = world.unproject(Spot { x: 0, y: world.size - 1 }).latitude
  Point { ..point, latitude: point.latitude.clamp(bottom, top) }
}

// Going to one result from some view, with the zoom and the marker that it should arrive at.
type Trip { map: Clusters, index: Int, start: Viewport, pin: Badge, zoom: F64, marker: Marker }

// The view starts on another point, which may be anything from a pixel to a world away. There's no
// trip if the search finds nothing.
fn plan_trip(
  scene: Scene,
  search: u32,
  picks: (u8, u8),
  quarter_zooms: u8,
  width: F64,
  height: F64,
) -> Trip? {
  shown = scene.matches(search)
  if shown.is_empty() { return none }
  map = scene.narrowed(search)
  levels = scene.levels()
  index = shown[Int(picks.0) % shown.size]
  start = Viewport {
    center: scene.points()[Int(picks.1) % scene.size],
    zoom: F64(quarter_zooms % 129) / 4.0 - 2.0,
    width,
    height,
  }

  // This finds the marker the slow way, by listing each one's points.
  var lowest_alone = levels.max_zoom
  for zoom in reverse levels.min_zoom..=levels.max_zoom {
    if map.markers_at(zoom).any(each => map.points_of(each.id) == [index]) { lowest_alone = zoom }
  }

  zoom = max(start.zoom, F64(lowest_alone))
  marker = map.markers_at(zoom.floor().to_int_clamped())
      .first_where(each => map.points_of(each.id).has(index))
    else panic("a marker has the point")

  Trip { map, index, start, pin: scene.style.measure(1), zoom, marker }
}

fn Trip.go(self) -> Destination { @map.go_to(@index, @start) }

fn Trip.centered(self) -> Viewport {
  Viewport { ..@start, center: view_center_for(@marker.position), zoom: @zoom }
}

// The least space between the screen's edges and a pin that's at some offset from the marker.
fn Trip.margin(self, viewport: Viewport, offset: Offset = Offset { x: 0.0, y: 0.0 }) -> F64 {
  at = @map.marker_to_screen(@marker, viewport)
  scenes.area_at(at.x + offset.x, at.y + offset.y, @pin).margin_in(viewport.width, viewport.height)
}

type Rule = pin_stays | pin_is_centered | middle_is_centered | group_is_fanned | no_room

// Which of `go_to`'s rules applies.
fn Trip.rule(self) -> Rule {
  if @marker.count > 1 {
    page_count = @map.fan_page(@marker.id, @centered(), 0).page_count catch :no_room { 0 }
    if page_count > 0 { :group_is_fanned } else { :no_room }
  } else if @zoom == @start.zoom and @margin(@start) >= 0.0 {
    :pin_stays
  } else if @margin(@centered()) >= 0.0 {
    :pin_is_centered
  } else if @pin.width <= @start.width and @pin.height <= @start.height {
    :middle_is_centered
  } else {
    :no_room
  }
}

fn Trip.expect_its_rule(self, levels: Levels) {
  match @rule() {
    :pin_stays => @expect_pin_in(@start)
    :pin_is_centered => @expect_pin_in(@centered())
    :middle_is_centered => @expect_middle_centered()
    :group_is_fanned => @expect_pin_on_page(Sheet.new(levels, @zoom).rounding())
    :no_room => expect @go() fails :no_room_for_pin
  }
}

fn Trip.expect_pin_in(self, viewport: Viewport) {
  expect @go() == Destination { viewport, marker: @marker, page: none }
  expect @map.markers_in(viewport).has(@marker)
}

fn Trip.expect_middle_centered(self) {
  // A pin that's just as wide or as high as the screen may go either way.
  answer: Destination? = @go() catch :no_room_for_pin { none }
  expect answer is not none or @pin.width == @start.width or @pin.height == @start.height

  Destination { viewport, marker, page } = answer else return
  expect viewport == Viewport { ..@centered(), center: viewport.center }
  expect marker == @marker and page is none
  scenes.expect_centered(@map, marker, viewport)
}

fn Trip.expect_pin_on_page(self, rounding: F64) {
  Destination { viewport, marker, page } = @go()
  expect viewport == @centered() and marker == @marker
  expect @map.markers_in(viewport).has(marker)

  legs = @map.fan_page(marker.id, viewport, page else panic("a group has a page")).legs
  leg = legs.first_where(leg => leg.point_index == @index) else panic("the page has the point")
  expect @margin(viewport, leg.offset) >= -rounding
}

test "going to a result puts its own pin wholly on the screen, and moves no more than it has to" (
  scene: Scene,
  search: u32,
  picks: (u8, u8),
  quarter_zooms: u8,
  size: (u8, u8),
) {
  (width, height) = (270.0 - F64(size.0), 270.0 - F64(size.1))
  trip = plan_trip(scene, search, picks, quarter_zooms, width, height) else return
  trip.expect_its_rule(scene.levels())
}

// Few of the screens above are small enough to cut off a pin that's centered on its point.
test "so does going to it on a screen that's hardly larger than its pin" (
  scene: Scene,
  search: u32,
  picks: (u8, u8),
  quarter_zooms: u8,
  spare: (u8, u8),
) {
  pin = scene.style.measure(1)
  (width, height) = (pin.width + F64(spare.0 % 16), pin.height + F64(spare.1 % 16))
  trip = plan_trip(scene, search, picks, quarter_zooms, width, height) else return
  trip.expect_its_rule(scene.levels())
}
