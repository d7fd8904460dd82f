import markers { Badge, Clusters, Frame, Levels, Marker, Point, Problem, Viewport }
import ./scenes { Scene, Sheet }
import ./screens { origin, phone_at }
import ./stores { full_map, is_near, matches, measure, on_equator }

fn map_of(points: [Point], levels: Levels = stores.levels) -> Clusters {
  markers.cluster(points, levels, measure)
}

fn expect_fit(frame: Frame, latitude: F64, longitude: F64, zoom: F64) {
  expect is_near(frame.viewport.center, latitude, longitude)
  expect frame.viewport.zoom == zoom and frame.everything_fits
}

test "a frame goes round the shown points" {
  expect_fit(full_map().frame(390.0, 700.0), 50.1986, 1.11105, 7.0)
  expect_fit(matches().frame(390.0, 700.0), 48.8568, 2.3222, 13.0)
}

test "larger tiles are framed one level further out" {
  expect_fit(stores.large_tile_map().frame(390.0, 700.0), 50.1986, 1.11105, 6.0)
}

test "a frame has room for the badges, and not just their points" {
  expect_fit(matches().frame(340.0, 700.0), 48.8568, 2.3222, 12.0)
}

test "a frame may cross the date line" {
  fiji = Point { latitude: -18.1, longitude: 178.4 }
  samoa = Point { latitude: -13.8, longitude: -171.8 }
  expect_fit(map_of([fiji, samoa]).frame(390.0, 700.0), -15.9615, -176.7, 5.0)
}

test "of equally narrow rectangles, the one whose west edge is first is framed" {
  expect_fit(map_of(on_equator([90.0, -90.0])).frame(390.0, 700.0), 0.0, 0.0, 1.0)
  expect_fit(map_of(on_equator([0.0, each(180.0, -180.0)])).frame(390.0, 700.0), 0.0, -90.0, 1.0)
}

test "rounding doesn't settle a tie, but a millimeter does" {
  // A third of the way round the world isn't a whole number of the grid's units.
  for tenths in -599..600 {
    middle = F64(tenths) / 10.0
    frame = map_of(on_equator([middle + 120.0, middle, middle - 120.0])).frame(390.0, 700.0)
    expect_fit(frame, 0.0, middle, 1.0)
  }

  expect_fit(map_of(on_equator([-120.00000001, 0.0, 120.0])).frame(390.0, 700.0), 0.0, 120.0, 1.0)
}

test "if no level fits, the frame is at the lowest, and says so" {
  clusters = map_of(on_equator([-90.0, 90.0]), Levels { min_zoom: 2, max_zoom: 18 })
  viewport = phone_at(2.0)
  expect clusters.frame(390.0, 700.0) == Frame { viewport, everything_fits: false }
}

test "a framed badge may touch the screen's edge" {
  // The pins are 256 pixels apart at zoom 1, and stand on the middle of the screen.
  clusters = map_of(on_equator([-90.0, 90.0]))
  expect_fit(clusters.frame(276.0, 60.0), 0.0, 0.0, 1.0)
  expect_fit(clusters.frame(275.999, 60.0), 0.0, 0.0, 0.0)
  expect not clusters.frame(276.0, 59.999).everything_fits
}

test "a level may fit although those below it don't" {
  // The pins are 23 pixels apart at zoom 5, and further out they're a badge that's too wide.
  clusters = markers.cluster([origin, Point { ..origin, longitude: 1.0 }], stores.levels, count => {
    if count == 1 { measure(1) } else { Badge { width: 500.0, height: 30.0 } }
  })

  expect_fit(clusters.frame(50.0, 700.0), 0.0, 0.5, 5.0)
}

test "one point is framed at the highest level" {
  expect_fit(full_map().narrow([3], measure).frame(390.0, 700.0), 51.5074, -0.1278, 18.0)
}

test "an empty map can't be framed, and a bad screen is refused first" {
  nothing = each(map_of([]), matches().narrow([], measure))
  expect nothing.frame(390.0, 700.0) fails :empty_map
  expect nothing.frame(-1.0, 700.0) fails :invalid_viewport
}

expect "{Problem.empty_map}" == "the map is empty, so there's nothing to frame"

// How far east of one x another is, going round the world if need be.
fn east_of(sheet: Sheet, west: F64, x: F64) -> F64 {
  east = sheet.wrapped(x - west)
  if east < 0.0 { east + sheet.width } else { east }
}

test "a frame's center is the middle of the smallest rectangle" (scene: Scene, search: u32) {
  sheet = Sheet.new(scene.levels(), 0.0)
  points = scene.points()
  pixels = scene.matches(search).map(index => sheet.pixel(points[index]))
  ys = pixels.map(pixel => pixel.1)
  (some(top), some(bottom)) = (ys.min(), ys.max()) else {
    expect scene.narrowed(search).frame(390.0, 700.0) fails :empty_map
    return
  }

  // Tries each point as the west edge.
  (width, west) = pixels
      .map(((west, _)) => (pixels.map(((x, _)) => east_of(sheet, west, x)).max() else 0.0, west))
      .min_by(span => span.0)
    else panic("there's a point")

  framing = frame_search(scene, search, 390.0, 700.0) else panic("there's a point")
  framing.expect_moved_only_to_a_lone_badge()
  (x, y) = sheet.pixel(framing.rectangle_center())
  expect sheet.wrapped(x - west - width / 2.0).abs() <= sheet.rounding()
  expect (y - (top + bottom) / 2.0).abs() <= sheet.rounding()
}

test "on a phone too, a wide lone badge moves the frame off the smallest rectangle" {
  // The badge is 306 pixels wide, and 47 east of the rectangle's middle.
  scene = Scene { seed: 0, size: 51, style: :linear, zooms: (0, 0), is_512: true }
  framing = frame_search(scene, 0, 390.0, 700.0) else panic("there's a point")
  expect framing.frame.viewport.center != framing.rectangle_center()
  framing.expect_every_rule()
}

// A search's map, and its frame on some screen.
type Framing { map: Clusters, levels: Levels, frame: Frame }

// The frame has the screen's size, and a whole zoom that's a level's. There's none if the search
// finds nothing.
fn frame_search(scene: Scene, search: u32, width: F64, height: F64) -> Framing? {
  if scene.matches(search).is_empty() { return none }
  map = scene.narrowed(search)
  frame = map.frame(width, height)
  framing = Framing { map, levels: scene.levels(), frame }
  expect frame.viewport
    == Viewport { center: frame.viewport.center, zoom: F64(framing.level()), width, height }
  expect framing.levels.min_zoom <= framing.level() <= framing.levels.max_zoom
  framing
}

fn Framing.level(self) -> Int { @frame.viewport.zoom.to_int_clamped() }

// This screen has room for any badge, so its frame is centered on the smallest rectangle.
fn Framing.rectangle_center(self) -> Point { @map.frame(1e300, 1e300).viewport.center }

// The least space between a marker's badge and the screen's edges, from some center and zoom.
fn Framing.margin(self, marker: Marker, center: Point, zoom: Int) -> F64 {
  viewport = Viewport { ..@frame.viewport, center, zoom: F64(zoom) }
  at = @map.marker_to_screen(marker, viewport)
  scenes.area_at(at.x, at.y, marker.badge).margin_in(viewport.width, viewport.height)
}

// The frame's level fits if it says so, and no higher one does.
fn Framing.expect_highest_level_that_fits(self) {
  Frame { viewport, everything_fits } = @frame
  for zoom in @level()..=@levels.max_zoom {
    rounding = Sheet.new(@levels, F64(zoom)).rounding()
    margins = @map.markers_at(zoom).map(marker => @margin(marker, viewport.center, zoom))
    if everything_fits and zoom == @level() {
      expect margins.all(margin => margin >= -rounding)
      expect @map.markers_in(viewport).size == margins.size
    } else {
      expect margins.any(margin => margin < rounding)
    }
  }
}

// A frame only leaves the rectangle's center for the middle of a lone badge, at the highest level.
fn Framing.expect_moved_only_to_a_lone_badge(self) {
  if @frame.viewport.center == @rectangle_center() { return }
  [only] = @map.markers_at(@levels.max_zoom) else panic("the highest level has one marker")
  @expect_cut_off_at_every_level(only)
  expect @frame.everything_fits and @level() == @levels.max_zoom
  scenes.expect_centered(@map, only, @frame.viewport)
}

// A frame that doesn't fit is at the lowest level. If it has a lone badge, moving wouldn't help.
fn Framing.expect_lowest_level_if_nothing_fits(self) {
  if @frame.everything_fits { return }
  expect @level() == @levels.min_zoom
  [only] = @map.markers_at(@levels.max_zoom) else return
  @expect_cut_off_at_every_level(only)
  expect only.badge.width >= @frame.viewport.width or only.badge.height >= @frame.viewport.height
}

fn Framing.expect_cut_off_at_every_level(self, marker: Marker) {
  center = @rectangle_center()
  for zoom in @levels.min_zoom..=@levels.max_zoom { expect @margin(marker, center, zoom) < 0.0 }
}

fn Framing.expect_every_rule(self) {
  @expect_highest_level_that_fits()
  @expect_moved_only_to_a_lone_badge()
  @expect_lowest_level_if_nothing_fits()
}

test "a frame is at the highest level that cuts off no badge" (
  scene: Scene,
  search: u32,
  size: (u8, u8),
) {
  (width, height) = (520.0 - 2.0 * F64(size.0), 520.0 - 2.0 * F64(size.1))
  framing = frame_search(scene, search, width, height) else return
  framing.expect_every_rule()
}

// Few of the maps above have a lone badge that the screen cuts off.
test "so is the frame of a point or two, on a screen that's about the size of a badge" (
  scene: Scene,
  search: u32,
  size: (u8, u8),
) {
  few = Scene { ..scene, size: 1 + scene.size % 2 }
  (width, height) = (80.5 - F64(size.0 % 64), 50.5 - F64(size.1 % 32))
  framing = frame_search(few, search, width, height) else return
  framing.expect_every_rule()
}
