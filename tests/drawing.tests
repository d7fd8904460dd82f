// Which copy of the world a marker is drawn in. At zoom 1, the world is 512 pixels wide.

import markers { Badge, Offset, Point, Viewport }
import ./scenes { Area, Scene, Sheet }
import ./screens { origin, window_at }
import ./stores { flag, one_store }

fn drawn_at(store: Point, badge: Badge, viewport: Viewport) -> Offset {
  clusters = one_store(store, badge)
  clusters.marker_to_screen(clusters.markers_at(0)[0], viewport)
}

test "a flag that only shows in the further copy of the world is drawn there" {
  (longitude, anchor_x, x, plain_x) =
    each((175.0, 0.0, "-63.1", "448.9"), (-175.0, 1.0, "463.1", "-48.9"))

  store = Point { ..origin, longitude }
  clusters = one_store(store, Badge { ..flag, anchor_x })
  at = clusters.marker_to_screen(clusters.markers_in(window_at(1.0))[0], window_at(1.0))
  expect at.x.to_fixed(1) == x
  expect at.y == 400.0
  expect clusters.to_screen(store, window_at(1.0)).x.to_fixed(1) == plain_x
}

test "of two copies that show, the one whose position is nearer the center is drawn" {
  wide = Viewport { ..window_at(1.0), width: 600.0 }
  at = drawn_at(Point { ..origin, longitude: 175.0 }, flag, wide)
  expect at.x.to_fixed(1) == "548.9" and at.y == 400.0
}

test "a tie goes to the western copy, unless only the eastern one shows" {
  store = Point { ..origin, longitude: each(180.0, -180.0) }
  points_west = Badge { ..flag, anchor_x: 1.0 }
  expect drawn_at(store, each(flag, points_west), Viewport { ..window_at(1.0), width: 600.0 }).x
    == 44.0
  expect drawn_at(store, points_west, window_at(1.0)).x == 456.0
}

test "a copy that only touches the screen's edge counts as showing" {
  store = Point { ..origin, longitude: 157.5 }
  expect drawn_at(store, Badge { ..flag, width: 88.0 }, window_at(1.0)).x == -88.0
  expect drawn_at(store, flag, Viewport { ..window_at(1.0), width: 448.0 }).x == 448.0
}

test "a badge that shows in no copy goes where its position does" {
  (latitude, width) = each((0.0, 63.0), (60.0, 100.0), (-60.0, 100.0))
  store = Point { latitude, longitude: 175.0 }
  viewport = Viewport { ..window_at(1.0), height: 100.0 }
  expect drawn_at(store, Badge { ..flag, width }, viewport).x.to_fixed(1) == "448.9"
}

// The world is 32 to 1,024 pixels wide, so a screen shows anything from a sliver to many copies.
test "a marker that's listed is drawn in the nearest copy that shows its badge" (
  scene: Scene,
  width: u8,
  height: u8,
) {
  clusters = scene.cluster()
  for index, near in scene.points() {
    viewport = Viewport {
      center: Point { ..near, longitude: near.longitude + 47.0 * F64(index) },
      zoom: F64(index % 9) / 2.0 - 3.0,
      width: F64(width),
      height: F64(height),
    }

    sheet = Sheet.new(scene.levels(), viewport.zoom)
    screen = Area { left: 0.0, top: 0.0, width: viewport.width, height: viewport.height }
    listed = clusters.markers_in(viewport)
    for marker in clusters.markers_at(viewport.zoom.floor().to_int_clamped()) {
      at = clusters.marker_to_screen(marker, viewport)
      plain = clusters.to_screen(marker.position, viewport)
      if not listed.has(marker) {
        expect at == plain
        continue
      }

      expect at.y == plain.y and sheet.wrapped(at.x - plain.x).abs() <= sheet.rounding()
      expect screen.gap_to(scenes.area_at(at.x, at.y, marker.badge)) <= sheet.rounding()
      for x in [at.x - sheet.width, at.x + sheet.width] {
        if screen.gap_to(scenes.area_at(x, at.y, marker.badge)) < -sheet.rounding() {
          middle = viewport.width / 2.0
          expect (at.x - middle).abs() <= (x - middle).abs() + sheet.rounding()
        }
      }
    }
  }
}
