// The rules again, with as many points as SPEC.md speaks of.

import markers { Badge, Levels, Point, Viewport }
import random
import ./piles { Pile, points_on }
import ./scenes { Area, Sheet, Style }
import ./screens { origin }

const size = 50_000

// Sweeps from west to east, since there are too many pairs to try them all.
fn has_overlap(sheet: Sheet, take areas: List<Area>) -> Bool {
  areas.sort_by(area => area.left)
  for at, area in areas {
    for other in areas[at + 1..] {
      if other.left > area.left + area.width { break }
      if sheet.gap(area, other) < 0.0 { return true }
    }
  }

  false
}

test "fifty thousand pins in one city" {
  set_time_limit(120s)
  style = each(Style.pill, Style.area)
  var rng = random.new(7)
  points = List.filled_by(size, _ => Point {
    latitude: 48.8 + rng.float() * rng.float() * 0.3,
    longitude: 2.2 + rng.float() * 0.4,
  })

  levels = Levels { max_zoom: 18 }
  clusters = markers.cluster(points, levels, count => style.measure(count))
  var outer_owners: List<Int?> = List.filled(size, none)
  for zoom in 0..=levels.max_zoom {
    level = clusters.markers_at(zoom)
    expect level.sum(marker => marker.count) == size

    var owners: List<Int?> = List.filled(size, none)
    for marker in level {
      members = clusters.points_of(marker.id)
      expect members.size == marker.count
      expect members.all(member => outer_owners[member] == outer_owners[members[0]])
      expect members.all(member => clusters.marker_of(member, zoom) == marker)
      for member in members { owners[member] = marker.id }
    }

    expect owners.all(owner => owner is not none)
    outer_owners = owners

    sheet = Sheet.new(levels, F64(zoom))
    expect not has_overlap(sheet, level.map(marker => sheet.area(marker.position, marker.badge)))
  }
}

test "fifty thousand pins on one spot" {
  set_time_limit(120s)
  levels = Levels { max_zoom: 30 }
  clusters = Pile(size, count => Style.pill.measure(count), origin, levels).clusters
  level = clusters.markers_at(30)
  expect level.map(marker => (marker.count, marker.kind)) == [(size, :never_splits)]
  expect clusters.fan_out(level[0].id).size == size

  // This would run out of time if it walked through the group's merges, or listed its points.
  for zoom in 0..=30 {
    for index in 0..size { expect clusters.marker_of(index, zoom) == level[0] }
  }

  // This screen has room for them all, but a page only uses the spiral's first 10,000 places.
  wall = Viewport { center: origin, zoom: 30.0, width: 1e6, height: 1e6 }
  last = clusters.fan_page(level[0].id, wall, 4)
  expect last.page_count == 5
  expect points_on(last.legs) == List.filled_by(10_000, at => 40_000 + at)

  // The same holds of a search that finds all but the first.
  found =
    clusters.narrow(List.filled_by(size - 1, at => at + 1), count => Style.pill.measure(count))
  expect found.frame(390.0, 700.0).viewport.zoom == 30.0
  expect found.go_to(40_000, wall).page == 3 and found.go_to(40_001, wall).page == 4
}

test "no pin of the fullest page covers another, or the badge" {
  set_time_limit(120s)
  pin = each(Style.pill.measure(1), Style.fixed.measure(1), Badge { width: 100.0, height: 1.0 })
  levels = Levels { min_zoom: 18, max_zoom: 18 }
  pile = Pile(10_001, n => if n == 1 { pin } else { Style.pill.measure(n) }, origin, levels)
  wall = Viewport { center: origin, zoom: 18.0, width: 1e6, height: 1e6 }
  page = pile.page(wall, 0)
  expect page.legs.size == 10_000 and page.page_count == 2

  pins = page.legs.map(leg => scenes.area_at(leg.offset.x, leg.offset.y, pin))
  hub = scenes.area_at(0.0, 0.0, pile.marker.badge)
  expect not has_overlap(Sheet.new(levels, 18.0), pins + [hub])
}
