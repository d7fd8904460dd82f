// The rules again, with as many points as SPEC.md speaks of.

import markers { Levels, Point }
import random
import ./scenes { Area, Sheet, Style }

const size = 50_000

// Sweeps from west to east, since there are too many pairs to try them all.
fn has_overlap(sheet: Sheet, take areas: List<Area>) -> Bool {
  areas.sort_by(area => area.left)
  for at, area in areas {
    for other in areas[at + 1..] {
      if other.left > area.left + area.width { break }
      if sheet.gap(area, other) < 0.0 { return true }
    }
  }

  false
}

test "fifty thousand pins in one city" {
  set_time_limit(120s)
  style = each(Style.pill, Style.area)
  var rng = random.new(7)
  points = List.filled_by(size, _ => Point {
    latitude: 48.8 + rng.float() * rng.float() * 0.3,
    longitude: 2.2 + rng.float() * 0.4,
  })

  levels = Levels { max_zoom: 18 }
  clusters = markers.cluster(points, levels, count => style.measure(count))
  var outer_owners: List<Int?> = List.filled(size, none)
  for zoom in 0..=levels.max_zoom {
    level = clusters.markers_at(zoom)
    expect level.sum(marker => marker.count) == size

    var owners: List<Int?> = List.filled(size, none)
    for marker in level {
      members = clusters.points_of(marker.id)
      expect members.size == marker.count
      expect members.all(member => outer_owners[member] == outer_owners[members[0]])
      for member in members { owners[member] = marker.id }
    }

    expect owners.all(owner => owner is not none)
    outer_owners = owners

    sheet = Sheet.new(levels, F64(zoom))
    expect not has_overlap(sheet, level.map(marker => sheet.area(marker.position, marker.badge)))
  }
}

test "fifty thousand pins on one spot" {
  set_time_limit(120s)
  points = List.filled(size, Point { latitude: 0.0, longitude: 0.0 })
  clusters = markers.cluster(points, Levels { max_zoom: 30 }, count => Style.pill.measure(count))
  level = clusters.markers_at(30)
  expect level.map(marker => (marker.count, marker.kind)) == [(size, :never_splits)]
  expect clusters.fan_out(level[0].id).size == size
}
