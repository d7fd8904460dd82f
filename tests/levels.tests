// The rules about levels in NOTES.md, as a user of the package would check them.

import markers { Clusters, Marker }
import ./scenes { Scene, Sheet }

fn zooms_of(scene: Scene) -> List<Int> {
  levels = scene.levels()
  List.filled_by(levels.max_zoom - levels.min_zoom + 1, i => levels.min_zoom + i)
}

fn groups_at(clusters: Clusters, zoom: Int) -> List<List<Int>> {
  clusters.markers_at(zoom).map(marker => clusters.points_of(marker.id))
}

test "each point is in exactly one marker, whose count and badge are right" (scene: Scene) {
  clusters = scene.cluster()
  for zoom in zooms_of(scene) {
    var seen = List<Int>()
    for marker in clusters.markers_at(zoom) {
      members = clusters.points_of(marker.id)
      expect marker.count == members.size and marker.badge == scene.style.measure(members.size)
      seen.extend(members)
    }

    expect seen.sorted() == List<Int>.filled_by(scene.size, index => index)
  }
}

test "zooming in only splits groups" (scene: Scene) {
  clusters = scene.cluster()
  for zoom in zooms_of(scene) {
    outer = groups_at(clusters, zoom)
    for inner in groups_at(clusters, zoom + 1) {
      expect outer.any(group => inner.all(point => group.has(point)))
    }
  }
}

test "no two badges overlap" (scene: Scene) {
  clusters = scene.cluster()
  for zoom in zooms_of(scene) {
    sheet = Sheet.new(scene.levels(), F64(zoom))
    areas = clusters.markers_at(zoom).map(marker => sheet.area(marker.position, marker.badge))
    for at, area in areas {
      expect areas[..at].all(other => sheet.gap(area, other) >= 0.0)
    }
  }
}

test "a group stays whole until its split zoom, and no further" (scene: Scene) {
  clusters = scene.cluster()
  zooms = zooms_of(scene)
  last_whole =
    Map.of_pairs(zooms.flat_map(zoom => groups_at(clusters, zoom).map(group => (group, zoom))))
  for zoom in zooms {
    for marker in clusters.markers_at(zoom) {
      last = last_whole[clusters.points_of(marker.id)]
      match marker.kind {
        :pin => expect marker.count == 1
        :splits_at(split) =>
          expect marker.count > 1 and last + 1 == split <= scene.levels().max_zoom
        :never_splits => expect marker.count > 1 and last == scene.levels().max_zoom
      }
    }
  }
}

test "a group keeps its id, position and badge at every level that has it" (scene: Scene) {
  clusters = scene.cluster()
  var first_seen = Map<List<Int>, Marker>()
  for zoom in zooms_of(scene) {
    for marker in clusters.markers_at(zoom) {
      earlier = first_seen.get_or_insert(clusters.points_of(marker.id), marker)
      expect marker == earlier
    }
  }
}

// One marker for everything would meet all the rules above.
test "a group only forms if two of its parts collide" (scene: Scene) {
  clusters = scene.cluster()
  pin = scene.style.measure(1)
  var finer = List<Marker>()
  for id, position in scene.points() {
    finer.push(Marker { id, position, count: 1, badge: pin, kind: :pin })
  }

  for zoom in reverse zooms_of(scene) {
    sheet = Sheet.new(scene.levels(), F64(zoom))
    parts =
      finer.map(part => (clusters.points_of(part.id)[0], sheet.area(part.position, part.badge)))
    for group in groups_at(clusters, zoom) {
      areas = parts.filter(part => group.has(part.0)).map(part => part.1)
      expect areas.size == 1
        or areas.any(area => areas.count(other => sheet.gap(area, other) <= sheet.rounding()) > 1)
    }

    finer = clusters.markers_at(zoom)
  }
}

// Points that reach half way round the world have no one center.
test "a group sits at the center of its points" (scene: Scene) {
  clusters = scene.cluster()
  points = scene.points()
  sheet = Sheet.new(scene.levels(), 0.0)
  for marker in zooms_of(scene).flat_map(zoom => clusters.markers_at(zoom)) {
    (x, y) = sheet.pixel(marker.position)
    pixels = clusters.points_of(marker.id).map(index => sheet.pixel(points[index]))
    var east = 0.0, south = 0.0
    for pixel in pixels {
      east += sheet.wrapped(pixel.0 - x) / F64(marker.count)
      south += (pixel.1 - y) / F64(marker.count)
    }

    // Each merge rounds once.
    rounding = F64(marker.count) * sheet.rounding()
    is_narrow = pixels.all(pixel => sheet.wrapped(pixel.0 - pixels[0].0).abs() < sheet.width / 4.0)
    expect south.abs() <= rounding
    if is_narrow { expect east.abs() <= rounding }
  }
}

test "points on one spot are always in one marker" (scene: Scene) {
  points = scene.points()
  for group in groups_at(scene.cluster(), scene.levels().max_zoom) {
    for index, point in points {
      expect group.has(index) == group.any(member => points[member] == point)
    }
  }
}

test "the order of the points doesn't change the groups" (scene: Scene) {
  forward = scene.cluster()
  backward =
    markers.cluster(scene.points().reversed(), scene.levels(), count => scene.style.measure(count))
  for zoom in zooms_of(scene) {
    renumbered =
      groups_at(backward, zoom).map(group => group.map(index => scene.size - 1 - index).sorted())
    expect renumbered == groups_at(forward, zoom)
  }
}
