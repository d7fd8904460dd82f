// Points that are all on one spot, for the tests of fans.

import markers { Badge, Clusters, FanPage, Leg, Levels, Marker, Offset, Point, Viewport }
import ./screens { origin }
import ./stores

// The map, and its only marker.
pub data Pile { clusters: Clusters, marker: Marker }

pub fn Pile.new(
  count: Size,
  measure: fn(Int) -> Badge,
  point: Point = origin,
  levels: Levels = stores.levels,
) -> Pile {
  clusters = markers.cluster(List.filled(count, point), levels, measure)
  marker = clusters.markers_at(levels.max_zoom)[0]
  Pile { clusters, marker }
}

// A pile whose groups all have the badge `hub`.
pub fn Pile.of(
  count: Size,
  pin: Badge,
  hub: Badge,
  point: Point = origin,
  levels: Levels = stores.levels,
) -> Pile {
  Pile(count, n => if n == 1 { pin } else { hub }, point, levels)
}

pub fn Pile.drawn_at(self, viewport: Viewport) -> Offset {
  @clusters.marker_to_screen(@marker, viewport)
}

pub fn Pile.fan(self) -> List<Leg> { @clusters.fan_out(@marker.id) }

pub fn Pile.page(self, viewport: Viewport, page: Int) -> FanPage {
  @clusters.fan_page(@marker.id, viewport, page)
}

pub fn Pile.pages(self, viewport: Viewport) -> List<List<Leg>> {
  List.filled_by(@page(viewport, 0).page_count, page => @page(viewport, page).legs)
}

pub fn points_on(legs: [Leg]) -> List<Int> { legs.map(leg => leg.point_index) }
pub fn offsets_of(legs: [Leg]) -> List<Offset> { legs.map(leg => leg.offset) }

pub fn from_to(first: Int, last: Int) -> List<Int> {
  List.filled_by(last - first + 1, at => first + at)
}

// The legs have these offsets, to a hundredth of a pixel.
pub fn expect_at(legs: [Leg], places: [(F64, F64)]) {
  expect legs.size == places.size
  for at, (x, y) in places {
    expect (legs[at].offset.x - x).abs() <= 0.01 and (legs[at].offset.y - y).abs() <= 0.01
  }
}
