// The calls that fan a marker's points out around it. The three layouts are in core/.

part of markers

// Arranges a marker's points around it, which is how to show those of a group that never splits.
// The pins don't overlap each other or the marker's badge, but may cover other markers. Two to
// eight points make a ring of 50 pixels, if their pins have room in it. Any other fan is a spiral.
pub fn Clusters.fan_out(self, id: Int) -> List<Leg> fails Problem {
  // Every point can be reached, by one leg.
  claim fails == @members(id).is_empty()
  claim if succeeds {
    is_permutation(result.map(leg => leg.point_index), @members(id))
  }

  // A single pin, or more than eight, is always a spiral.
  claim if succeeds and not 2 <= result.size <= 8 {
    places = spiral.offsets(result.size, @pin_badge(), @marker(id).badge)
    every at, leg in result { identical(leg.offset, places[at]) }
  }

  members = @points_of(id)
  (pin, hub) = (@pin_badge(), @pyramid.forest.groups[id].badge)
  offsets = ring.offsets(members.size, pin, hub) else spiral.offsets(members.size, pin, hub)
  legs_for(members, offsets)
}

// One page of a fan, counting from 0, with each pin wholly on the screen. The offsets are from
// where `marker_to_screen` draws the marker. A ring that fits the screen is the only page.
// Otherwise every page has the same places, which are those that fit among the spiral's first
// 10,000, and the points fill them in rising order. If none fits, and the marker's badge shows, the
// places are rows in the room that it leaves.
pub fn Clusters.fan_page(self, id: Int, viewport: Viewport, page: Int) -> FanPage fails Problem {
  spec room = @places(id, viewport).size

  // A page is given whenever there's room for a pin, and a point left to put there.
  claim succeeds == (room > 0 and 0 <= page and page * room < @members(id).size)
  claim if succeeds { result.page_count == @members(id).size.ceil_div(room) }
  claim if succeeds {
    result.legs.map(leg => leg.point_index)
      == @points_of(id)[page * room..min(page * room + room, @members(id).size)]
  }

  claim if succeeds {
    every at, leg in result.legs { identical(leg.offset, @places(id, viewport)[at]) }
  }

  // No pin is cut off or out of sight, except for less than a billionth of a pixel in a ring.
  claim if succeeds {
    drawn = @marker_to_screen(@marker(id), viewport)
    (pin, badge) = (@pin_badge(), @marker(id).badge)
    is_ring = ring.offsets_on_screen(@members(id).size, pin, badge, drawn, viewport) is not none
    every leg in result.legs {
      (x, y) = (drawn.x + leg.offset.x, drawn.y + leg.offset.y)
      if is_ring { view.overhang(pin, x, y, viewport) < 1e-9 } else { viewport.holds(pin, x, y) }
    }
  }

  members = @points_of(id)
  places = @fan_places(@marker(id), viewport)
  if places.is_empty() { fail :no_room }

  page_count = members.size.ceil_div(places.size)
  if not 0 <= page < page_count { fail :unknown_page(page) }
  on_page = members[page * places.size..].first_items(places.size)
  FanPage { legs: legs_for(on_page, places), page_count }
}

// The places that a fan's pages use: the ring's, or else the spiral's, or else the rows'.
fn Clusters.fan_places(self, marker: Marker, viewport: Viewport) -> List<Offset> fails Problem {
  proved require @pyramid.has(marker.id)

  hub_at = @marker_to_screen(marker, viewport)
  (pin, hub) = (@pin_badge(), marker.badge)

  in_ring = ring.offsets_on_screen(marker.count, pin, hub, hub_at, viewport)
  if in_ring is some(places) { return places }

  in_spiral = spiral.offsets_on_screen(pin, hub, hub_at, viewport)
  if not in_spiral.is_empty() { return in_spiral }

  // Rows fill the screen wherever the marker is, so one that doesn't show gets none.
  if @badge_shows(marker, viewport) {
    rows.offsets_on_screen(pin, hub, hub_at, viewport)
  } else {
    []
  }
}

// Every pin has the same badge, and the first group is a pin.
fn Clusters.pin_badge(self) -> Badge {
  proved require not @pyramid.forest.groups.is_empty()

  @pyramid.forest.groups[0].badge
}

fn legs_for(points: [Int], offsets: [Offset]) -> List<Leg> {
  proved require points.size <= offsets.size

  List.filled_by(points.size, at => Leg { point_index: points[at], offset: offsets[at] })
}

// The claims above are written in terms of these definitions, which are never compiled.

// The places that a fan's pages use. There are none for a bad id or viewport.
spec fn Clusters.places(self, id: Int, viewport: Viewport) -> [Offset] {
  if @pyramid.has(id) and @marker_to_screen(@marker(id), viewport) returns hub {
    (pin, badge) = (@pin_badge(), @marker(id).badge)
    wound = spiral.offsets_on_screen(pin, badge, hub, viewport)
    screen = view.viewport_area(viewport, @pyramid.levels.tile_size)
    if ring.offsets_on_screen(@members(id).size, pin, badge, hub, viewport) is some(placed) {
      placed
    } else if wound.is_empty() and @footprint(@marker(id), viewport.zoom).touches(screen) {
      rows.offsets_on_screen(pin, badge, hub, viewport)
    } else {
      wound
    }
  } else {
    []
  }
}

// The points on a fan's first few pages, one page after another.
spec fn Clusters.points_on_pages(self, id: Int, viewport: Viewport, pages: Int) -> [Int] {
  if pages > 0 and @fan_page(id, viewport, pages - 1) returns last {
    @points_on_pages(id, viewport, pages - 1) + last.legs.map(leg => leg.point_index)
  } else {
    []
  }
}

// Each of a marker's points is on exactly one page of its fan, once.
pub proof fn Clusters.pages_have_each_point_once(self, id: Int, viewport: Viewport, page: Int) {
  require @fan_page(id, viewport, page) returns _

  spec page_count = @fan_page(id, viewport, page).page_count

  claim @points_on_pages(id, viewport, page_count) == @points_of(id)

  @pages_fill_in_order(id, viewport, page_count)
}

// The pages of a single pin, or of more than eight, use the spiral's places, or rows if it has
// none.
pub proof fn Clusters.other_fans_use_the_spiral_or_rows(
  self,
  id: Int,
  viewport: Viewport,
  page: Int,
) {
  require @fan_page(id, viewport, page) returns _, not 2 <= @members(id).size <= 8

  spec hub = @marker_to_screen(@marker(id), viewport)
  spec places = spiral.offsets_on_screen(@pin_badge(), @marker(id).badge, hub, viewport)
  spec in_rows = rows.offsets_on_screen(@pin_badge(), @marker(id).badge, hub, viewport)

  claim identical(@places(id, viewport), if places.is_empty() { in_rows } else { places })
}

// A ring whose pins are all on the screen is page 0 of one page, with the legs of `fan_out`.
pub proof fn Clusters.a_ring_is_one_page(self, id: Int, viewport: Viewport) {
  require @fan_out(id) returns _, @marker_to_screen(@marker(id), viewport) returns _
  require ring.offsets(@members(id).size, @pin_badge(), @marker(id).badge) is not none

  spec hub = @marker_to_screen(@marker(id), viewport)
  spec fits = every leg in @fan_out(id) {
    viewport.holds(@pin_badge(), hub.x + leg.offset.x, hub.y + leg.offset.y)
  }

  claim if fits {
    @fan_page(id, viewport, 0) returns only
      and only.page_count == 1
      and identical(only.legs, @fan_out(id))
  }
}

proof fn Clusters.pages_fill_in_order(self, id: Int, viewport: Viewport, pages: Size) {
  require @fan_page(id, viewport, pages - 1) returns _

  spec dealt = min(pages * @places(id, viewport).size, @members(id).size)

  claim @points_on_pages(id, viewport, pages) == @points_of(id)[..dealt]

  if pages > 1 { @pages_fill_in_order(id, viewport, pages - 1) }
}
