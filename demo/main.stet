// A store finder with fifty thousand stores. It keeps tapping the badge that has a mall in it until
// the mall's stores fan out, and then searches for bakeries and goes to one of them. It prints some
// of the phone's screens as one SVG picture.

import markers { Badge, Clusters, Destination, Levels, Marker, Offset, Point, Viewport }
import markup
import math { tau }
import random

const store_count = 50_000
const mall_store_count = 23
const mall = Point { latitude: 48.862, longitude: 2.347 }

// Every seventh store is a bakery, and this one is in the mall.
const bakery_spacing = 7
const chosen_bakery = 14

const screen_width = 320.0
const screen_height = 520.0
const margin = 24.0

// A single store is a pin that stands on its tip. A group is a disc that grows with its digits.
fn measure(count: Int) -> Badge {
  if count == 1 { return Badge { width: 16.0, height: 22.0, anchor_y: 1.0 } }
  side = 20.0 + 7.0 * F64("{count}".size)
  Badge { width: side, height: side }
}

fn main() {
  clusters = markers.cluster(make_up_stores(), Levels { max_zoom: 17 }, measure)

  var viewport = Viewport { center: mall, zoom: 5.0, width: screen_width, height: screen_height }
  var screens = List<Html>()
  loop {
    tapped = clusters.marker_of(0, viewport.zoom.to_int() else panic("the zoom is a level's"))
    if tapped.kind is :splits_at(zoom) {
      screens.push(draw_screen(clusters, viewport, []))
      viewport = Viewport { ..viewport, center: tapped.position, zoom: F64(zoom) }
    } else {
      screens.push(draw_screen(clusters, viewport, draw_fan(clusters, viewport, tapped, 0)))
      break
    }
  }

  last = screens.size - 1
  tapping = [0, last / 3, last * 2 / 3, last].map(at => screens[at])
  Console.print(side_by_side(tapping + search_for_bakeries(clusters)).text())
}

// Frames the matches with a ring round one result's badge, and then goes to that result.
fn search_for_bakeries(stores: Clusters) -> List<Html> {
  indexes = List.filled_by(store_count.ceil_div(bakery_spacing), at => at * bakery_spacing)
  bakeries = stores.narrow(indexes, measure)

  overview = bakeries.frame(screen_width, screen_height).viewport
  holder =
    bakeries.marker_of(chosen_bakery, overview.zoom.to_int() else panic("the zoom is a level's"))
  ring = draw_ring(bakeries.marker_to_screen(holder, overview), holder.badge)
  framed: Html = "{draw_screen(bakeries, overview, [])}{ring}"

  Destination { viewport, marker, page } = bakeries.go_to(chosen_bakery, overview)
  var tip = bakeries.marker_to_screen(marker, viewport), fan = List<Html>()
  if page is some(number) {
    fan = draw_fan(bakeries, viewport, marker, number)
    leg = bakeries.fan_page(marker.id, viewport, number).legs
        .first_where(leg => leg.point_index == chosen_bakery)
      else panic("the page has the result")

    tip = Offset { x: tip.x + leg.offset.x, y: tip.y + leg.offset.y }
  }

  [framed, "{draw_screen(bakeries, viewport, fan)}{draw_ring(tip, measure(1))}"]
}

// The mall's stores come first, all at one address. The rest are scattered around some towns.
fn make_up_stores() -> List<Point> {
  var rng = random.new(4)
  towns = [mall] + List.filled_by(59, _ => scatter(mall, 5.0, edit rng))
  List.filled_by(store_count, index => {
    if index < mall_store_count { return mall }
    town = towns[rng.below(rng.below(towns.size) + 1)]
    scatter(town, 0.25, edit rng)
  })
}

fn scatter(around: Point, degrees: F64, edit rng: random.Rng) -> Point {
  distance = degrees * rng.float() * (1.0 + rng.float())
  angle = tau * rng.float()
  Point {
    latitude: around.latitude + distance * angle.sin(),
    longitude: around.longitude + distance * angle.cos(),
  }
}

fn draw_screen(clusters: Clusters, viewport: Viewport, fan: List<Html>) -> Html {
  shown = clusters.markers_in(viewport)
  drawn = shown.map(marker => draw_marker(marker, clusters.marker_to_screen(marker, viewport)))
  """
    <rect width="{screen_width}" height="{screen_height}" fill="#e8eee4"/>
    <g opacity="{if fan.is_empty() { 1.0 } else { 0.3 }}">{drawn}</g>{fan}
    <rect width="{screen_width}" height="28" fill="#263238"/>
    <text x="{screen_width / 2.0}" y="18">zoom {viewport.zoom}, {shown.size.with_noun("marker", "markers")}</text>
    """
}

fn draw_marker(marker: Marker, at: Offset) -> Html {
  if marker.kind is :pin { return draw_pin(at) }
  color = if marker.count < 10 {
    "#00897b"
  } else if marker.count < 1000 {
    "#1565c0"
  } else {
    "#5e35b1"
  }

  """
    <circle cx="{at.x}" cy="{at.y}" r="{marker.badge.width / 2.0}" fill="{color}"/>
    <text x="{at.x}" y="{at.y + 4.0}">{marker.count}</text>
    """
}

fn draw_pin(at: Offset) -> Html {
  """
    <path d="M{at.x} {at.y} l-6.6 -9.5 a8 8 0 1 1 13.2 0 z" fill="#e53935"/>
    <circle cx="{at.x}" cy="{at.y - 14.0}" r="3"/>
    """
}

fn draw_ring(at: Offset, badge: Badge) -> Html {
  y = at.y + badge.height * (0.5 - badge.anchor_y)
  """
    <circle cx="{at.x}" cy="{y}" r="{badge.height / 2.0 + 4.0}" fill="none" stroke="#ffb300" stroke-width="3"/>
    """
}

fn draw_fan(clusters: Clusters, viewport: Viewport, marker: Marker, number: Int) -> List<Html> {
  hub = clusters.marker_to_screen(marker, viewport)
  page = clusters.fan_page(marker.id, viewport, number)
  var lines = List<Html>(), pins = List<Html>()
  for leg in page.legs {
    tip = Offset { x: hub.x + leg.offset.x, y: hub.y + leg.offset.y }
    lines.push("<path d='M{hub.x} {hub.y} L{tip.x} {tip.y}' stroke='#b0bec5'/>")
    pins.push(draw_pin(tip))
  }

  caption: Html = """
    <text x="{screen_width / 2.0}" y="{screen_height - 12.0}" fill="#263238">page {number + 1} of {page.page_count}</text>
    """

  lines + pins + [draw_marker(marker, hub), caption]
}

fn side_by_side(screens: [Html]) -> Html {
  var frames = List<Html>(), x = margin
  for screen in screens {
    frames.push(
      "<svg x='{x}' y='{margin}' width='{screen_width}' height='{screen_height}'>{screen}</svg>"
    )
    x += screen_width + margin
  }

  """
    <svg xmlns="http://www.w3.org/2000/svg" width="{x}" height="{screen_height + 2.0 * margin}"
      font-family="sans-serif" font-size="12" font-weight="bold" text-anchor="middle" fill="white">
    {frames}
    </svg>
    """
}
