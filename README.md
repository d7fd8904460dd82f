# markers
A Stet package that merges crowded map pins into counted badges at each zoom level. Badges may grow with their counts, and pins that never separate fan out in a ring, a spiral or rows. It works in latitudes and longitudes on the usual Web Mercator map, and leaves the drawing to you.

Add it to a program with `stet add PATH_TO_THIS_FOLDER local/markers`.

```stet
import local/markers { Badge, Levels, Point, Viewport }

// Sizes are in pixels. Include any space that you want between badges, and keep them well under
// the size of the screen.
fn measure(count: Int) -> Badge {
  if count == 1 { return Badge { width: 20.0, height: 30.0, anchor_y: 1.0 } }  // A pin on its tip
  Badge { width: 24.0 + 8.0 * F64("{count}".size), height: 28.0 }
}

fn main() {
  stores = [
    Point { latitude: 48.8606, longitude: 2.3376 },
    Point { latitude: 48.8606, longitude: 2.3376 },
    Point { latitude: 48.8530, longitude: 2.3499 },
  ]

  // Do this once.
  clusters = markers.cluster(stores, Levels { max_zoom: 18 }, measure)

  // Do this whenever the map moves.
  for zoom in [10.0, 13.5] {
    viewport = Viewport { center: stores[0], zoom, width: 400.0, height: 800.0 }
    for marker in clusters.markers_in(viewport) {
      at = clusters.marker_to_screen(marker, viewport)
      on_tap = match marker.kind {
        :pin => "open store {marker.id}"
        :splits_at(split_zoom) => "zoom to {split_zoom}"
        :never_splits => {
          // Draw each leg's pin at its offset from `at`, and offer the other pages.
          page = clusters.fan_page(marker.id, viewport, 0)
          "fan out {page.legs.map(leg => leg.point_index)}, page 1 of {page.page_count}"
        }
      }

      Console.print("zoom {zoom}: {marker.count} at {at.x.round()}, {at.y.round()}: {on_tap}")
    }
  }
}
```
```text
zoom 10: 3 at 203, 403: zoom to 12
zoom 13.5: 2 at 200, 400: fan out [0, 1], page 1 of 1
zoom 13.5: 1 at 301, 495: open store 2
```

| Call | What it gives |
|-|-|
| `cluster(points, levels, measure)` | The `Clusters` that has the methods below. `levels` has `max_zoom`, `min_zoom` (0 by default) and `tile_size` (256 by default; use 512 with MapLibre or Mapbox). `measure` has to be quick, as it may be called about as many times as there are points. |
| `markers_in(viewport)` | The markers whose badges show on a screen, even in part. A fractional zoom gets the level below it. A zoom below `min_zoom` gets that level, whose badges may then overlap. |
| `markers_within(bounds, zoom)` | The same, for a screen's `west`, `south`, `east` and `north`. They may cross the date line. |
| `markers_at(zoom)` | All the markers of a level. |
| `marker_to_screen(marker, viewport)` | Where to draw a marker, in pixels from the screen's top left corner. Of the copies of the world in which its badge shows, it picks the one that has its position nearest the screen's center. If none shows, it answers as `to_screen` does. |
| `to_screen(position, viewport)` | The same for a plain position, in the copy nearest the center. |
| `points_of(marker.id)` | The indexes of a marker's points. |
| `fan_out(marker.id)` | A `point_index` and an `offset` for each of those points, in pixels from the marker's position, in a ring or a spiral. It may not fit the screen. |
| `fan_page(marker.id, viewport, page)` | The `legs` of one page of that fan, counting from 0, and the `page_count`. Offsets are from where `marker_to_screen` draws the marker. A ring that fits the screen is the only page. Otherwise every page uses the same places: those of the spiral's first 10,000 where a pin lies wholly on the screen, or else rows (see below). It fails with `:no_room` if there are none, and otherwise with `:unknown_page` for a page that the fan doesn't have. |

A marker has an `id`, a `position`, a `count`, its measured `badge` and a `kind`. Its id is the same at each level that has the same group, so you can reuse what you drew for it. But **a group's id only holds for the map that gave it.** On another map, such as one that `narrow` gives, the same id may silently mean other points, so drop what you kept for groups when you change maps. A pin's id is always its point's index. Bad input fails with a `Problem` that says what's wrong.

The map ends at about 85.05 degrees north and south, and a point beyond that is drawn on its edge. A view's center or bounds may go on past the edge, as far as 90. So a view that's centered on such a point's own latitude may not show it, and `go_to` gives one that does.

## Which fans are rings
A marker of two to eight points fans out in an even ring, with the middle of each pin 50 pixels from the middle of the badge. The first pin is straight up, and the rest go clockwise, with the points in rising order. On a narrowed map, only the matches count. Any other fan is a spiral, including a single pin's and the last page of a large fan.

So that no pin is covered or cut off, a small fan keeps the spiral in two cases:
- **Its pins would cover each other or the badge in a ring,** as thumbnails of 64 by 64 would. Then it's never a ring, in any call.
- **Part of the ring would be off the screen.** Then `fan_page` and `go_to` use the spiral's pages for that viewport, or rows. `fan_out` knows of no screen, and still gives the ring.

A ring's pins may touch each other, the badge and the screen's edges, wherever they're anchored. Crossing an edge by less than a billionth of a pixel may count as touching.

## Large badges
The spiral starts outside the circle round a badge, so a large badge or a small screen can leave it no place. If the badge shows, `fan_page` and `go_to` then stand the pins in rows, in at most 10,000 places above, beside and below the badge. So a marker that shows has a page whenever a pin can lie wholly on the screen without covering its badge. Touching is allowed.

**Cap your badges' size,** since one can still leave no room, and its points are then out of reach. With squares of 20 × √count pixels, that happens at 1,090 points on a phone of 390 by 700. Choose a cap that leaves room for a pin beside the badge on your smallest screen, as in `min(20.0 * F64(count).sqrt(), 120.0)`.

## Showing a search
With two more stores in that list, 3 in London at 51.5074, -0.1278 and 4 in Paris at 48.8584, 2.2945:

```stet
// Do this when the search changes. Framing an empty map fails, so see to "no results" first.
results = [4, 0, 1]
matches = clusters.narrow(results, measure)
frame = matches.frame(390.0, 700.0)
Console.print("framed at zoom {frame.viewport.zoom}, everything fits: {frame.everything_fits}")

// Do this whenever the map moves. A fractional zoom shows the level below it.
for index in results {
  marker = matches.marker_of(index, frame.viewport.zoom.floor().to_int_clamped())
  Console.print("store {index} is in a marker of {marker.count}")
}

// Do this when a result is tapped, and move the map to the viewport that it gives.
destination = matches.go_to(1, frame.viewport)
Console.print("store 1 is at zoom {destination.viewport.zoom}")
if destination.page is some(page) {
  fan = matches.fan_page(destination.marker.id, destination.viewport, page)
  Console.print(
    "fan out {fan.legs.map(leg => leg.point_index)}, page {page + 1} of {fan.page_count}"
  )
}
```
```text
framed at zoom 13, everything fits: true
store 4 is in a marker of 1
store 0 is in a marker of 2
store 1 is in a marker of 2
store 1 is at zoom 18
fan out [0, 1], page 1 of 1
```

| Call | What it gives |
|-|-|
| `narrow(indexes, measure)` | A new `Clusters` of only those points, with the same levels, grouped as if there were no others. Order and repeats don't matter. Indexes always mean the list that `cluster` was given, here and in every answer, so narrowing again can bring points back. It fails with `:unknown_point` for the first index that's not a point's. |
| `frame(width, height)` | A `viewport` that's centered on the smallest rectangle around the shown points, which may cross the date line. Its zoom is the highest level at which every badge is wholly on the screen. If there's none, and the highest level has just one marker, it's that level, centered on the middle of that badge. If that doesn't fit either, it's the lowest level, and `everything_fits` is false. It fails with `:empty_map` if no point is shown. |
| `marker_of(index, zoom)` | The marker that holds a point, as `markers_at(zoom)` lists it. It fails with `:unknown_point`, or with `:hidden_point` if the map was narrowed to others. |
| `go_to(index, viewport)` | A `viewport` of the same size that shows the point's own pin, the point's `marker` there and, if that's a group, the `page` to pass to `fan_page`. It zooms in to the lowest level at which the point is a single pin, or to `max_zoom` if it never is, and never zooms out. It centers on the marker, unless the zoom stays and the point is a single pin that's wholly on the screen. If a single pin would be cut off with its point at the center, it centers on the pin's middle. It fails as `marker_of` does, then for a bad viewport, and then with `:no_room_for_pin`. |

## Limits
- A pin in a row never crosses the screen's edge, even by rounding. That can leave a pin of exactly the screen's width or height with no page.
- Centering a badge needs a thousandth of a pixel to spare on the screen, and it may need more at zoom 30 with large tiles.

## Demo and speed
demo/main.stet is a store finder with 50,000 stores, which prints six of its screens as a picture. The last two are a search. bench/main.stet times the package. On a small Linux machine, 50,000 points over 21 levels took about a second and 120 MB to cluster, and a phone's viewport then took about 10 microseconds. Narrowing takes about as long as clustering the matches, plus up to 15 milliseconds. `marker_of` took about a microsecond, and `frame` and `go_to` under 10 milliseconds.

    stet build demo/main.stet -o tmp/demo && tmp/demo > tmp/demo.svg
    stet build bench/main.stet -o tmp/bench && tmp/bench 50000

## What's proved
These hold of narrowed maps too, where "each point" means each one that's shown. The next section gives their limits.

Levels:
- At every level, each point is in exactly one marker. A marker's count is the number of its points, and a level's counts add up to the total.
- Zooming in only splits groups: each marker's points are all in one marker of the next level out.
- A group is together at every zoom below its split zoom, and never again from there on. One that never splits is together at every zoom.
- Each marker's `badge` is the one that `measure` gives for its count.
- At a level's own zoom, no two of its badges overlap or touch, even across the date line.
- A single pin's position is exactly its point.

Views:
- `markers_in` and `markers_within` give each marker of the level whose badge shows at the view's zoom, once, and no others. They're the same markers that `markers_at` gives.
- `marker_to_screen` draws each marker that a viewport lists in the nearest copy of the world where its badge shows. For a group, one step is only tested: that converting its position to degrees and back doesn't move it.

Fans:
- A fan has one leg for each of its marker's points, and no others.
- If a fan has any page, each of its points is on exactly one page, once. Every page but the last is full, and none is empty.
- Each pin of a page, at the size that `measure` gives for 1, is wholly on the screen. In a ring, that's to within a billionth of a pixel.
- A single pin, or a group of more than eight, gets the spiral and never a ring, whole or in pages. Its pages only use rows if the spiral has no place on the screen.
- A ring that fits the screen is page 0 of one page, with the legs that `fan_out` gives.

Searches:
- A narrowed map has the same levels, and shows just the points that you listed, under their original indexes.
- `marker_of` gives the level's marker that holds the point. It fails only for an unknown index or a hidden point, and says which.
- If a frame says that everything fits, every badge of its level is wholly on the screen, and each higher level would cut one off. If it says otherwise, each level would cut one off. Both are about views from the frame's center.
- `go_to` keeps the screen's size, never zooms out, and gives the point's marker at the new zoom. The point's own pin is wholly on the screen, alone or on the page given, with the same billionth for a ring.

No call panics or runs forever, whatever its input, unless your `measure` does or memory runs out.

## Where the proofs stop
These parts are only tested:
- **That you get an answer.** The rules are about calls that succeed. A `cluster`, `narrow` or `frame` that refused good input would meet them. So would a `fan_page` or `go_to` that never found room, and a very large badge or a small screen really can leave none.
- **Which markers merge, and where a group sits.** One marker for everything would meet the rules.
- **The geometry.** The proofs use the package's own conversions between degrees, pixels and its grid, which is 2^48 units across the world. They also use its own tests for "overlaps", "shows" and "wholly on the screen", so a mistake in those could get past them. For `frame` and `go_to`, that includes judging a badge where `marker_to_screen` draws it. One part is proved: on the grid, the test for overlap never misses one.
- **Where a fan's pins go.** That covers the shapes of the ring, the spiral and the rows, which small fans are rings, that a page uses the places of `fan_out`'s spiral, and that no pin covers another or the badge.
- **Where the map moves to:** a frame's center, and the zoom and center that `go_to` picks.

The proofs also rest on these:
- Your `measure` only works out a badge from its count. If it has effects or changes a variable, a marker gets the first answer for its count, which isn't proved.
- The proofs about clustering are checked with this project's own `measure` functions. Your build doesn't prove them again for yours, and keeps its run-time checks.
- Stet's standard library works as it says.

## What's only tested
These are tried on examples and on generated maps, with badges that grow, shrink and change shape. The rules about points, splitting and overlap are also tried on 50,000 points.
- The grid agrees with plain geometry in pixels, at whole zooms and between them: for overlap, for what a viewport or bounds show, and for where `to_screen` and `marker_to_screen` put things. That includes views past the map's top and bottom, as far as the poles. A tie between two copies of the world goes to the western one.
- Badges don't overlap on the screen between whole zooms, at min_zoom or above.
- Markers only merge if their badges collide, and the closest two merge first.
- A group sits at the center of its points. Points on one spot are always together, and the order of the points doesn't change the groups.
- A group keeps its id at each level that has it, and each count is measured once.
- A fan's pins cover neither each other nor the group's badge, whole or in pages. That's to within rounding: a ring's may cross by a billionth of a pixel, one that just fills a row's room by about a trillionth, and pins some 10^16 times smaller than the badge can get the same offset.
- Two to eight points make a ring unless it would cover a pin or the badge, whatever the anchors. Its pins are evenly spaced and 50 pixels out, to a billionth of a pixel, and go clockwise from the top.
- Apart from a ring that fits the screen, a fan's pages use each of the spiral's first 10,000 places that fits, in order, and the points fill them in rising order.
- A marker that shows has a page just when a pin fits on the screen clear of its badge, even if it only just fits, and whatever the anchors. The exception is under Limits.
- A narrowed map has the groups, positions, badges and split zooms of its matches clustered alone. No group's id is a point's index, and a hidden point's index is refused as an id.
- A frame is centered on the smallest rectangle, with ties going to the first west edge. If no level fits, it's centered on a lone badge that does, or else is at the lowest level.
- `go_to` picks the zoom and center that its row above says, and only finds no room if there's none there. It shows any single pin that's a thousandth of a pixel smaller than the screen, tried up to 230 by 510 pixels with tiles of 256.
- `marker_of` stays quick with 50,000 points on one spot.
- Good input is accepted and bad input is refused, on both sides of each limit.
- Another program can add the package with no warning of panics or endless loops, and can release with a `measure` that has effects. That takes about two minutes, so the gate leaves it out: run `sh slow/import.sh` from this folder.
