# markers
This Stet package is for maps that have too many pins for the screen, such as store finders and photo maps. At each zoom level, it merges the pins that would collide into badges that show a count, and those badges may grow with their counts. Pins that never separate can fan out around their badge. It works in latitudes and longitudes on the usual Web Mercator map, and leaves the drawing to you.

Add it to a program with `stet add PATH_TO_THIS_FOLDER local/markers`.

## Clustering and drawing a map
This program has four stores in Paris, two of them at one address, and one in London.

```stet
import local/markers { Badge, Levels, Point, Viewport }

// Sizes are in pixels. Include any space that you want between badges, and keep them well under
// the size of the screen.
fn measure(count: Int) -> Badge {
  if count == 1 { return Badge { width: 20.0, height: 30.0, anchor_y: 1.0 } }  // A pin on its tip
  Badge { width: 24.0 + 8.0 * F64("{count}".size), height: 28.0 }
}

fn main() {
  stores = [
    Point { latitude: 48.8606, longitude: 2.3376 },
    Point { latitude: 48.8606, longitude: 2.3376 },
    Point { latitude: 48.8530, longitude: 2.3499 },
    Point { latitude: 51.5074, longitude: -0.1278 },
    Point { latitude: 48.8584, longitude: 2.2945 },
  ]

  // Do this once.
  clusters = markers.cluster(stores, Levels { max_zoom: 18 }, measure)

  // Do this whenever the map moves.
  for zoom in [10.0, 13.5] {
    viewport = Viewport { center: stores[0], zoom, width: 400.0, height: 800.0 }
    for marker in clusters.markers_in(viewport) {
      at = clusters.marker_to_screen(marker, viewport)
      on_tap = match marker.kind {
        :pin => "open store {marker.id}"
        :splits_at(split_zoom) => "zoom to {split_zoom}"
        :never_splits => {
          // Draw each leg's pin at its offset from `at`, and offer the other pages.
          page = clusters.fan_page(marker.id, viewport, 0)
          "fan out {page.legs.map(leg => leg.point_index)}, page 1 of {page.page_count}"
        }
      }

      Console.print("zoom {zoom}: {marker.count} at {at.x.round()}, {at.y.round()}: {on_tap}")
    }
  }
}
```
```text
zoom 10: 1 at 169, 402: open store 4
zoom 10: 3 at 203, 403: zoom to 12
zoom 13.5: 2 at 200, 400: fan out [0, 1], page 1 of 1
zoom 13.5: 1 at 301, 495: open store 2
```

- `cluster` calls your `measure` at most once for each count. That may be about once for each point, so keep it quick. `Levels` also has a `min_zoom`, which is 0 by default, and a `tile_size`, which is 256 by default and should be 512 with MapLibre or Mapbox.
- `markers_in` lists the markers whose badges show on a screen, even in part. A fractional zoom gets the level below it. `markers_within` does the same for a map that gives its bounds, and `markers_at` lists a whole level.
- `marker_to_screen` says where to draw a marker, in pixels from the screen's top left corner. `to_screen` does the same for a plain position.
- `points_of` gives the indexes of a marker's points.
- `fan_page` gives one page of a marker's fan, counting from 0, with every pin on the screen. Two to eight pins make a ring if they have room for one. Otherwise they make a spiral, and if that has no place on the screen, they stand in rows around the badge. `fan_out` gives the whole ring or spiral, which may not fit the screen.

Bad input fails with a `Problem` that says what's wrong. The comment on each call says more, and NOTES.md has the finer rules.

## Showing a search
To search those stores, add these lines to the end of `main`. They print the text below them.

```stet
// Do this when the search changes. Framing an empty map fails, so see to "no results" first.
results = [4, 0, 1]
matches = clusters.narrow(results, measure)
frame = matches.frame(390.0, 700.0)
Console.print("framed at zoom {frame.viewport.zoom}, everything fits: {frame.everything_fits}")

// Do this whenever the map moves. A fractional zoom shows the level below it.
for index in results {
  marker = matches.marker_of(index, frame.viewport.zoom.floor().to_int_clamped())
  Console.print("store {index} is in a marker of {marker.count}")
}

// Do this when a result is tapped, and move the map to the viewport that it gives.
destination = matches.go_to(1, frame.viewport)
Console.print("store 1 is at zoom {destination.viewport.zoom}")
if destination.page is some(page) {
  fan = matches.fan_page(destination.marker.id, destination.viewport, page)
  Console.print(
    "fan out {fan.legs.map(leg => leg.point_index)}, page {page + 1} of {fan.page_count}"
  )
}
```
```text
framed at zoom 13, everything fits: true
store 4 is in a marker of 1
store 0 is in a marker of 2
store 1 is in a marker of 2
store 1 is at zoom 18
fan out [0, 1], page 1 of 1
```

- `narrow` gives a new map of only the listed points, with the same levels, grouped as if there were no others. Indexes always mean the list that `cluster` was given, so narrowing again can bring points back.
- `frame` centers a view on the smallest rectangle around the shown points, at the highest level where every badge is wholly on the screen. If it finds no such view, it gives the lowest level, and `everything_fits` is false.
- `marker_of` gives the marker that holds a point at some zoom.
- `go_to` gives a view of a point's own pin. It zooms in until the point is a single pin, and never zooms out. If the point is never alone, it zooms in to `max_zoom`, and gives the page of the fan that has the pin.

## Advice and limits
- **Cap your badges' size,** since a large one can leave no room for its fan, and its points are then out of reach. With squares of 20 × √count pixels, that happens at 1,090 points on a phone of 390 by 700. Choose a cap that leaves room for a pin beside the badge on your smallest screen, as in `min(20.0 * F64(count).sqrt(), 120.0)`.
- **A group's id only holds for the map that gave it.** It's the same at each level that has the group, so you can reuse what you drew for it. On another map, such as one that `narrow` gives, it may silently mean other points, so drop what you kept for groups when you change maps. A pin's id is always its point's index.
- A fan may cover other markers, so dim or hide them while it's open.
- Past `max_zoom` a group stays at its center, which may be off a screen that's centered on one of its points. So set `max_zoom` as high as the map can go.
- A zoom below `min_zoom` gets that level, whose badges may then overlap.
- A ring turns into a spiral as it's dragged to the screen's edge, if the fan is asked for again.
- The map ends at about 85.05 degrees north and south, and a point beyond that is drawn on its edge. A view that's centered on that point's own latitude may not show it, so use `go_to`.
- A pin in a row never crosses the screen's edge, even by rounding. That can leave a pin of exactly the screen's width or height with no page.
- Centering a badge needs a thousandth of a pixel to spare on the screen, and it may need more at zoom 30 with large tiles.

## Demo and speed
The demo is a store finder with 50,000 stores, which prints six of its screens as a picture. On a small Linux machine, the benchmark took about a second and 120 MB to cluster 50,000 points over 21 levels, and about 10 microseconds to list a screen's markers. Narrowing takes about as long as clustering the matches.

    stet build demo/main.stet -o tmp/demo && tmp/demo > tmp/demo.svg
    stet build bench/main.stet -o tmp/bench && tmp/bench 50000

## What's proved, and what's only tested
These rules are proved for calls that succeed. On a narrowed map, they're about the points that it shows.
- At every level, each point is in exactly one marker, the counts are right, and each badge is the one that `measure` gives for its count. A single pin is exactly on its point.
- Zooming in only splits groups, and each group splits at just the zoom that it says.
- At a level's own zoom, no two of its badges overlap or touch, even across the date line.
- A view lists each marker whose badge shows, once, and no others. Each is drawn in the nearest copy of the world where it shows. For a group, that rests on one step that's only tested, which is converting its position to degrees and back.
- A fan has each of its marker's points once, whole or in pages. Each pin of a page is wholly on the screen, to within a billionth of a pixel in a ring.
- A ring that fits the screen is the fan's only page. A single pin, or a group of more than eight, gets the spiral, and only gets rows if that has no place.
- A narrowed map shows just the listed points, and `marker_of` finds the marker of each one.
- A frame that says everything fits cuts off no badge. From the same center, each higher level would cut one off. If it says otherwise, every level would.
- `go_to` keeps the screen's size, never zooms out, and puts the point's own pin on the screen, alone or on the page given.
- No call panics or runs forever, unless your `measure` does or memory runs out.

The proofs assume that Stet's standard library is right, and that your `measure` only works out a badge from its count. Those about clustering are checked with this project's own `measure` functions, and your build keeps its run-time checks for yours.

The rest is only tested, on examples and on generated maps. The rules about levels are also tried on 50,000 points.
- The tests check that you get an answer. Good input is accepted, and a marker that shows has a page whenever a pin fits beside its badge, within the limits above.
- They check the geometry against plain sums in pixels, at whole zooms and between them. The proofs use the package's own conversions, and its own meanings of "overlaps", "shows" and "wholly on the screen", so a mistake in those could get past them.
- They check which markers merge, where a group sits and that it keeps its id. They also check that a narrowed map is grouped as its matches alone would be.
- They check the shapes of the ring, the spiral and the rows, which fans are rings, and that a fan's pins cover neither each other nor the badge, to within rounding.
- They check the center that `frame` picks, and the zoom and center that `go_to` picks.
- `sh slow/import.sh` checks that another program can add the package and be released. It takes about two minutes, so the gate leaves it out.
