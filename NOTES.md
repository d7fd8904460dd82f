# Notes

## Open questions
- **What are the points' coordinates?** SPEC.md doesn't say. We take latitudes and longitudes, on
  the Web Mercator map that web and phone maps use, which wraps at the date line.
- **What shape is a badge?** We take a rectangle. Two round badges merge when the squares around
  them touch, which on a diagonal is a little before the circles do.
- **What does a viewport show when it's zoomed out past the lowest level?** SPEC.md says "any
  viewport", so it shows the lowest level, and doesn't fail. Badges can overlap on that screen.

## Rules that must always hold
1. No pin is lost or shown twice: at every level, each point belongs to exactly one marker.
2. A badge's number is the number of points behind it, and a level's numbers add up to the total.
3. Zooming in only ever splits groups. Two points that are apart never join again further in.
4. No two badges at the same level overlap at their measured sizes, even across the date line.
5. A viewport gets every marker whose badge shows in it, once, and no others.
6. Zooming to a group's split zoom does split it, and no lower zoom does.
7. Every point can be reached: points that never separate fan out, and no pin covers another.

## Other rules
- Badges that only share an edge count as colliding.
- A marker that touches several others joins the nearest first, and then those that it still touches.
- A group sits at the center of its points, on the map. A single pin sits exactly on its point.
- A group "never splits" if it's still together at max_zoom, even if its points aren't on one spot.
- A zoom past max_zoom gets max_zoom's markers.
- Levels are whole zooms from 0 to 30. A view's zoom may be anything from -30 to 30.
- Longitudes wrap. A latitude past 90 is refused, and one past 85.05 goes on the map's edge.
- Bounds run east from `west` to `east`. If `east` is a full turn or more past `west`, they cover every longitude.
- A screen may have any finite size, even 0.
- A badge needs a width and a height above 0 and at most 1e300, and an anchor that's within it.
- `measure` is called at most once for each count, including counts that a group only passes through.
- A screen that's wider than the world still gets each marker once, in the copy nearest its center.
- A fan starts straight up, and goes clockwise.
- A fan may cover other markers, and a large one may not fit on the screen. Any marker can be fanned.
