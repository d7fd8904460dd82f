# Notes

## Open questions
- **What are the points' coordinates?** SPEC.md doesn't say. We take latitudes and longitudes, on
  the Web Mercator map that web and phone maps use, which wraps at the date line.
- **What shape is a badge?** We take a rectangle. Two round badges merge when the squares around
  them touch, which on a diagonal is a little before the circles do.
- **What does a viewport show when it's zoomed out past the lowest level?** SPEC.md says "any
  viewport", so it shows the lowest level, and doesn't fail. Badges can overlap on that screen:
  with a min_zoom of 14, a phone at zoom 8 got 5,303 markers for a city of 50,000 pins. The other
  choice is to refuse such a zoom. The default min_zoom of 0 avoids it.
- **What should happen when a fan is too large for the screen?** We give every pin a leg, and leave
  the rest to the caller. With 30-pixel pins, about 60 fit across a phone, and 1,000 reach 780 pixels
  from the hub. A fan may also cover other markers. The other choice is to fan out a page at a time.
- **May `measure` be slow?** We take it to be quick. A group grows a merge at a time, so 50,000
  points on one spot have it called 50,000 times.

## Rules that must always hold
1. No pin is lost or shown twice: at every level, each point belongs to exactly one marker.
2. A badge's number is the number of points behind it, and a level's numbers add up to the total.
3. Zooming in only ever splits groups. Two points that are apart never join again further in.
4. No two badges at the same level overlap at their measured sizes, even across the date line.
5. A viewport gets every marker whose badge shows in it, once, and no others.
6. Zooming to a group's split zoom does split it, and no lower zoom does.
7. Every point can be reached: points that never separate fan out, and no pin covers another.
8. A marker that a viewport lists is drawn where its badge shows.

## Other rules
- Badges that only share an edge count as colliding.
- Of the markers that collide, the two whose positions are closest merge first, and the new badge is
  then checked like any other. A tie is settled by where they are on the map.
- A group sits at the center of its points, on the map. A single pin sits exactly on its point.
  If a group reaches half way round the world, its longitude depends on the order of its merges.
- A group's longitude is from -180 to 180, and a pin's is as it was given, whatever the view's are.
- An id only has a meaning in the `Clusters` that gave it. `points_of` and `fan_out` also accept the
  id of a pin or a group that's only ever part of a larger marker.
- A group "never splits" if it's still together at max_zoom, even if its points aren't on one spot.
- A zoom past max_zoom gets max_zoom's markers.
- Levels are whole zooms from 0 to 30. A view's zoom may be anything from -30 to 30.
- Longitudes wrap. A latitude past 90 is refused, and one past 85.05 goes on the map's edge.
- Bounds run east from `west` to `east`. If `east` is a full turn or more past `west`, they cover every longitude.
- A screen may have any finite size, even 0.
- A badge needs a width and a height above 0 and at most 1e300, and an anchor that's within it.
- `measure` is called at most once for each count, including counts that a group only passes through.
- A screen that's wider than the world still gets each marker once. Of two copies that show and are
  equally near its center, the marker is drawn in the western one.
- A badge that only touches the screen's edge counts as showing, both to list it and to draw it.
- `marker_to_screen` goes by the marker's position and badge, and not by its id.
- A fan starts straight up, and goes clockwise.
- Any marker can be fanned.
