# Notes

## Rules that must always hold
On a narrowed map, these are about the points that it shows. In a ring, crossing an edge by less than
a billionth of a pixel may count as touching it.
1. No pin is lost or shown twice: at every level, each point belongs to exactly one marker.
2. A badge's number is the number of points behind it, and a level's numbers add up to the total.
3. Zooming in only ever splits groups. Two points that are apart never join again further in.
4. No two badges at the same level overlap at their measured sizes, even across the date line.
5. A viewport gets every marker whose badge shows in it, once, and no others, wherever the map is
   dragged.
6. Zooming to a group's split zoom does split it, and no lower zoom does.
7. Every point can be reached: points that never separate fan out, and no pin covers another.
8. A marker that a viewport lists is drawn where it really is, in a copy of the world where its badge
   shows.
9. Each of a marker's points is on exactly one page of its fan, once. If a marker's badge shows, and
   a pin can lie wholly on the screen without covering it, the fan has a page, within README.md's
   limit on rounding in rows.
10. Each pin of a page is wholly on the screen, and covers neither another of its pins nor the
    marker's badge.
11. A narrowed map has each match once at every level, under its original index, and never a hidden
    point.
12. Going to a result puts its own pin wholly on the screen, alone or on the page given.
13. A frame that says everything fits cuts off no badge.
14. A ring has each of its marker's points once, evenly spaced.
15. A fan of more than eight points is never a ring: it's the spiral, whole and on every page, unless
    the spiral has no place on the screen.

## Other rules
- Points are latitudes and longitudes on the Web Mercator map, which wraps at the date line.
- Badges are rectangles. Two round ones merge when the squares around them touch.
- Badges that only share an edge count as colliding.
- Of the markers that collide, the two whose positions are closest merge first, and the new badge is
  then checked like any other. A tie is settled by where they are on the map. This order is worth
  the time that it costs.
- A group sits at the center of its points, on the map. A single pin sits exactly on its point.
  If a group reaches half way round the world, its longitude depends on the order of its merges.
- A group's longitude is from -180 to 180, and a pin's is as it was given, whatever the view's are.
- An id only has a meaning in the `Clusters` that gave it. `points_of`, `fan_out` and `fan_page`
  also accept the id of a pin or a group that's only ever part of a larger marker, but not a hidden
  point's index. No group's id is any point's index, hidden or not.
- A group "never splits" if it's still together at max_zoom, even if its points aren't on one spot.
- A zoom below min_zoom gets the lowest level, whose badges may then overlap on the screen.
- A zoom past max_zoom gets max_zoom's markers.
- Levels are whole zooms from 0 to 30. A view's zoom may be anything from -30 to 30.
- Longitudes wrap, and a latitude past 90 is refused. A point past 85.05 goes on the map's edge, as
  does a position that's given to `to_screen`, and `go_to` centers on the edge to show it.
- A view's center, and the north and south of bounds, are where Web Mercator puts them, even past
  85.05. Exactly 90 is about 5.55 heights of the map past its edge.
- Bounds run east from `west` to `east`. If `east` is a full turn or more past `west`, they cover every longitude.
- A screen may have any finite size, even 0.
- A badge needs a width and a height above 0 and at most 1e300, and an anchor that's within it.
- `cluster` and `narrow` each call `measure` at most once for each count, including counts that a
  group only passes through. That may be about as many calls as there are points, so it has to be
  quick.
- A screen that's wider than the world still gets each marker once. Of two copies that show and are
  equally near its center, the marker is drawn in the western one.
- A badge that only touches the screen's edge counts as showing, both to list it and to draw it.
- `marker_to_screen` goes by the marker's position and badge, and not by its id.
- A ring or a spiral starts straight up, and goes clockwise, with the points in rising order.
- A marker of two to eight shown points fans out in a ring, even if it splits further in. The middle
  of each pin is 50 pixels from the middle of the badge. If a pin would then cover another or the
  badge, the fan is a spiral, and never a wider ring. Whatever the anchors, a ring's pin may cross
  the edge of another pin, the badge or the screen by half a billionth of a pixel, and no more.
- A ring is page 0 of one page if all of its pins are wholly on the screen. Otherwise the fan gets
  the spiral's pages or rows on that screen, from `fan_page` and `go_to`, and `fan_out` still gives the ring.
- Any marker can be fanned, even one that's off the screen. A fan may cover other markers.
- Unless it's a ring, a page's places are those of the spiral's first 10,000 where a pin lies wholly
  on the screen, in order. Any pin may touch the edge. Every page uses the same places, and the points
  fill them in rising order, so every page but the last is full, and none is empty.
- If the spiral has no such place, and the marker's badge shows, the places are rows: those above the
  badge, those beside it and those below, each from left to right, up to 10,000. They're spread evenly
  over the room. A marker that's off the screen gets no rows.
- A pin in a row may just fill its room. Rounding may then take it over the badge's edge, by about
  1e-12 pixels on a phone, but never over the screen's.
- `fan_page` fails with the first of these that applies: an unknown id, a bad viewport, no room for a
  pin, and a page number that's negative or past the last.
- A narrowed map has the groups, positions, badges and split zooms that clustering its matches alone
  would give, with the `measure` that `narrow` was given.
- `narrow` names the first index in its list that's not a point's.
- Finding a point's marker stays quick however many points the marker has.
- Of equally narrow rectangles, `frame` takes the one whose west edge comes first, going east from
  -180. An edge at 180 counts as -180. Widths that differ only by the grid's rounding, which is a
  third of a micrometer, count as equal.
- A frame only moves to the middle of a lone badge, a pin's or a group's, if no level fits from the
  middle of the rectangle.
- Centering on a badge's middle may still cut it off if it's within a thousandth of a pixel of the
  screen's width or height. So it may if it's larger than the world, and its middle is at a pole, or
  over half the world east or west of its point, where another copy of it is drawn.
- A frame's center has a longitude from -180 to 180. `frame` checks the screen's size before it
  checks for an empty map.
- For `frame` and `go_to`, a badge is wholly on the screen if it is so where `marker_to_screen`
  draws it, whatever other copies of the world show. It may touch an edge.
- For `go_to`, a zoom that's already the one that it would choose counts as staying.
- `go_to` fails with the first of these that applies: an index that's no point's, a hidden point, a
  bad viewport, and no room for the pin. It only looks for room with the marker at the screen's
  center, and then for a single pin, with the pin's middle there.
