# Notes

## Rules that must always hold
Those about fans allow for the rounding that's given under Fans.
1. No pin is lost or shown twice. At every level, each shown point belongs to exactly one marker,
   under its original index, and a hidden point to none. A badge's number is the number of points
   behind it, and a level's numbers add up to all that are shown.
2. Zooming in only ever splits groups. A group splits at its split zoom, and at no lower one, and
   points that are apart never join again further in.
3. No two badges of a level overlap at their measured sizes, even across the date line, at its own
   zoom or further in.
4. Wherever the map is dragged, a viewport gets every marker whose badge shows in it, once, and no
   others. Each is drawn where it really is, in a copy of the world where its badge shows.
5. Every point can be reached, within README.md's limits. If a marker's badge shows, and a pin can
   lie wholly on the screen without covering it, its fan has a page. Each of its points is then on
   exactly one page, once, with a pin that's wholly on the screen and covers neither another pin nor
   the badge. A ring is evenly spaced. More than eight points are never a ring, but the spiral, whole
   and on every page, unless it has no place on the screen.
6. Going to a result puts its own pin wholly on the screen, alone or on the page given.
7. A frame that says everything fits cuts off no badge.

## Other rules
### Input
- Levels are whole zooms from 0 to 30, and a zoom outside a map's levels gets the nearest. A view's
  zoom may be anything from -30 to 30, and its screen may have any finite size, even 0.
- A badge is a rectangle, even if it's drawn round. It needs a width and a height above 0 and at most
  1e300, and an anchor that's within it.
- Longitudes wrap, and a latitude past 90 is refused. Bounds run east from `west` to `east`, and cover
  every longitude if that's a full turn or more.
- A call fails for the first of these that applies: an unknown id or index, a hidden point, a bad
  viewport or screen size, an empty map, no room for a pin, and a page that the fan doesn't have.
  `narrow` names the first unknown index in its list, whose order and repeats don't otherwise matter.
- No group's id is any point's index. The id of a pin or a group that's only ever part of a larger
  marker is accepted, but a hidden point's index isn't.

### Groups
- Badges that only share an edge collide. Of the markers that collide, the two closest merge first,
  even though that costs time. A tie is settled by where they are, and not by the points' order.
- A group sits at the center of its points on the map, with a longitude from -180 to 180. If it
  reaches half way round the world, that depends on the order of its merges. A pin's longitude is as
  it was given.
- A group "never splits" if it's still together at max_zoom, as points on one spot always are.
- `measure` may be called for counts that a group only passes through. A narrowed map uses the
  `measure` that `narrow` was given. If one has effects, a marker gets its first answer for a count.
- Finding a point's marker stays quick however many points the marker has.

### Views
- A badge that only touches the screen's edge shows. One that's inside may touch the edge and still be
  wholly on the screen, which is judged in the copy of the world where it's drawn.
- `marker_to_screen` goes by a marker's position and badge, and not its id. Of two copies that show and
  are equally near the center, it takes the western. If none shows, it takes the copy that's nearest
  the center, as `to_screen` always does.
- A view's center, and the north and south of bounds, are where Web Mercator puts them, even past the
  map's edge. Exactly 90 is about 5.55 heights of the map past it. A position that's given to
  `to_screen` goes on the edge, as a point does.

### Fans
- Any marker can be fanned, even one that splits further in or is off the screen. A ring or a spiral
  starts straight up, and goes clockwise.
- The middle of each pin in a ring is 50 pixels from the middle of the badge. If a pin would then
  cover another or the badge, the fan is a spiral in every call, and never a wider ring.
- A spiral's pages use those of its first 10,000 places where a pin lies wholly on the screen, in
  order. Rows have up to 10,000 places, spread evenly above the badge, beside it and below it, each
  row from left to right. A marker that's off the screen gets no rows.
- Every page uses the same places, and the points fill them in rising order, so every page but the
  last is full, and none is empty.
- Whatever the anchors, a fan's pin may touch another, the badge or the screen's edge. Rounding may
  take one in a ring over any of those by half a billionth of a pixel, and no more, and one in a row
  over the badge by about 1e-12 pixels on a phone. Pins that are some 10^16 times smaller than the
  badge can get the same offset.

### Searches
- A frame's rectangle may cross the date line, and its center has a longitude from -180 to 180. Of
  equally narrow ones, it takes the one whose west edge comes first, going east from -180, where an
  edge at 180 counts as -180. Widths that differ by a third of a micrometer or less count as equal.
- If no level fits from that center, and the highest level has just one marker, a frame tries that
  level centered on the middle of its badge.
- `go_to` keeps the view if the point is a single pin that's wholly on the screen, and the zoom is
  already high enough. Otherwise it centers on the marker, which may be on the map's edge, and then,
  if that cuts off a single pin, on the pin's middle. It looks for room nowhere else.
- Centering on the middle of a badge that's larger than the world may still cut it off, if that middle
  is at a pole, or over half the world east or west of its point, where another copy is drawn.
