# Notes

## Open questions
- **What are the points' coordinates?** SPEC.md doesn't say. We take latitudes and longitudes, on
  the Web Mercator map that web and phone maps use, which wraps at the date line.
- **What shape is a badge?** We take a rectangle. Two round badges merge when the squares around
  them touch, which on a diagonal is a little before the circles do.
- **What does a viewport show when it's zoomed out past the lowest level?** SPEC.md says "any
  viewport", so it shows the lowest level, and doesn't fail. Badges can overlap on that screen.

## Rules that must always hold
1. No pin is lost or shown twice: at every level, each point belongs to exactly one marker.
2. A badge's number is the number of points behind it, and a level's numbers add up to the total.
3. Zooming in only ever splits groups. Two points that are apart never join again further in.
4. No two badges at the same level overlap at their measured sizes, even across the date line.
5. A viewport gets every marker whose badge shows in it, once, and no others.
6. Zooming to a group's split zoom does split it, and no lower zoom does.
7. Every point can be reached: points that never separate fan out, and no pin covers another.
