# Reviews

## 2027-01-08, at eec7faf
**No bug found.**

### What was tried
All of it went through a separate program that adds the package.
- 5,568 random maps of up to 40 points, against a model in plain pixels that was written for this review. It compared groups, positions, viewports, bounds, drawing, rings, spirals, pages, `marker_of`, `frame` and `go_to`. Half were narrowed. They had points on the date line, past the map's edges and on one spot, odd anchors, and badges that grow or change at random.
- 1,500 grids full of ties, narrowed and compared with their matches shuffled and clustered alone.
- 100,000 single pins, mostly at high latitudes, framed on a screen that they just touch.
- 50,000 points in 14 layouts with 7 kinds of badge. The slowest took 0.8 s to cluster, and a million points took 23 s. The 290 pages of a 50,000-point fan had each point once.
- Empty maps, the largest and smallest Ints as arguments, and screens of 0 and 1e308.
- README.md's two examples, the demo (as text) and the benchmark.

### For the owner to decide
README.md or NOTES.md allows each of these, but they could hurt a user. Levels are 0 to 18, the points are all at 0, 0, and a phone is 390 by 700. Badges are README.md's unless a case gives others.

1. **A large badge can leave all of its points out of reach.** With a centered square badge of 20 × √count pixels, 654 points on a phone make `go_to` fail with `:no_room_for_pin`. With 700, `fan_page` fails too, with `:no_room`, though the badge is 529 high and leaves 85 pixels clear above and below for pins of 20. The spiral starts outside the circle round the badge, and zooming in doesn't help. Three 100 by 100 thumbnails, under a badge of that size, can't be reached on a map of 320 by 200 either. Rule 7 says that every point can be reached. Should a fan use the room beside the badge, or should README.md tell callers to cap their badges and offer a list?
2. **Ordinary pins lose the ring too, and not just large thumbnails.** This bears on the open question in NOTES.md. Round a centered badge of 40 by 40, these counts get the spiral that the ticket calls a mistake. Would a wider ring be better?

   | Pin | Counts from 2 to 8 that get a spiral |
   |-|-|
   | 25 by 41, or 27 by 41, on its tip | 5 and 8 |
   | 40 by 40, centered | 7 and 8 |
   | 48 by 48, centered | all but 2 and 4 |
   | 64 by 64, centered | all |

3. **A ring near the screen's edge becomes a spiral.** Four points on a phone are a ring with the marker 60.01 pixels from the left edge, and a spiral at 59. That's so for about 30% of the phone's width, and an open fan that's asked for again would jump as the map is dragged. Is that wanted?
4. **Rounding can turn a ring that only touches into a spiral.** Two 44 by 44 pins round a centered badge of 56 by 56 are a ring with an `anchor_y` of 0.8 or 1, and a spiral with 0.9. NOTES.md allows this, but README.md says only "Touching is allowed". Should the anchor matter?
