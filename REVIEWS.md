# Reviews

## 2027-01-08, at eec7faf
**No bug found.**

### What was tried
All of it went through a separate program that adds the package.
- 5,568 random maps of up to 40 points, against a model in plain pixels that was written for this review. It compared groups, positions, viewports, bounds, drawing, rings, spirals, pages, `marker_of`, `frame` and `go_to`. Half were narrowed. They had points on the date line, past the map's edges and on one spot, odd anchors, and badges that grow or change at random.
- 1,500 grids full of ties, narrowed and compared with their matches shuffled and clustered alone.
- 100,000 single pins, mostly at high latitudes, framed on a screen that they just touch.
- 50,000 points in 14 layouts with 7 kinds of badge. The slowest took 0.8 s to cluster, and a million points took 23 s. The 290 pages of a 50,000-point fan had each point once.
- Empty maps, the largest and smallest Ints as arguments, and screens of 0 and 1e308.
- README.md's two examples, the demo (as text) and the benchmark.

### For the owner to decide
README.md or NOTES.md allows each of these, but they could hurt a user. Levels are 0 to 18, the points are all at 0, 0, and a phone is 390 by 700. Badges are README.md's unless a case gives others.

1. **A large badge can leave all of its points out of reach.** With a centered square badge of 20 × √count pixels, 654 points on a phone make `go_to` fail with `:no_room_for_pin`. With 700, `fan_page` fails too, with `:no_room`, though the badge is 529 high and leaves 85 pixels clear above and below for pins of 20. The spiral starts outside the circle round the badge, and zooming in doesn't help. Three 100 by 100 thumbnails, under a badge of that size, can't be reached on a map of 320 by 200 either. Rule 7 says that every point can be reached. Should a fan use the room beside the badge, or should README.md tell callers to cap their badges and offer a list?
2. **Ordinary pins lose the ring too, and not just large thumbnails.** This bears on the open question in NOTES.md. Round a centered badge of 40 by 40, these counts get the spiral that the ticket calls a mistake. Would a wider ring be better?

   | Pin | Counts from 2 to 8 that get a spiral |
   |-|-|
   | 25 by 41, or 27 by 41, on its tip | 5 and 8 |
   | 40 by 40, centered | 7 and 8 |
   | 48 by 48, centered | all but 2 and 4 |
   | 64 by 64, centered | all |

3. **A ring near the screen's edge becomes a spiral.** Four points on a phone are a ring with the marker 60.01 pixels from the left edge, and a spiral at 59. That's so for about 30% of the phone's width, and an open fan that's asked for again would jump as the map is dragged. Is that wanted?
4. **Rounding can turn a ring that only touches into a spiral.** Two 44 by 44 pins round a centered badge of 56 by 56 are a ring with an `anchor_y` of 0.8 or 1, and a spiral with 0.9. NOTES.md allows this, but README.md says only "Touching is allowed". Should the anchor matter?

## 2027-01-08, at 4e8422a
**No bug found.** This looked where the review above didn't.

### What was tried
All of it went through a separate program that adds the package. The random maps, the known answer and the owner's cases ran in its WebAssembly build.
- **Other targets.** Built as JavaScript and as WebAssembly, three maps of 50,000 points had the same ids, counts and split zooms at all 21 levels. Clustering took up to 1.7 s in WebAssembly, and up to 7.3 s in JavaScript.
- **Changing one argument.** 600 random maps of 50 to 450 points, with up to 30 levels, kept their groups when moved round the world, mirrored, reversed, given a `min_zoom`, or given tiles of 512 one level out. Narrowing to nothing and back gave the same markers.
- **Following a user.** On those maps, 15,000 views at fractional zooms agreed with their bounds, written both ways across the date line. Going to a point twice changed nothing, and tapping down from zoom 0 always reached it.
- **A known answer.** 5,000 malls of 1 to 19 shops, across the date line, came back as just those malls, with their rings right. 3,000 spirals with badges from 1 to 1,024 pixels a side had no overlap.
- **Layouts meant to slow the merging.** 50,000 points in 13 layouts with 4 kinds of badge, such as a growing crowd in the middle of a circle of pins, or beside a road or a town. The slowest took 1 s in a native build.
- **The caller's side.** A `measure` that answers at random, one that gives a bad badge for just one count, 16 tasks narrowing one map, markers sent through JSON and then drawn, and slow/import.sh, which passes.

### For the owner to decide
README.md or NOTES.md allows each of these, but they could hurt a user. Levels are 0 to 18, badges are README.md's and a phone is 390 by 700, unless a case gives others.

1. **An id that's kept across a search silently means another group.** Take points 0 and 1 in Paris (48.86, 2.35), and 2 and 3 in London (51.5, -0.12). On the full map, `points_of(4)` is [2, 3]. Narrowed to 0 and 1, it's [0, 1]. An app that keeps an open fan, or what it drew, by id would show the wrong city's stores. NOTES.md says that an id belongs to one `Clusters`, but README.md says only that you can "reuse what you drew for it". Should README.md warn of it, or should such an id be refused?
2. **Markers slide off their places when the map is dragged past its top or bottom.** A view's center past 85.05 is put on the map's edge, as a point is. With a phone centered on 88, 0 at zoom 1, a pin at 51.5074, -0.1278 is drawn at y = 520, though Web Mercator has that place at 594. At zoom 2 it's drawn at 691, and belongs off the screen at 838. Any map that lets its center leave the world would show this. Should a view's center be left where it is?
3. **A tall pin can't be reached on a short map that has room for it.** Take one point, a pin of 100 by 110 on its tip, and a map of 320 by 200. `go_to` from elsewhere fails with `:no_room_for_pin`, and `frame` gives zoom 0, with `everything_fits` false. Both only try the tip at the center, and moving it down 10 pixels would do. On a map that's 220 high, `frame` gives zoom 18. Should they center the badge when that's the only way?
4. **A fan's pin can hide another store exactly.** Take four points at 0, 0, and a fifth 50 pixels right and 15 down at zoom 18 (-0.0000804663, 0.0002682209). `go_to(1, …)` gives a page that puts point 1 at 245, 365, which is just where point 4 is drawn. NOTES.md says that a fan may cover other markers, and README.md doesn't. Should it tell callers to dim or hide the others, as the demo does?
5. **Past `max_zoom`, a store can vanish from a screen that's centered on it.** With levels 0 to 14, stores at 48.8606, 2.3376 and 48.8606, 2.3392 are 117 meters apart and never split. A phone centered on the first at zoom 19 gets no markers, since their badge is half way between them. Should README.md say to set `max_zoom` as high as the map can go?
