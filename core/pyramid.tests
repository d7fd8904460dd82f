import random

type PinCount = Int where 0 <= it <= 60
type Spread = Int where 1 <= it <= 256
type MaxZoom = Int where 0 <= it <= 3
type Style = fixed | growing | shrinking | erratic

fn Style.measure(self, count: Int) -> Badge {
  n = F64(count)
  match self {
    :fixed => Badge { width: 10.0, height: 10.0 }
    :growing => Badge { width: 4.0 * n, height: 4.0 * n.sqrt() }
    :shrinking => Badge { width: 40.0 / n, height: 20.0 / n }
    :erratic => Badge {
      width: F64(1 + count * 37 % 40),
      height: F64(1 + count * 53 % 30),
      anchor_x: F64(count % 3) / 2.0,
      anchor_y: F64(count % 5) / 4.0,
    }
  }
}

// Pins on whole pixels of zoom 0, so that many are equally far apart, and some share a spot.
data Crowd { seed: u32, size: PinCount, west: u8, spread: Spread }

fn Crowd.spots(self) -> List<Spot> {
  pixel = world.size / 256
  var rng = random.new(@seed)
  List.filled_by(@size, _ => Spot {
    x: (Int(@west) + rng.below(@spread)) % 256 * pixel,
    y: rng.below(@spread) * pixel,
  })
}

fn squared_gap(a: Spot, b: Spot) -> i128 {
  across = i128(min((a.x - b.x).abs(), world.size - (a.x - b.x).abs()))
  down = i128(a.y - b.y)
  across * across + down * down
}

// Tries every pair. There's more than one answer if there's a tie.
fn closest_collisions(forest: Forest, ids: [Size], scale: Scale) -> List<(Size, Size)> {
  rects = ids.map(id => forest.groups[id].footprint(scale.units_per_pixel))
  var collisions = List<(i128, (Size, Size))>()
  for a in 0..ids.size {
    for b in 0..ids.size {
      if a != b and rects[a].touches(rects[b]) {
        gap = squared_gap(forest.groups[ids[a]].spot, forest.groups[ids[b]].spot)
        collisions.push((gap, (ids[a], ids[b])))
      }
    }
  }

  least = collisions.map(collision => collision.0).min()
  collisions.filter(collision => collision.0 == least).map(collision => collision.1)
}

// The forest lists the merges in the order that they were made, so they can be played back.
test "each merge joins the closest two markers that collide" (
  crowd: Crowd,
  style: Style,
  max_zoom: MaxZoom,
) {
  levels = Levels { max_zoom }
  shown = List.filled(crowd.size, true)
  built = Pyramid.new(crowd.spots(), shown, levels, count => style.measure(count))
  var ids = List<Size>.filled_by(crowd.size, id => id), next: Size = crowd.size
  for zoom in reverse 0..=max_zoom {
    while built.forest.groups.get(next)?.merge is some(merge) and merge.zoom == zoom {
      expect closest_collisions(built.forest, ids, levels.scale_at(zoom))
        .has((merge.first, merge.second))

      ids.retain(id => id != merge.first and id != merge.second)
      ids.push(next)
      next += 1
    }

    expect closest_collisions(built.forest, ids, levels.scale_at(zoom)).is_empty()
    expect built.level_at(zoom).ids().sorted() == ids
  }
}
