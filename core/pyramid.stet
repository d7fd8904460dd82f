// All the zoom levels, each made from the next one in.

part proofs/pyramid

import ./badges { InvalidBadge }
import ./forest { Forest }
import ./level { Scale }
import ./rect { Badge, Rect }
import ./rect_tree { RectTree }
import ./world { Spot }

pub const zoom_limit = 30

pub data Levels { min_zoom: Int = 0, max_zoom: Int, tile_size: Int = 256 }

pub fn Levels.is_valid(self) -> Bool {
  0 <= @min_zoom <= @max_zoom <= zoom_limit and @tile_size > 0
}

fn Levels.scale_at(self, zoom: Int) -> Scale {
  Scale { zoom, units_per_pixel: world.units_per_pixel(F64(zoom), @tile_size) }
}

pub type Pyramid {
  pub readonly levels: Levels,
  // Whether each point is on the map. A hidden one has a pin in the forest, which keeps every pin's
  // id the same as its point's index, but it's at no level.
  pub readonly shown: List<Bool>,
  pub readonly forest: Forest,
  // Each level's badges, starting with max_zoom's.
  placed: List<RectTree>,
  // For each of those levels, the marker that took in each group that was merged there.
  merged_into: List<Map<Size, Size>>,
}
  claim @levels.is_valid() and @placed.size == @levels.max_zoom - @levels.min_zoom + 1
  claim @shown.size <= @forest.groups.size
  claim every id, group in @forest.groups { (group.merge is none) == (id < @shown.size) }
  claim every tree in @placed { @forest.is_partition(tree.ids(), @shown) }
  claim every depth in 1..@placed.size {
    is_next_out(@forest, @placed[depth], @placed[depth - 1], @levels.max_zoom - depth)
  }
  claim lead_outward(@forest, @shown, @placed, @merged_into)
  claim were_made_at(@forest, @placed[0].ids(), @levels.max_zoom)
  claim every depth, tree in @placed {
    level.is_clear(@forest, tree, @levels.scale_at(@levels.max_zoom - depth))
  }

pub fn Pyramid.new(
  spots: [Spot],
  shown: [Bool],
  levels: Levels,
  measure: fn(Int) -> Badge,
) -> Pyramid fails InvalidBadge {
  require levels.is_valid(), shown.size == spots.size

  claim if succeeds { result.levels == levels and result.shown == shown }
  claim if succeeds { result.forest.is_measured_by(measure) }
  claim if succeeds {
    spots.size <= result.forest.groups.size
      and every id, spot in spots { result.forest.groups[id].spot == spot }
  }

  var forest = Forest.new(spots, measure)
  var ids = pins_in_z_order(forest, shown)
  var placed = List<RectTree>(), merged_into = List<Map<Size, Size>>()
  for zoom in reverse levels.min_zoom..levels.max_zoom + 1 {
    invariant placed.size == levels.max_zoom + 1 - zoom
    invariant forest.is_partition(ids, shown)
    invariant every done in placed { forest.is_partition(done.ids(), shown) }
    invariant if placed.last() is some(last) { ids == last.ids() }
    invariant every depth in 1..placed.size {
      is_next_out(forest, placed[depth], placed[depth - 1], levels.max_zoom - depth)
    }

    invariant lead_outward(forest, shown, placed, merged_into)
    invariant every id: Size {
      if is_merged_from(shown, placed, placed.size, id) { ids.has(id) }
    }

    invariant were_made_at(
      forest,
      if placed.is_empty() { ids } else { placed[0].ids() },
      levels.max_zoom,
    )

    invariant every depth, done in placed {
      level.is_clear(forest, done, levels.scale_at(levels.max_zoom - depth))
    }

    spec earlier = forest
    earlier_size = forest.groups.size
    tree = level.merge_colliding(edit forest, ids, levels.scale_at(zoom), measure)
    prove every done in placed { forest.is_partition(done.ids(), shown) } by {
      forest.keeps_partition(earlier, done.ids(), shown)
    }

    prove every depth in 1..placed.size {
      is_next_out(forest, placed[depth], placed[depth - 1], levels.max_zoom - depth)
    } by {
      forest.keeps_growth(
        earlier,
        placed[depth].ids(),
        placed[depth - 1].ids(),
        levels.max_zoom - depth,
      )
    }

    holders = forest.merged_since(earlier_size)
    proof still_lead_outward(earlier, forest, shown, placed, merged_into, ids, tree, holders)
    ids = tree.ids()
    placed.push(tree)
    merged_into.push(holders)
  }

  Pyramid { levels, shown, forest, placed, merged_into }
}

fn pins_in_z_order(forest: Forest, shown: [Bool]) -> List<Size> {
  proved require shown.size == forest.groups.size
  proved require every id, group in forest.groups { group.points == [id] }

  claim forest.is_partition(result, shown)
  claim every id: Size {
    if id < shown.size and shown[id] { result.has(id) }
  }

  var ids = List<Size>()
  for id, is_shown in shown {
    invariant forest.is_partition(ids, shown[..id])

    if is_shown { ids.push(id) }
  }

  ids.sort_with((a, b) => forest.groups[a].spot.precedes(forest.groups[b].spot))
  ids
}

// Whether an id is a group's or a shown pin's.
pub fn Pyramid.has(self, id: Int) -> Bool {
  0 <= id < @forest.groups.size and (id >= @shown.size or @shown[id])
}

pub fn Pyramid.shown_spots(self) -> List<Spot> {
  claim result.size == @shown.count_of(true)

  var spots = List<Spot>()
  for id, is_shown in @shown {
    if is_shown { spots.push(@forest.groups[id].spot) }
  }

  spots
}

pub fn Pyramid.nearest_level(self, zoom: Int) -> Int {
  zoom.clamp(@levels.min_zoom, @levels.max_zoom)
}

pub fn Pyramid.level_at(self, zoom: Int) -> read RectTree {
  @placed[@levels.max_zoom - @nearest_level(zoom)]
}

// The group of a level that has a shown point. This takes one step for each level.
pub fn Pyramid.holder_of(self, point: Size, zoom: Int) -> Size {
  require point < @shown.size and @shown[point]

  claim @level_at(zoom).ids().has(result) and @forest.groups[result].points.has(point)

  var id = point
  for depth in 0..@levels.max_zoom - @nearest_level(zoom) + 1 {
    invariant is_merged_from(@shown, @placed, depth, id)
    invariant id < @forest.groups.size and @forest.groups[id].points.has(point)

    id = @merged_into[depth].get(id) else id
  }

  id
}

// The groups of a level whose badges touch an area, when they're drawn at some scale.
pub fn Pyramid.ids_showing(self, zoom: Int, area: Rect, units_per_pixel: F64) -> List<Size> {
  claim every id in result { @level_at(zoom).ids().has(id) }
  claim every id in @level_at(zoom).ids() {
    result.count_of(id) == Int(@forest.groups[id].footprint(units_per_pixel).touches(area))
  }

  // The tree has what each badge covers at the level's own zoom. It covers less further in, so the
  // tree's answers need sifting. Below min_zoom it covers more, and the tree would miss some.
  placed = @level_at(zoom)
  scale = @levels.scale_at(@nearest_level(zoom))
  can_use_tree = 0.0 <= units_per_pixel <= scale.units_per_pixel
  ids = if can_use_tree { placed.ids_touching(area) } else { placed.ids() }
  prove every id in placed.ids() {
    if @forest.groups[id].footprint(units_per_pixel).touches(area) { ids.count_of(id) == 1 }
  } by {
    level.is_listed_once(@forest, placed, scale, id)
    if can_use_tree {
      group = @forest.groups[id]
      rect.covers_less_further_in(group.spot, group.badge, units_per_pixel, scale.units_per_pixel)
      level.is_found_once(@forest, placed, scale, id, area)
    }
  }

  ids.filter(id => @is_showing(id, area, units_per_pixel))
}

// Whether a group's badge touches an area, when it's drawn at some scale.
pub fn Pyramid.is_showing(self, id: Size, area: Rect, units_per_pixel: F64) -> Bool {
  require id < @forest.groups.size

  @forest.groups[id].footprint(units_per_pixel).touches(area)
}
