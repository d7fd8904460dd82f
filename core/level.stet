// One zoom level, which is made by merging the groups of the next level in.

part proofs/level

import ./badges { InvalidBadge }
import ./collisions { Collision, Collisions }
import ./forest { Forest, Merge }
import ./rect { Badge, Rect }
import ./rect_tree { Entry, RectTree }

pub data Scale { zoom: Int, units_per_pixel: F64 }

// Merges the closest two groups whose badges touch, again and again, until none do. It's fastest if
// groups that are close on the map are close in the list, and the result's slots keep that order.
internal fn merge_colliding(
  edit forest: Forest,
  ids: [Size],
  scale: Scale,
  measure: fn(Int) -> Badge,
) -> RectTree fails InvalidBadge {
  proved require forest.has_all(ids) and forest.tally_all(ids, none) <= Size.largest()

  claim forest.extends(old forest)
  claim if succeeds and (old forest).is_measured_by(measure) { forest.is_measured_by(measure) }
  claim if succeeds { is_clear(forest, result, scale) }
  claim if succeeds { forest.nests(result.ids(), ids) }
  claim if succeeds {
    drops_none(forest, result.slots, ids, old forest.groups.size)
  }

  claim if succeeds { forest.all_grew_from(result.ids(), ids, scale.zoom) }
  claim if succeeds {
    every point: Int? {
      forest.tally_all(result.ids(), point) == (old forest).tally_all(ids, point)
    }
  }

  var placed = tree_of(forest, ids, scale)
  var pending = Collisions.new(placed)
  loop {
    // The badges hold all of the points, and the queue misses no two that touch.
    invariant forest.extends(old forest)
    invariant has_grown_from(forest, placed.slots, ids, scale)
    invariant drops_none(forest, placed.slots, ids, old forest.groups.size)
    invariant every point: Int? {
      tally_placed(forest, placed.slots, point) == (old forest).tally_all(ids, point)
    }

    invariant pending.fits(placed) and pending.misses_none(placed, none)
    decreases entry_count(placed.slots)

    collision = pending.pop(placed) else break
    merge = Merge {
      first: placed.id_at(collision.slot),
      second: collision.other_id,
      zoom: scale.zoom,
    }

    spec earlier = forest
    proof tallies_both(forest, placed.slots, collision.slot, collision.other_slot)
    merged = forest.add(merge, measure)
    proof placed_are_unchanged(earlier, forest, placed.slots)

    spec before = placed.slots
    entry = entry_for(forest, merged, scale)
    replace_pair(edit placed, edit pending, collision, entry)
    proof keeps_growing(earlier, forest, before, collision, entry, ids, scale)
    proof still_drops_none(earlier, forest, before, collision, entry, ids, old forest.groups.size)
  }

  prove every point: Int? {
    forest.tally_all(placed.ids(), point) == tally_placed(forest, placed.slots, point)
  } by {
    ids_have_the_same_tally(forest, placed.slots, point)
  }

  placed
}

// Puts a merged group in place of its two parts. This is apart from `merge_colliding` because a
// claim can't prove a guard in code that takes `measure`.
fn replace_pair(
  edit placed: RectTree,
  edit pending: Collisions,
  collision: Collision,
  merged: Entry,
) {
  proved require collision.fits(placed) and collision.is_current(placed)
  proved require pending.fits(placed) and pending.misses_none(placed, collision.slot)

  claim placed.slots == after_merge(old placed.slots, collision, merged)
  claim entry_count(placed.slots) < entry_count(old placed.slots)
  claim pending.fits(placed) and pending.misses_none(placed, none)

  placed.set(collision.other_slot, none)
  placed.set(collision.slot, merged)

  // The new badge has its own size and spot, so it may touch new neighbors.
  pending.add(placed, collision.slot)
}

fn tree_of(forest: Forest, ids: [Size], scale: Scale) -> RectTree {
  proved require forest.has_all(ids)

  claim has_grown_from(forest, result.slots, ids, scale)
  claim drops_none(forest, result.slots, ids, forest.groups.size)
  claim every point: Int? {
    tally_placed(forest, result.slots, point) == forest.tally_all(ids, point)
  }

  tree = RectTree.new(ids.map(id => some(entry_for(forest, id, scale))))
  prove every point: Int? {
    tally_placed(forest, tree.slots, point) == forest.tally_all(ids, point)
  } by {
    starts_with_the_same_tally(forest, tree.slots, ids, point)
  }

  tree
}

fn entry_for(forest: Forest, id: Size, scale: Scale) -> Entry {
  proved require id < forest.groups.size

  group = forest.groups[id]
  Entry { id, spot: group.spot, rect: group.footprint(scale.units_per_pixel) }
}
