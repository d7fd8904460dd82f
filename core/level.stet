// One zoom level, which is made by merging the groups of the next level in.

import ./forest { Forest, Merge }
import ./rect { Badge }
import ./rect_tree { Entry, RectTree }

pub data Scale { zoom: Int, units_per_pixel: F64 }

// Places the groups one at a time, so that those that are placed never touch each other. It's
// fastest if groups that are close on the map are close in the list, and the result's slots keep
// that order.
pub fn merge_colliding<E>(
  edit forest: Forest,
  ids: [Size],
  scale: Scale,
  measure: fn(Size) -> Badge fails E,
) -> RectTree fails E {
  proved require every id in ids { id < forest.groups.size }

  claim forest.extends(old forest)
  claim if succeeds { is_clear(forest, result, scale) }

  var placed = RectTree.new(ids.size)
  for slot, id in ids {
    invariant forest.extends(old forest) and is_clear(forest, placed, scale)

    entry = absorb_neighbors(edit forest, edit placed, id, scale, measure)
    placed.set(slot, entry)
  }

  placed
}

// Merges a group with the placed ones that it touches until it touches none, and returns what it
// has become.
fn absorb_neighbors<E>(
  edit forest: Forest,
  edit placed: RectTree,
  id: Size,
  scale: Scale,
  measure: fn(Size) -> Badge fails E,
) -> Entry fails E {
  proved require id < forest.groups.size and is_clear(forest, placed, scale)

  claim forest.extends(old forest)
  claim if succeeds {
    is_clear(forest, placed, scale) and is_measured(forest, result, scale)
  }

  claim if succeeds {
    every slot in 0..placed.slots.size { not placed.is_touching(slot, result.rect) }
  }

  var entry = entry_for(forest, id, scale)
  loop {
    invariant forest.extends(old forest)
    invariant is_clear(forest, placed, scale) and is_measured(forest, entry, scale)

    slots = nearest_first(forest, placed, entry)
    if slots.is_empty() { return entry }

    for slot in slots {
      invariant forest.extends(old forest)
      invariant is_clear(forest, placed, scale) and is_measured(forest, entry, scale)

      // Each merge moves the badge, and may take it clear of a neighbor that it touched before.
      if placed.slots[slot] is some(neighbor) and neighbor.rect.touches(entry.rect) {
        placed.set(slot, none)
        merge = Merge { first: neighbor.id, second: entry.id, zoom: scale.zoom }
        merged = forest.add(merge, measure)
        entry = entry_for(forest, merged, scale)
      }
    }
  }
}

// The slots of the placed groups that an entry touches.
fn nearest_first(forest: Forest, placed: RectTree, entry: Entry) -> List<Size> {
  claim every slot: Size { result.has(slot) == placed.is_touching(slot, entry.rect) }

  spot = forest.groups[entry.id].spot
  var slots = placed.touching(entry.rect)
  slots.sort_by(slot => (spot.distance_to(forest.groups[placed.id_at(slot)].spot), slot))
  slots
}

fn entry_for(forest: Forest, id: Size, scale: Scale) -> Entry {
  Entry { id, rect: forest.groups[id].footprint(scale.units_per_pixel) }
}

// What follows is only for proofs.

spec fn is_measured(forest: Forest, entry: Entry, scale: Scale) -> Bool {
  entry.id < forest.groups.size
    and entry.rect == forest.groups[entry.id].footprint(scale.units_per_pixel)
}

// Each rectangle is its group's badge, and no two of them touch.
pub spec fn is_clear(forest: Forest, placed: RectTree, scale: Scale) -> Bool {
  every at, slot in placed.slots {
    if slot is some(entry) {
      is_measured(forest, entry, scale) and every other in 0..placed.slots.size {
        other == at or not placed.is_touching(other, entry.rect)
      }
    }
  }
}
