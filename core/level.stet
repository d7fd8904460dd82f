// One zoom level, which is made by merging the groups of the next level in.

part proofs/level

import ./badges { InvalidBadge }
import ./forest { Forest, Merge }
import ./rect { Badge, Rect }
import ./rect_tree { Entry, RectTree }

pub data Scale { zoom: Int, units_per_pixel: F64 }

// Places the groups one at a time, so that those that are placed never touch each other. It's
// fastest if groups that are close on the map are close in the list, and the result's slots keep
// that order.
internal fn merge_colliding(
  edit forest: Forest,
  ids: [Size],
  scale: Scale,
  measure: fn(Int) -> Badge,
) -> RectTree fails InvalidBadge {
  proved require forest.has_all(ids) and forest.tally_all(ids, none) <= Size.largest()

  claim forest.extends(old forest)
  claim if succeeds and (old forest).is_measured_by(measure) { forest.is_measured_by(measure) }
  claim if succeeds { is_clear(forest, result, scale) }
  claim if succeeds { forest.nests(result.ids(), ids) }
  claim if succeeds { forest.all_grew_from(result.ids(), ids, scale.zoom) }
  claim if succeeds {
    every point: Int? {
      forest.tally_all(result.ids(), point) == (old forest).tally_all(ids, point)
    }
  }

  var placed = RectTree.new(ids.size)
  for slot, id in ids {
    // The placed badges never touch, and hold just the points of the groups that are done.
    invariant is_clear(forest, placed, scale)
    invariant every done in ids[..slot] { is_placed(forest, placed.slots, done) }
    invariant every at, held in placed.slots {
      if held is some(done) { at < slot and forest.grew_from(done.id, ids[at], scale.zoom) }
    }

    invariant every point: Int? {
      tally_placed(forest, placed.slots, point) == (old forest).tally_all(ids[..slot], point)
    }

    entry = absorb_neighbors(edit forest, edit placed, id, scale, measure)
    placed.set(slot, entry)
  }

  prove every point: Int? {
    forest.tally_all(placed.ids(), point) == tally_placed(forest, placed.slots, point)
  } by {
    ids_have_the_same_tally(forest, placed.slots, point)
  }

  placed
}

// Merges a group with the placed ones that it touches until it touches none, and returns what it
// has become.
fn absorb_neighbors(
  edit forest: Forest,
  edit placed: RectTree,
  id: Size,
  scale: Scale,
  measure: fn(Int) -> Badge,
) -> Entry fails InvalidBadge {
  proved require id < forest.groups.size and is_clear(forest, placed, scale)
  proved require tally_placed(forest, placed.slots, none) + forest.tally(id, none) <= Size.largest()

  claim forest.extends(old forest)
  claim if succeeds and (old forest).is_measured_by(measure) { forest.is_measured_by(measure) }
  claim if succeeds {
    is_clear(forest, placed, scale) and is_measured(forest, result, scale)
  }

  claim if succeeds {
    every slot in 0..placed.slots.size { not placed.is_touching(slot, result.rect) }
  }

  claim if succeeds { forest.grew_from(result.id, id, scale.zoom) }
  claim only_lost_entries(old placed.slots, placed.slots)
  claim if succeeds {
    has_absorbed(forest, result.id, id, old placed.slots, placed.slots)
  }

  claim if succeeds {
    every point: Int? {
      tally_placed(forest, placed.slots, point) + forest.tally(result.id, point)
        == tally_placed(old forest, old placed.slots, point) + (old forest).tally(id, point)
    }
  }

  var entry = entry_for(forest, id, scale)
  loop {
    // Each pass absorbs at least the nearest neighbor.
    decreases entry_count(placed.slots)

    slots = nearest_first(forest, placed, entry)
    if slots.is_empty() { return entry }

    spec started_with = entry_count(placed.slots)
    for at, slot in slots {
      invariant if at == 0 { placed.is_touching(slots[0], entry.rect) }
      invariant entry_count(placed.slots) <= started_with - min(at, 1)
      invariant is_clear(forest, placed, scale) and is_measured(forest, entry, scale)
      invariant forest.grew_from(entry.id, id, scale.zoom)
      invariant has_absorbed(forest, entry.id, id, old placed.slots, placed.slots)
      invariant every point: Int? {
        tally_placed(forest, placed.slots, point) + forest.tally(entry.id, point)
          == tally_placed(old forest, old placed.slots, point) + (old forest).tally(id, point)
      }

      // Each merge moves the badge, and may take it clear of a neighbor that it touched before.
      if placed.remove_if_touching(slot, entry.rect) is some(neighbor) {
        merge = Merge { first: neighbor.id, second: entry.id, zoom: scale.zoom }
        spec earlier = forest
        merged = forest.add(merge, measure)
        proof placed_are_unchanged(earlier, forest, placed.slots)
        entry = entry_for(forest, merged, scale)
      }
    }
  }
}

// The slots of the placed groups that an entry touches.
fn nearest_first(forest: Forest, placed: RectTree, entry: Entry) -> List<Size> {
  proved require entry.id < forest.groups.size and forest.has_all(placed.ids())

  claim every slot: Size { result.has(slot) == placed.is_touching(slot, entry.rect) }

  spot = forest.groups[entry.id].spot
  var slots = placed.touching(entry.rect)
  slots.sort_by(slot => (spot.distance_to(forest.groups[placed.id_at(slot)].spot), slot))
  slots
}

fn entry_for(forest: Forest, id: Size, scale: Scale) -> Entry {
  proved require id < forest.groups.size

  group = forest.groups[id]
  Entry { id, spot: group.spot, rect: group.footprint(scale.units_per_pixel) }
}
