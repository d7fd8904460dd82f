// One zoom level, which is made by merging the groups of the next level in.

part proofs/level

import ./badges { InvalidBadge }
import ./collisions { Collisions }
import ./forest { Forest, Merge }
import ./rect { Badge, Rect }
import ./rect_tree { Entry, RectTree }

pub data Scale { zoom: Int, units_per_pixel: F64 }

// Merges the closest two groups whose badges touch, again and again, until none do. It's fastest if
// groups that are close on the map are close in the list, and the result's slots keep that order.
internal fn merge_colliding(
  edit forest: Forest,
  ids: [Size],
  scale: Scale,
  measure: fn(Int) -> Badge,
) -> RectTree fails InvalidBadge {
  proved require forest.has_all(ids) and forest.tally_all(ids, none) <= Size.largest()

  claim forest.extends(old forest)
  claim if succeeds and (old forest).is_measured_by(measure) { forest.is_measured_by(measure) }
  claim if succeeds { is_clear(forest, result, scale) }
  claim if succeeds { forest.nests(result.ids(), ids) }
  claim if succeeds { forest.all_grew_from(result.ids(), ids, scale.zoom) }
  claim if succeeds {
    every point: Int? {
      forest.tally_all(result.ids(), point) == (old forest).tally_all(ids, point)
    }
  }

  var placed = RectTree.new(ids.map(id => some(entry_for(forest, id, scale))))
  var pending = Collisions.new(placed)
  while pending.pop(placed) is some(collision) {
    merge = Merge {
      first: placed.id_at(collision.slot),
      second: collision.other_id,
      zoom: scale.zoom,
    }

    merged = forest.add(merge, measure)
    placed.set(collision.other_slot, none)
    placed.set(collision.slot, entry_for(forest, merged, scale))

    // The new badge has its own size and place, so it may touch new neighbors.
    pending.add(placed, collision.slot)
  }

  placed
}

fn entry_for(forest: Forest, id: Size, scale: Scale) -> Entry {
  proved require id < forest.groups.size

  group = forest.groups[id]
  Entry { id, spot: group.spot, rect: group.footprint(scale.units_per_pixel) }
}
