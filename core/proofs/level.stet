// The definitions and lemmas for the claims about merging a level.

part of level

spec fn is_measured(forest: Forest, entry: Entry, scale: Scale) -> Bool {
  entry.id < forest.groups.size
    and entry.rect == forest.groups[entry.id].footprint(scale.units_per_pixel)
}

// Each rectangle is its group's badge, and no two of them touch.
pub spec fn is_clear(forest: Forest, placed: RectTree, scale: Scale) -> Bool {
  every at, slot in placed.slots {
    if slot is some(entry) {
      is_measured(forest, entry, scale) and every other in 0..placed.slots.size {
        other == at or not placed.is_touching(other, entry.rect)
      }
    }
  }
}

spec fn entry_count(slots: [Entry?]) -> Int { slots.count(slot => slot is not none) }

spec fn tally_placed(forest: Forest, slots: [Entry?], point: Int?) -> Int {
  slots.sum(slot => if slot is some(entry) { forest.tally(entry.id, point) } else { 0 })
}

proof fn placed_are_unchanged(earlier: Forest, later: Forest, slots: [Entry?]) {
  require later.extends(earlier)
  require every slot in slots {
    if slot is some(entry) { entry.id < earlier.groups.size }
  }

  claim every point: Int? {
    tally_placed(later, slots, point) == tally_placed(earlier, slots, point)
  }
}

proof fn ids_have_the_same_tally(forest: Forest, slots: [Entry?], point: Int?) {
  claim forest.tally_all(slots.filter_map(entry => entry?.id), point)
    == tally_placed(forest, slots, point)
}

spec fn is_placed(forest: Forest, slots: [Entry?], id: Size) -> Bool {
  any slot in slots { slot is some(entry) and forest.includes(entry.id, id) }
}

// Each group is inside a slot's, and each slot has the badge of a group that grew from its first.
spec fn has_grown_from(forest: Forest, slots: [Entry?], ids: [Size], scale: Scale) -> Bool {
  every id in ids { is_placed(forest, slots, id) } and every at, slot in slots {
    if slot is some(entry) {
      at < ids.size
        and is_measured(forest, entry, scale)
        and forest.grew_from(entry.id, ids[at], scale.zoom)
    }
  }
}

spec fn after_merge(slots: [Entry?], collision: Collision, merged: Entry) -> [Entry?] {
  slots.with_item_at(collision.other_slot, none).with_item_at(collision.slot, merged)
}

proof fn keeps_growing(
  earlier: Forest,
  later: Forest,
  slots: [Entry?],
  collision: Collision,
  merged: Entry,
  ids: [Size],
  scale: Scale,
) {
  require later.extends(earlier), has_grown_from(earlier, slots, ids, scale)
  require collision.slot < slots.size,
    collision.other_slot < slots.size,
    collision.slot != collision.other_slot
  require is_measured(later, merged, scale), later.groups[merged.id].merge?.zoom == scale.zoom
  require slots[collision.slot] is some(first)
    and slots[collision.other_slot] is some(second)
    and later.groups[merged.id].points
      == later.groups[first.id].points + later.groups[second.id].points

  claim has_grown_from(later, after_merge(slots, collision, merged), ids, scale)

  prove has_grown_from(later, slots, ids, scale)

  after = after_merge(slots, collision, merged)
  prove after[collision.slot] == merged
  prove every id in ids { is_placed(later, after, id) }
}

// Each group that the level started with, or has made, is still in a slot or has been merged.
pub spec fn drops_none(forest: Forest, slots: [Entry?], ids: [Size], earlier_size: Size) -> Bool {
  every id: Size {
    if ids.has(id) or earlier_size <= id < forest.groups.size {
      forest.was_merged(id, earlier_size) or any slot in slots { slot?.id == id }
    }
  }
}

proof fn still_drops_none(
  earlier: Forest,
  later: Forest,
  slots: [Entry?],
  collision: Collision,
  merged: Entry,
  ids: [Size],
  earlier_size: Size,
) {
  require later.extends(earlier), drops_none(earlier, slots, ids, earlier_size)
  require collision.slot < slots.size, collision.other_slot < slots.size
  require earlier_size <= merged.id == earlier.groups.size, later.groups.size == merged.id + 1
  require later.groups[merged.id].merge is some(merge)
    and slots[collision.slot]?.id == merge.first
    and slots[collision.other_slot]?.id == merge.second

  claim drops_none(later, after_merge(slots, collision, merged), ids, earlier_size)
}

proof fn starts_with_the_same_tally(forest: Forest, slots: [Entry?], ids: [Size], point: Int?) {
  require slots.size >= ids.size
  require every at, slot in slots { slot?.id == ids.get(at) }

  claim tally_placed(forest, slots, point) == forest.tally_all(ids, point)

  if slots.size > 0 {
    last = slots.size - 1
    starts_with_the_same_tally(forest, slots[..last], ids[..min(last, ids.size)], point)
  }
}

proof fn tallies_both(forest: Forest, slots: [Entry?], first: Size, second: Size) {
  require first < slots.size, second < slots.size, first != second

  claim if slots[first] is some(a) and slots[second] is some(b) {
    forest.tally(a.id, none) + forest.tally(b.id, none) <= tally_placed(forest, slots, none)
  }

  if max(first, second) < slots.size - 1 {
    tallies_both(forest, slots[..slots.size - 1], first, second)
  }
}

pub proof fn clear_means_apart(forest: Forest, placed: RectTree, scale: Scale) {
  require is_clear(forest, placed, scale)

  claim forest.are_apart(placed.ids(), scale.units_per_pixel)
}

pub proof fn is_listed_once(forest: Forest, placed: RectTree, scale: Scale, id: Size) {
  require is_clear(forest, placed, scale), placed.ids().has(id)

  claim placed.ids().count_of(id) == 1

  // No two slots' rectangles touch.
  clear_means_apart(forest, placed, scale)

  // Two slots with one id would have the same rectangle, and so would touch.
  forest.apart_means_distinct(placed.ids(), scale.units_per_pixel, id)
}

pub proof fn is_found_once(forest: Forest, placed: RectTree, scale: Scale, id: Size, area: Rect) {
  require is_clear(forest, placed, scale), placed.ids().has(id)
  require forest.groups[id].footprint(scale.units_per_pixel).touches(area)

  claim any slot in 0..placed.slots.size {
    placed.is_touching(slot, area) and placed.has_only_at(slot, id)
  }
}
