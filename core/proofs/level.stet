// The definitions and lemmas for the claims about merging a level.

part of level

spec fn is_measured(forest: Forest, entry: Entry, scale: Scale) -> Bool {
  entry.id < forest.groups.size
    and entry.rect == forest.groups[entry.id].footprint(scale.units_per_pixel)
}

// Each rectangle is its group's badge, and no two of them touch.
pub spec fn is_clear(forest: Forest, placed: RectTree, scale: Scale) -> Bool {
  every at, slot in placed.slots {
    if slot is some(entry) {
      is_measured(forest, entry, scale) and every other in 0..placed.slots.size {
        other == at or not placed.is_touching(other, entry.rect)
      }
    }
  }
}

spec fn entry_count(slots: [Entry?]) -> Int { slots.count(slot => slot is not none) }

spec fn tally_placed(forest: Forest, slots: [Entry?], point: Int?) -> Int {
  slots.sum(slot => if slot is some(entry) { forest.tally(entry.id, point) } else { 0 })
}

proof fn placed_are_unchanged(earlier: Forest, later: Forest, slots: [Entry?]) {
  require later.extends(earlier)
  require every slot in slots {
    if slot is some(entry) { entry.id < earlier.groups.size }
  }

  claim every point: Int? {
    tally_placed(later, slots, point) == tally_placed(earlier, slots, point)
  }
}

proof fn ids_have_the_same_tally(forest: Forest, slots: [Entry?], point: Int?) {
  claim forest.tally_all(slots.filter_map(entry => entry?.id), point)
    == tally_placed(forest, slots, point)
}

spec fn is_placed(forest: Forest, slots: [Entry?], id: Size) -> Bool {
  any slot in slots { slot is some(entry) and forest.includes(entry.id, id) }
}

pub proof fn clear_means_apart(forest: Forest, placed: RectTree, scale: Scale) {
  require is_clear(forest, placed, scale)

  claim forest.are_apart(placed.ids(), scale.units_per_pixel)
}

pub proof fn is_listed_once(forest: Forest, placed: RectTree, scale: Scale, id: Size) {
  require is_clear(forest, placed, scale), placed.ids().has(id)

  claim placed.ids().count_of(id) == 1

  // Two slots with one id would have the same rectangle, and so would touch.
  clear_means_apart(forest, placed, scale)
  forest.apart_means_distinct(placed.ids(), scale.units_per_pixel, id)
}

pub proof fn is_found_once(forest: Forest, placed: RectTree, scale: Scale, id: Size, area: Rect) {
  require is_clear(forest, placed, scale), placed.ids().has(id)
  require forest.groups[id].footprint(scale.units_per_pixel).touches(area)

  claim any slot in 0..placed.slots.size {
    placed.is_touching(slot, area) and placed.has_only_at(slot, id)
  }
}
