// The definitions and lemmas for the claims about the tree.

part of rect_tree

pub spec fn RectTree.is_touching(self, slot: Int, area: Rect) -> Bool {
  0 <= slot < @slots.size and @slots[slot] is some(entry) and entry.rect.touches(area)
}

// Whether two different slots have rectangles that touch.
pub spec fn RectTree.collides(self, slot: Size, other: Size) -> Bool {
  slot != other
    and slot < @slots.size
    and @slots[slot] is some(entry)
    and @is_touching(other, entry.rect)
}

spec fn RectTree.is_touching_under(self, node: Int, slot: Int, area: Rect) -> Bool {
  @is_touching(slot, area) and is_under(leaf_of(slot, @bounds.size), node)
}

spec fn are_set_alike(bounds: [Rect?], spot_bounds: [Rect?]) -> Bool {
  spot_bounds.size == bounds.size
    and every node in 0..bounds.size { (bounds[node] is none) == (spot_bounds[node] is none) }
}

spec fn leaf_of(slot: Int, node_count: Int) -> Int { node_count / 2 + slot / slots_per_leaf }

// A node counts as being under itself.
spec fn is_under(lower: Int, upper: Int) -> Bool {
  claim if result { lower == upper or lower >= 2 * upper }

  lower == upper or (lower > root and is_under(lower / 2, upper))
}

proof fn all_are_under_root(node: Int) {
  require node >= root

  claim is_under(node, root)

  if node > root { all_are_under_root(node / 2) }
}

proof fn ancestor_covers(bounds: [Rect?], lower: Int, upper: Int) {
  require root <= lower < bounds.size, root <= upper < bounds.size
  require every node in root + 1..bounds.size { rect.covers(bounds[node / 2], bounds[node]) }

  claim if is_under(lower, upper) { rect.covers(bounds[upper], bounds[lower]) }

  if lower > root { ancestor_covers(bounds, lower / 2, upper) }
}

// Whether an id is in this slot, and in no other.
pub spec fn RectTree.has_only_at(self, slot: Int, id: Size) -> Bool {
  every at, entry in @slots { (entry?.id == id) == (at == slot) }
}
