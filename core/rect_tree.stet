// A row of slots for rectangles, which can find those that touch an area.
//
// A binary tree keeps the bounds of each run of slots. Unlike a grid it has no cell size, so one
// huge badge among small ones doesn't slow it down. It's right whichever slots are used, and it's
// fast if rectangles that are close on the map are in slots that are close.

part proofs/rect_tree

import ./rect { Rect }

const slots_per_leaf = 8
const root = 1

pub data Entry { id: Size, rect: Rect }

pub type RectTree {
  pub readonly slots: List<Entry?>,
  // The children of node n are 2n and 2n + 1, and the second half of the nodes are the leaves.
  bounds: List<Rect?>,
}
  claim @bounds.size > root and @bounds.size % 2 == 0
  claim @slots.size == @bounds.size / 2 * slots_per_leaf
  claim every slot, entry in @slots {
    rect.covers(@bounds[leaf_of(slot, @bounds.size)], entry?.rect)
  }
  claim every node in root + 1..@bounds.size { rect.covers(@bounds[node / 2], @bounds[node]) }

// Makes an empty tree with at least this many slots.
pub fn RectTree.new(capacity: Size) -> RectTree {
  claim result.slots.size >= capacity
  claim every entry in result.slots { entry is none }

  leaf_count = capacity / slots_per_leaf + 1
  RectTree {
    slots: List.filled(leaf_count * slots_per_leaf, none),
    bounds: List.filled(leaf_count * 2, none),
  }
}

// The entries' ids, in the order of their slots.
pub fn RectTree.ids(self) -> List<Size> {
  claim every slot in @slots {
    if slot is some(entry) { result.has(entry.id) }
  }

  @slots.filter_map(entry => entry?.id)
}

internal fn RectTree.id_at(self, slot: Size) -> Size {
  proved require slot < @slots.size and @slots[slot] is not none

  @slots[slot]?.id else never
}

// Fills a slot, or empties it.
pub fn RectTree.set(edit self, slot: Size, entry: Entry?) {
  require slot < @slots.size

  claim @slots == (old @slots).with_item_at(slot, entry)

  @slots[slot] = entry
  leaf = slot / slots_per_leaf
  var node = @bounds.size / 2 + leaf
  @bounds[node] = bounds_of(@slots[leaf * slots_per_leaf..(leaf + 1) * slots_per_leaf])
  while node > root {
    invariant every other in root + 1..@bounds.size {
      other == node or rect.covers(@bounds[other / 2], @bounds[other])
    }

    node /= 2
    @bounds[node] = rect.union(@bounds[2 * node], @bounds[2 * node + 1])
  }
}

// Empties a slot if its rectangle touches an area, and returns what it held.
internal fn RectTree.remove_if_touching(edit self, slot: Size, area: Rect) -> Entry? {
  proved require slot < @slots.size

  claim if (old self).is_touching(slot, area) {
    result == (old @slots)[slot] and @slots == (old @slots).with_item_at(slot, none)
  } else {
    result is none and identical(self, old self)
  }

  entry = try @slots[slot]
  if not entry.rect.touches(area) { return none }
  @set(slot, none)
  entry
}

fn bounds_of(slots: [Entry?]) -> Rect? {
  claim every entry in slots { rect.covers(result, entry?.rect) }

  var bounds: Rect? = none
  for entry in slots { bounds = rect.union(bounds, entry?.rect) }
  bounds
}

pub fn RectTree.ids_touching(self, area: Rect) -> List<Size> {
  claim every id in result { @ids().has(id) }
  claim every slot: Size, id: Size {
    if @is_touching(slot, area) and @has_only_at(slot, id) { result.count_of(id) == 1 }
  }

  @touching(area).map(slot => @id_at(slot))
}

// The slots whose rectangles touch an area.
pub fn RectTree.touching(self, area: Rect) -> List<Size> {
  claim every slot: Size { result.count_of(slot) == Int(@is_touching(slot, area)) }
  claim every slot in result { @is_touching(slot, area) }

  prove every slot in 0..@slots.size { is_under(leaf_of(slot, @bounds.size), root) } by {
    all_are_under_root(leaf_of(slot, @bounds.size))
  }

  var found = List<Size>()
  @search(root, area, edit found)
  found
}

fn RectTree.search(self, node: Size, area: Rect, edit found: List<Size>) {
  require root <= node < @bounds.size
  decreases u64(node).leading_zeros()  // A child has one more bit than its parent.

  claim every slot: Size {
    found.count_of(slot)
      == (old found).count_of(slot)
        + Int(@is_touching(slot, area) and is_under(leaf_of(slot, @bounds.size), node))
  }

  prove every slot, entry in @slots {
    if is_under(leaf_of(slot, @bounds.size), node) { rect.covers(@bounds[node], entry?.rect) }
  } by {
    ancestor_covers(@bounds, leaf_of(slot, @bounds.size), node)
  }

  prove every lower in root..@bounds.size {
    Int(is_under(lower, node))
      == Int(lower == node) + Int(is_under(lower, 2 * node)) + Int(is_under(lower, 2 * node + 1))
  }

  bounds = @bounds[node] else return
  if not bounds.touches(area) { return }

  leaf = node - @bounds.size / 2
  if leaf < 0 {
    @search(2 * node, area, edit found)
    @search(2 * node + 1, area, edit found)
    return
  }

  for slot in leaf * slots_per_leaf..(leaf + 1) * slots_per_leaf {
    invariant every other: Size {
      found.count_of(other)
        == (old found).count_of(other)
          + Int(@is_touching(other, area) and leaf * slots_per_leaf <= other < slot)
    }

    if @slots[slot] is some(entry) and entry.rect.touches(area) { found.push(slot) }
  }
}
