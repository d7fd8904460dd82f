// A row of slots for rectangles, which can find those that touch an area.
//
// A binary tree keeps the bounds of each run of slots. Unlike a grid it has no cell size, so one
// huge badge among small ones doesn't slow it down. It's right whichever slots are used, and it's
// fast if rectangles that are close on the map are in slots that are close.

import ./rect { Rect }

const slots_per_leaf = 8
const root = 1

pub data Entry { id: Size, rect: Rect }

pub type RectTree {
  pub readonly slots: List<Entry?>,
  // The children of node n are 2n and 2n + 1, and the second half of the nodes are the leaves.
  bounds: List<Rect?>,
}

// Makes an empty tree with at least this many slots.
pub fn RectTree.new(capacity: Size) -> RectTree {
  leaf_count = capacity / slots_per_leaf + 1
  RectTree {
    slots: List.filled(leaf_count * slots_per_leaf, none),
    bounds: List.filled(leaf_count * 2, none),
  }
}

// The entries' ids, in the order of their slots.
pub fn RectTree.ids(self) -> List<Size> { @slots.filter_map(entry => entry?.id) }

pub fn RectTree.id_at(self, slot: Size) -> Size {
  @slots[slot]?.id else panic("the slot is in use")
}

// Fills a slot, or empties it.
pub fn RectTree.set(edit self, slot: Size, entry: Entry?) {
  @slots[slot] = entry
  leaf = slot / slots_per_leaf
  var node = @bounds.size / 2 + leaf
  @bounds[node] = bounds_of(@slots[leaf * slots_per_leaf..(leaf + 1) * slots_per_leaf])
  while node > root {
    node /= 2
    @bounds[node] = rect.union(@bounds[2 * node], @bounds[2 * node + 1])
  }
}

fn bounds_of(slots: [Entry?]) -> Rect? {
  var bounds: Rect? = none
  for entry in slots { bounds = rect.union(bounds, entry?.rect) }
  bounds
}

pub fn RectTree.ids_touching(self, area: Rect) -> List<Size> {
  @touching(area).map(slot => @id_at(slot))
}

// The slots whose rectangles touch an area.
pub fn RectTree.touching(self, area: Rect) -> List<Size> {
  var found = List<Size>()
  @search(root, area, edit found)
  found
}

fn RectTree.search(self, node: Size, area: Rect, edit found: List<Size>) {
  bounds = @bounds[node] else return
  if not bounds.touches(area) { return }

  leaf = node - @bounds.size / 2
  if leaf < 0 {
    @search(2 * node, area, edit found)
    @search(2 * node + 1, area, edit found)
    return
  }

  for slot in leaf * slots_per_leaf..(leaf + 1) * slots_per_leaf {
    if @slots[slot] is some(entry) and entry.rect.touches(area) { found.push(slot) }
  }
}
