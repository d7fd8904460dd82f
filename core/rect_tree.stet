// A row of slots for rectangles, which can find those that touch an area, or just the nearest.
//
// A binary tree keeps the bounds of each run of slots. Unlike a grid it has no cell size, so one
// huge badge among small ones doesn't slow it down. It's right whichever slots are used, and it's
// fast if rectangles that are close on the map are in slots that are close.

part proofs/rect_tree

import ./rect { Rect }
import ./world { Spot }

const slots_per_leaf = 8
const root = 1

// This is more than any squared distance on the map.
const out_of_reach = i128.max_value()

// Distances are measured between the entries' spots.
pub data Entry { id: Size, spot: Spot, rect: Rect }

pub data Neighbor { slot: Size, squared_distance: i128 }

pub type RectTree {
  pub readonly slots: List<Entry?>,
  // The children of node n are 2n and 2n + 1, and the second half of the nodes are the leaves.
  bounds: List<Rect?>,
  // The bounds of just the spots. In a crowd, where all the rectangles overlap, only these can tell
  // what's near.
  spot_bounds: List<Rect?>,
}
  claim are_set_alike(@bounds, @spot_bounds)
  claim @bounds.size > root and @bounds.size % 2 == 0
  claim @slots.size == @bounds.size / 2 * slots_per_leaf
  claim every slot, entry in @slots {
    rect.covers(@bounds[leaf_of(slot, @bounds.size)], entry?.rect)
  }
  claim every node in root + 1..@bounds.size { rect.covers(@bounds[node / 2], @bounds[node]) }

// Makes a tree that starts with these slots. Any others are empty.
pub fn RectTree.new(take first_slots: List<Entry?>) -> RectTree {
  claim result.slots.size >= first_slots.size
  claim every slot, entry in result.slots { entry == (first_slots.get(slot) else none) }

  leaf_count = first_slots.size / slots_per_leaf + 1
  var slots = first_slots
  slots.grow_to(leaf_count * slots_per_leaf, none)

  var bounds: List<Rect?> = List.filled(leaf_count * 2, none), spot_bounds = copy bounds
  for leaf in 0..leaf_count {
    invariant every slot in 0..leaf * slots_per_leaf {
      rect.covers(bounds[leaf_of(slot, bounds.size)], slots[slot]?.rect)
    }

    run = slots[leaf * slots_per_leaf..(leaf + 1) * slots_per_leaf]
    bounds[leaf_count + leaf] = bounds_of(run)
    spot_bounds[leaf_count + leaf] = spot_bounds_of(run)
  }

  for node in reverse root..leaf_count {
    invariant every child in 2 * node..bounds.size { rect.covers(bounds[child / 2], bounds[child]) }

    bounds[node] = rect.union(bounds[2 * node], bounds[2 * node + 1])
    spot_bounds[node] = rect.union(spot_bounds[2 * node], spot_bounds[2 * node + 1])
  }

  RectTree { slots, bounds, spot_bounds }
}

// The entries' ids, in the order of their slots.
pub fn RectTree.ids(self) -> List<Size> {
  claim every slot in @slots {
    if slot is some(entry) { result.has(entry.id) }
  }

  @slots.filter_map(entry => entry?.id)
}

internal fn RectTree.id_at(self, slot: Size) -> Size {
  proved require slot < @slots.size and @slots[slot] is not none

  @slots[slot]?.id else never
}

// Fills a slot, or empties it.
pub fn RectTree.set(edit self, slot: Size, entry: Entry?) {
  require slot < @slots.size

  claim @slots == (old @slots).with_item_at(slot, entry)

  @slots[slot] = entry
  leaf = slot / slots_per_leaf
  var node = @bounds.size / 2 + leaf
  run = @slots[leaf * slots_per_leaf..(leaf + 1) * slots_per_leaf]
  @bounds[node] = bounds_of(run)
  @spot_bounds[node] = spot_bounds_of(run)
  while node > root {
    invariant every other in root + 1..@bounds.size {
      other == node or rect.covers(@bounds[other / 2], @bounds[other])
    }

    node /= 2
    @bounds[node] = rect.union(@bounds[2 * node], @bounds[2 * node + 1])
    @spot_bounds[node] = rect.union(@spot_bounds[2 * node], @spot_bounds[2 * node + 1])
  }
}

fn bounds_of(slots: [Entry?]) -> Rect? {
  claim every entry in slots { rect.covers(result, entry?.rect) }
  claim (result is none) == slots.all(entry => entry is none)

  var bounds: Rect? = none
  for entry in slots { bounds = rect.union(bounds, entry?.rect) }
  bounds
}

fn spot_bounds_of(slots: [Entry?]) -> Rect? {
  claim (result is none) == slots.all(entry => entry is none)

  var bounds: Rect? = none
  for entry in slots {
    bounds = rect.union(bounds, entry.map(held => rect.around(held.spot)))
  }

  bounds
}

pub fn RectTree.ids_touching(self, area: Rect) -> List<Size> {
  claim every id in result { @ids().has(id) }
  claim every slot: Size, id: Size {
    if @is_touching(slot, area) and @has_only_at(slot, id) { result.count_of(id) == 1 }
  }

  @touching(area).map(slot => @id_at(slot))
}

// The slots whose rectangles touch an area.
pub fn RectTree.touching(self, area: Rect) -> List<Size> {
  claim every slot: Size { result.count_of(slot) == Int(@is_touching(slot, area)) }
  claim every slot in result { @is_touching(slot, area) }

  prove every slot in 0..@slots.size { is_under(leaf_of(slot, @bounds.size), root) } by {
    all_are_under_root(leaf_of(slot, @bounds.size))
  }

  var found = List<Size>()
  @search(root, area, edit found)
  found
}

fn RectTree.search(self, node: Size, area: Rect, edit found: List<Size>) {
  require root <= node < @bounds.size
  decreases u64(node).leading_zeros()  // A child has one more bit than its parent.

  claim every slot: Size {
    found.count_of(slot)
      == (old found).count_of(slot)
        + Int(@is_touching(slot, area) and is_under(leaf_of(slot, @bounds.size), node))
  }

  prove every slot, entry in @slots {
    if is_under(leaf_of(slot, @bounds.size), node) { rect.covers(@bounds[node], entry?.rect) }
  } by {
    ancestor_covers(@bounds, leaf_of(slot, @bounds.size), node)
  }

  prove every lower in root..@bounds.size {
    Int(is_under(lower, node))
      == Int(lower == node) + Int(is_under(lower, 2 * node)) + Int(is_under(lower, 2 * node + 1))
  }

  bounds = @bounds[node] else return
  if not bounds.touches(area) { return }

  leaf = node - @bounds.size / 2
  if leaf < 0 {
    @search(2 * node, area, edit found)
    @search(2 * node + 1, area, edit found)
    return
  }

  for slot in leaf * slots_per_leaf..(leaf + 1) * slots_per_leaf {
    invariant every other: Size {
      found.count_of(other)
        == (old found).count_of(other)
          + Int(@is_touching(other, area) and leaf * slots_per_leaf <= other < slot)
    }

    if @slots[slot] is some(entry) and entry.rect.touches(area) { found.push(slot) }
  }
}

// The nearest of the other entries that touch the one in a slot.
pub fn RectTree.nearest_touching(self, slot: Size) -> Neighbor? {
  require slot < @slots.size

  claim if result is some(neighbor) {
    @collides(slot, neighbor.slot)
  } else {
    every other: Size { not @collides(slot, other) }
  }

  prove every other in 0..@slots.size { is_under(leaf_of(other, @bounds.size), root) } by {
    all_are_under_root(leaf_of(other, @bounds.size))
  }

  entry = try @slots[slot]
  var nearest: Neighbor? = none
  @search_nearer(root, slot, entry, edit nearest)
  nearest
}

fn RectTree.search_nearer(self, node: Size, own_slot: Size, entry: Entry, edit nearest: Neighbor?) {
  require root <= node < @bounds.size
  decreases u64(node).leading_zeros()

  claim nearest == old nearest
    or (nearest is some(found) and found.slot != own_slot and @is_touching(found.slot, entry.rect))

  claim if nearest is none {
    every slot: Size {
      slot == own_slot or not @is_touching_under(node, slot, entry.rect)
    }
  }

  prove every lower in root..@bounds.size {
    is_under(lower, node)
      == (lower == node or is_under(lower, 2 * node) or is_under(lower, 2 * node + 1))
  }

  leaf = node - @bounds.size / 2
  if leaf < 0 {
    // What's found under the nearer child usually rules out the other.
    var near: Size = 2 * node, far: Size = 2 * node + 1
    var near_gap = @least_gap(near, entry), far_gap = @least_gap(far, entry)
    if far_gap < near_gap {
      swap(edit near, edit far)
      swap(edit near_gap, edit far_gap)
    }

    if is_nearer(near_gap, nearest) { @search_nearer(near, own_slot, entry, edit nearest) }
    if is_nearer(far_gap, nearest) { @search_nearer(far, own_slot, entry, edit nearest) }
    return
  }

  for slot in leaf * slots_per_leaf..(leaf + 1) * slots_per_leaf {
    if slot != own_slot and @slots[slot] is some(other) and other.rect.touches(entry.rect) {
      squared_distance = entry.spot.squared_distance_to(other.spot)
      if is_nearer(squared_distance, nearest) { nearest = Neighbor { slot, squared_distance } }
    }
  }
}

// Nothing under a node that touches an entry has a squared distance from it that's less than this.
fn RectTree.least_gap(self, node: Size, entry: Entry) -> i128 {
  require root <= node < @bounds.size

  claim result < out_of_reach or every slot: Size { not @is_touching_under(node, slot, entry.rect) }

  prove every slot, held in @slots {
    if is_under(leaf_of(slot, @bounds.size), node) { rect.covers(@bounds[node], held?.rect) }
  } by {
    ancestor_covers(@bounds, leaf_of(slot, @bounds.size), node)
  }

  bounds = @bounds[node] else return out_of_reach
  if not bounds.touches(entry.rect) { return out_of_reach }
  spots = @spot_bounds[node] else never
  spots.squared_distance_to(entry.spot)
}

fn is_nearer(squared_distance: i128, than: Neighbor?) -> Bool {
  squared_distance < (than?.squared_distance else out_of_reach)
}
