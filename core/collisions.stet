// A queue of the collisions between a tree's entries, which gives the closest first.
//
// A crowd has too many collisions to list, so an entry only queues the one with its nearest
// neighbor. If that neighbor has been merged away when its turn comes, it queues another.

part proofs/collisions

import ./rect_tree { RectTree }

pub data Collision { slot: Size, other_slot: Size, other_id: Size, squared_distance: i128 }

pub type Collisions { queue: Heap<Collision> }

pub fn Collisions.new(tree: RectTree) -> Collisions {
  claim result.fits(tree) and result.misses_none(tree, none)

  var collisions = Collisions { queue: Heap() }
  for slot in 0..tree.slots.size {
    invariant every done: Size, other: Size {
      if done < slot and tree.collides(done, other) { collisions.has(done) }
    }

    collisions.add(tree, slot)
  }

  collisions
}

// Queues a slot's nearest collision, if it has any.
pub fn Collisions.add(edit self, tree: RectTree, slot: Size) {
  require slot < tree.slots.size

  claim if (old self).fits(tree) { @fits(tree) }
  claim every other: Size {
    if (old self).has(other) { @has(other) }
  }

  claim every other: Size {
    if tree.collides(slot, other) { @has(slot) }
  }

  claim @stale_count(tree) == (old self).stale_count(tree)

  nearest = tree.nearest_touching(slot) else return
  collision = Collision {
    slot,
    other_slot: nearest.slot,
    other_id: tree.id_at(nearest.slot),
    squared_distance: nearest.squared_distance,
  }

  @queue.push(collision, comes_first)
}

// Takes the closest collision out. The caller has to empty its other slot, and to `add` its own
// slot again once that has the merged entry.
internal fn Collisions.pop(edit self, tree: RectTree) -> Collision? {
  proved require @fits(tree) and @misses_none(tree, none)

  claim @fits(tree) and @misses_none(tree, result?.slot)
  claim if result is some(collision) {
    collision.fits(tree) and collision.is_current(tree)
  } else {
    every slot: Size, other: Size { not tree.collides(slot, other) }
  }

  // A stale collision is replaced by a current one, so each takes one pass at most. With a plain
  // `loop`, `stet add` would warn users that it may not end.
  pass_limit = @queue.size + 1
  for pass in 0..pass_limit {
    invariant @fits(tree) and @misses_none(tree, none)
    invariant pass + @stale_count(tree) < pass_limit

    collision = try @queue.pop(comes_first)
    if collision.is_current(tree) { return collision }
    @add(tree, collision.slot)
  }

  never
}

// A collision goes stale when either of its entries is merged away.
pub fn Collision.is_current(self, tree: RectTree) -> Bool {
  tree.slots.get(@slot) is some(some(_))
    and tree.slots.get(@other_slot) is some(some(other))
    and other.id == @other_id
}

// Ties go by slot, which depends on where the points are and not on the order they were given in.
fn comes_first(a: Collision, b: Collision) -> Bool {
  (a.squared_distance, a.slot) < (b.squared_distance, b.slot)
}
