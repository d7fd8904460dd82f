// The definitions for the claims about the queue.

part of collisions

pub spec fn Collision.fits(self, tree: RectTree) -> Bool {
  @slot < tree.slots.size and @other_slot < tree.slots.size and @slot != @other_slot
}

pub spec fn Collisions.fits(self, tree: RectTree) -> Bool {
  every collision in @queue.items() { collision.fits(tree) }
}

pub spec fn Collisions.has(self, slot: Size) -> Bool {
  any collision in @queue.items() { collision.slot == slot }
}

// Of any two slots that collide, one is in the queue, or is the one that's being merged into.
pub spec fn Collisions.misses_none(self, tree: RectTree, merging: Size?) -> Bool {
  every a: Size, b: Size {
    if tree.collides(a, b) { @has(a) or @has(b) or a == merging or b == merging }
  }
}

spec fn Collisions.stale_count(self, tree: RectTree) -> Int {
  @queue.items().sum(collision => Int(not collision.is_current(tree)))
}
