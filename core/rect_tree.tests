// A coarse rectangle, so that generated ones often touch, and often cross the date line.
data Patch { x: u8, y: u8, reach: u8 }

fn Patch.rect(self) -> Rect {
  unit = world.size / 256
  reach = Int(@reach) / 4
  Rect {
    left: (@x - reach) * unit,
    top: (@y - reach) * unit,
    right: (@x + reach) * unit,
    bottom: (@y + reach) * unit,
  }
}

fn Patch.entry(self, id: Size) -> Entry {
  unit = world.size / 256
  Entry { id, spot: Spot { x: @x * unit, y: @y * unit }, rect: @rect() }
}

expect RectTree.new([]).touching(Patch { x: 0, y: 0, reach: 255 }.rect()).is_empty()

test "it finds what a look at every slot finds" (last: u8, changes: List<(u8, Patch?, Patch)>) {
  capacity = Int(last) + 1
  var tree = RectTree.new(List.filled(capacity, none))
  var model: List<Rect?> = List.filled(capacity, none)
  for (pick, patch, area) in changes {
    slot = Int(pick) % capacity
    model[slot] = patch.map(new => new.rect())
    tree.set(slot, patch.map(new => new.entry(slot)))

    var expected = List<Size>()
    for at, held in model {
      if held is some(stored) and stored.touches(area.rect()) { expected.push(at) }
    }

    expect tree.touching(area.rect()).sorted() == expected
  }
}

test "it finds the nearest that a look at every slot finds" (changes: List<(u8, Patch?)>) {
  var tree = RectTree.new(List.filled(256, none))
  for (slot, patch) in changes { tree.set(slot, patch.map(new => new.entry(slot))) }

  for slot, held in tree.slots {
    var touching = List<Neighbor>()
    for at, other in tree.slots {
      if at != slot and held is some(a) and other is some(b) and a.rect.touches(b.rect) {
        touching.push(Neighbor { slot: at, squared_distance: a.spot.squared_distance_to(b.spot) })
      }
    }

    found = tree.nearest_touching(slot)
    expect found?.squared_distance == touching.map(neighbor => neighbor.squared_distance).min()
    if found is some(neighbor) { expect touching.has(neighbor) }
  }
}

test "a new tree is the same as one that's filled a slot at a time" (patches: List<Patch?>) {
  entries = patches.map(patch => patch.map(new => new.entry(0)))
  var filled = RectTree.new(List.filled(entries.size, none))
  for slot, entry in entries { filled.set(slot, entry) }
  expect RectTree.new(entries) == filled
}

// Bounds that only grew would still be right, but a crowd of pins would then take quadratic time.
test "emptying a slot shrinks the bounds" {
  small = Patch { x: 9, y: 9, reach: 4 }
  var tree = RectTree.new(List.filled(100, none))
  tree.set(3, small.entry(0))
  tree.set(70, Patch { x: 99, y: 99, reach: 255 }.entry(1))
  tree.set(70, none)
  expect tree.bounds[root] == small.rect()
  expect tree.spot_bounds[root] == rect.around(small.entry(0).spot)
}
