import ./world

// A coarse rectangle, so that generated ones often touch, and often cross the date line.
data Patch { x: u8, y: u8, reach: u8 }

fn Patch.rect(self) -> Rect {
  unit = world.size / 256
  reach = Int(@reach) / 4
  Rect {
    left: (@x - reach) * unit,
    top: (@y - reach) * unit,
    right: (@x + reach) * unit,
    bottom: (@y + reach) * unit,
  }
}

expect RectTree.new(0).touching(Patch { x: 0, y: 0, reach: 255 }.rect()).is_empty()

test "it finds what a look at every slot finds" (last: u8, changes: List<(u8, Patch?, Patch)>) {
  capacity = Int(last) + 1
  var tree = RectTree.new(capacity), model: List<Rect?> = List.filled(capacity, none)
  for (pick, patch, area) in changes {
    slot = Int(pick) % capacity
    model[slot] = patch.map(new => new.rect())
    tree.set(slot, patch.map(new => Entry { id: slot, rect: new.rect() }))

    var expected = List<Size>()
    for at, held in model {
      if held is some(stored) and stored.touches(area.rect()) { expected.push(at) }
    }

    expect tree.touching(area.rect()).sorted() == expected
  }
}

// Bounds that only grew would still be right, but a crowd of pins would then take quadratic time.
test "emptying a slot shrinks the bounds" {
  small = Patch { x: 9, y: 9, reach: 4 }.rect()
  var tree = RectTree.new(100)
  tree.set(3, Entry { id: 0, rect: small })
  tree.set(70, Entry { id: 1, rect: Patch { x: 9, y: 9, reach: 255 }.rect() })
  tree.set(70, none)
  expect tree.bounds[root] == small
}
