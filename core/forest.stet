// Every group that there has been at any level. The first groups are the points themselves, in the
// user's order, and each later one is two earlier ones merged. A group never changes, so levels
// share them, and there are fewer than two for each point however many levels there are.

import ./rect { Badge, Rect }
import ./world { Spot }

// The two groups that a group was made from, and the zoom level at which they collided.
pub data Merge { first: Size, second: Size, zoom: Int }

pub data Group { spot: Spot, count: Size, badge: Badge, merge: Merge? }

pub fn Group.footprint(self, units_per_pixel: F64) -> Rect {
  rect.footprint(@spot, @badge, units_per_pixel)
}

// A group's id is its index.
pub type Forest { pub readonly groups: List<Group> }

pub fn Forest.new(spots: [Spot], pin: Badge) -> Forest {
  claim result.groups.size == spots.size

  Forest { groups: spots.map(spot => Group { spot, count: 1, badge: pin, merge: none }) }
}

// Adds the group that a merge makes, at the center of its points, and returns its id.
pub fn Forest.add<E>(edit self, merge: Merge, measure: fn(Size) -> Badge fails E) -> Size fails E {
  claim @extends(old self)
  claim if succeeds { result == old @groups.size and @groups.size == result + 1 }

  first = @groups[merge.first]
  second = @groups[merge.second]
  count = first.count + second.count
  spot = world.center_of(first.spot, first.count, second.spot, second.count)
  @groups.push(Group { spot, count, badge: measure(count), merge })
  @groups.size - 1
}

// The indexes of a group's points, in rising order.
pub fn Forest.points_of(self, id: Size) -> List<Int> {
  // This doesn't recurse, since a crowd that's merged one pin at a time is as deep as it's large.
  var points = List<Int>(), waiting: List<Size> = [id]
  while waiting.pop() is some(next) {
    if @groups[next].merge is some(merge) {
      waiting.push(merge.first)
      waiting.push(merge.second)
    } else {
      points.push(next)
    }
  }

  points.sort()
  points
}

// Whether this forest has all of an earlier one's groups, unchanged.
pub spec fn Forest.extends(self, earlier: Forest) -> Bool {
  @groups.size >= earlier.groups.size
    and every id, group in earlier.groups { identical(@groups[id], group) }
}
