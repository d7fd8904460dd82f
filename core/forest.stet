// Every group that there has been at any level. The first groups are the points themselves, in the
// user's order, and each later one is two earlier ones merged. A group never changes, so levels
// share them, and there are fewer than two for each point however many levels there are.

part proofs/forest

import ./badges { Badges, InvalidBadge }
import ./rect { Badge, Rect }
import ./world { Spot }

// The two groups that a group was made from, and the zoom level at which they collided.
pub data Merge { first: Size, second: Size, zoom: Int }

pub data Group {
  spot: Spot,
  count: Size,
  badge: Badge,
  merge: Merge?,
  points: ProofOnly<List<Int>>,
}

pub fn Group.footprint(self, units_per_pixel: F64) -> Rect {
  rect.footprint(@spot, @badge, units_per_pixel)
}

// A group's id is its index.
pub type Forest { pub readonly groups: List<Group>, badges: Badges }
  claim every group in @groups { group.count == group.points.size > 0 }
  claim every id, group in @groups {
    match group.merge {
      none => group.points == [id]
      some(merge) => merge.first < id
        and merge.second < id
        and group.points == @groups[merge.first].points + @groups[merge.second].points
    }
  }

pub fn Forest.new(spots: [Spot], measure: fn(Int) -> Badge) -> Forest fails InvalidBadge {
  claim if succeeds {
    result.groups.size == spots.size and result.is_measured_by(measure)
  }

  claim if succeeds {
    every id, group in result.groups {
      group.points == [id] and group.merge is none and group.spot == spots[id]
    }
  }

  var kept = Badges.new()
  pin = kept.for_count(1, measure)
  var groups = List<Group>()
  for id, spot in spots {
    groups.push(Group { spot, count: 1, badge: pin, merge: none, points: proof_only([id]) })
  }

  Forest { groups, badges: kept }
}

// Adds the group that a merge makes, at the center of its points, and returns its id.
internal fn Forest.add(edit self, merge: Merge, measure: fn(Int) -> Badge) -> Size
    fails InvalidBadge {
  proved require @can_merge(merge)

  claim @extends(old self)
  claim if succeeds and (old self).is_measured_by(measure) { @is_measured_by(measure) }
  claim if succeeds { result == old @groups.size and @groups.size == result + 1 }
  claim if succeeds { @groups[result].merge == merge }
  claim if succeeds {
    @groups[result].points == @groups[merge.first].points + @groups[merge.second].points
  }

  badge = @badges.for_count(@merged_count(merge), measure)
  @groups.push(@merged_group(merge, badge))
  @groups.size - 1
}

// These two are apart from `add` because a claim can't prove a guard in code that takes `measure`,
// which is compiled again for each caller.
fn Forest.merged_count(self, merge: Merge) -> Size {
  proved require @can_merge(merge)

  @groups[merge.first].count + @groups[merge.second].count
}

fn Forest.merged_group(self, merge: Merge, badge: Badge) -> Group {
  proved require @can_merge(merge)

  first = @groups[merge.first]
  second = @groups[merge.second]
  spot = world.center_of_mass(first.spot, first.count, second.spot, second.count)
  points: ProofOnly<List<Int>> = proof_only(first.points + second.points)
  Group { spot, count: @merged_count(merge), badge, merge, points }
}

// For each group that has been merged since the forest had `earlier_size` groups, the one that it's
// now in. That's one step, however many merges it took.
pub fn Forest.merged_since(self, earlier_size: Size) -> Map<Size, Size> {
  require earlier_size <= @groups.size

  claim every id: Size { result.has(id) == @was_merged(id, earlier_size) }
  claim every id, holder in result {
    earlier_size <= holder and @includes(holder, id) and not result.has(holder)
  }

  var holders = Map<Size, Size>()
  for id in reverse earlier_size..@groups.size {
    invariant every half, holder in holders {
      id <= holder and @includes(holder, half) and not holders.has(holder)
    }

    if @groups[id].merge is some(merge) {
      holder = holders.get(id) else id
      holders[merge.first] = holder
      holders[merge.second] = holder
    }
  }

  holders
}

// The indexes of a group's points, in rising order.
pub fn Forest.points_of(self, id: Size) -> List<Int> {
  require id < @groups.size

  claim result.size == @groups[id].count
  claim every point in result { 0 <= point < @groups.size }
  claim every point: Int { result.count_of(point) == @groups[id].points.count_of(point) }

  // This doesn't recurse, since a crowd that's merged one pin at a time is as deep as it's large.
  var points = List<Int>(), waiting: List<Size> = [id]
  group_count = 2 * @groups[id].count - 1  // Its pins, and the merges that joined them
  for visited in 0..group_count {
    invariant @has_all(waiting)
    invariant points.size + @tally_all(waiting, none) == @groups[id].count
    invariant every point: Int {
      points.count_of(point) + @tally_all(waiting, point) == @tally(id, point)
    }

    invariant visited + 2 * @tally_all(waiting, none) - waiting.size == group_count

    next = waiting.pop() else never
    if @groups[next].merge is some(merge) {
      waiting.push(merge.first)
      waiting.push(merge.second)
    } else {
      points.push(next)
    }
  }

  points.sort()
  points
}
