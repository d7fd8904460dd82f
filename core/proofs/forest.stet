// The definitions and lemmas for the claims about groups and their points.

part of forest

// Whether this forest has all of an earlier one's groups, unchanged, and has only added merges.
pub spec fn Forest.extends(self, earlier: Forest) -> Bool {
  @groups.size >= earlier.groups.size
    and every id, group in earlier.groups { identical(@groups[id], group) }
    and every id in earlier.groups.size..@groups.size { @groups[id].merge is not none }
}

// Whether each group's badge is what `measure` gives for its count.
pub spec fn Forest.is_measured_by(self, measure: fn(Int) -> Badge) -> Bool {
  @badges.agree_with(measure)
    and every group in @groups { identical(group.badge, measure(group.count)) }
}

pub spec fn Forest.has_all(self, ids: [Size]) -> Bool {
  every id in ids { id < @groups.size }
}

spec fn Forest.can_merge(self, merge: Merge) -> Bool {
  merge.first < @groups.size
    and merge.second < @groups.size
    and @groups[merge.first].count + @groups[merge.second].count <= Size.largest()
}

// How many times a group has a point or, if no point is given, the number on its badge. Merging
// keeps both totals, so one proof serves for the two.
pub spec fn Forest.tally(self, id: Size, point: Int?) -> Int {
  claim result >= 0

  group = @groups.get(id) else return 0
  if point is some(index) { group.points.count_of(index) } else { group.count }
}

pub spec fn Forest.tally_all(self, ids: [Size], point: Int?) -> Int {
  ids.sum(id => @tally(id, point))
}

// These groups have each point once and nothing else, and their counts add up to the total.
pub spec fn Forest.is_partition(self, ids: [Size], total: Int) -> Bool {
  @has_all(ids)
    and @tally_all(ids, none) == total
    and every point: Int { @tally_all(ids, point) == Int(0 <= point < total) }
}

pub proof fn Forest.pins_are_a_partition(self, ids: [Size]) {
  require ids.size <= @groups.size
  require every at, id in ids { id == at and @groups[at].points == [at] }

  claim @is_partition(ids, ids.size)

  if ids.size > 0 { @pins_are_a_partition(ids[..ids.size - 1]) }
}

pub proof fn Forest.keeps_partition(self, earlier: Forest, ids: [Size], total: Int) {
  require @extends(earlier), earlier.is_partition(ids, total)

  claim @is_partition(ids, total)
}

// Whether one group has all of another's points.
pub spec fn Forest.includes(self, outer: Size, inner: Size) -> Bool {
  outer < @groups.size
    and inner < @groups.size
    and every point in @groups[inner].points { @groups[outer].points.has(point) }
}

// Each inner group is wholly inside one of the outer ones.
pub spec fn Forest.nests(self, outer: [Size], inner: [Size]) -> Bool {
  every id in inner {
    any other in outer { @includes(other, id) }
  }
}

// No two of these groups' badges touch.
pub spec fn Forest.are_apart(self, ids: [Size], units_per_pixel: F64) -> Bool {
  @has_all(ids) and every at, id in ids {
    every other in ids[..at] {
      not @groups[id].footprint(units_per_pixel).touches(@groups[other].footprint(units_per_pixel))
    }
  }
}

// A badge touches itself, so no group can be listed twice.
pub proof fn Forest.apart_means_distinct(self, ids: [Size], units_per_pixel: F64, id: Size) {
  require @are_apart(ids, units_per_pixel)

  claim ids.count_of(id) <= 1
}
