// The definitions and lemmas for the claims about groups and their points.

part of forest

// Whether this forest has all of an earlier one's groups, unchanged, and has only added merges.
pub spec fn Forest.extends(self, earlier: Forest) -> Bool {
  @groups.size >= earlier.groups.size
    and every id, group in earlier.groups { identical(@groups[id], group) }
    and every id in earlier.groups.size..@groups.size { @groups[id].merge is not none }
}

// Whether each group's badge is what `measure` gives for its count.
pub spec fn Forest.is_measured_by(self, measure: fn(Int) -> Badge) -> Bool {
  @badges.agree_with(measure)
    and every group in @groups { identical(group.badge, measure(group.count)) }
}

pub spec fn Forest.has_all(self, ids: [Size]) -> Bool {
  every id in ids { id < @groups.size }
}

spec fn Forest.can_merge(self, merge: Merge) -> Bool {
  merge.first < @groups.size
    and merge.second < @groups.size
    and @groups[merge.first].count + @groups[merge.second].count <= Size.largest()
}

// How many times a group has a point or, if no point is given, the number on its badge. Merging
// keeps both totals, so one proof serves for the two.
pub spec fn Forest.tally(self, id: Size, point: Int?) -> Int {
  claim result >= 0

  group = @groups.get(id) else return 0
  if point is some(index) { group.points.count_of(index) } else { group.count }
}

pub spec fn Forest.tally_all(self, ids: [Size], point: Int?) -> Int {
  ids.sum(id => @tally(id, point))
}

// These groups have each shown point once and nothing else, and their counts add up to the total.
pub spec fn Forest.is_partition(self, ids: [Size], shown: [Bool]) -> Bool {
  @has_all(ids) and @tally_all(ids, none) == shown.count_of(true) and every point: Int {
    @tally_all(ids, point) == Int(0 <= point < shown.size and shown[point])
  }
}

pub proof fn Forest.keeps_partition(self, earlier: Forest, ids: [Size], shown: [Bool]) {
  require @extends(earlier), earlier.is_partition(ids, shown)

  claim @is_partition(ids, shown)

  prove every point: Int? { @tally_all(ids, point) == earlier.tally_all(ids, point) }
}

// Whether one group has all of another's points.
pub spec fn Forest.includes(self, outer: Size, inner: Size) -> Bool {
  outer < @groups.size
    and inner < @groups.size
    and every point in @groups[inner].points { @groups[outer].points.has(point) }
}

// Whether one of these groups has all of a group's points.
pub spec fn Forest.is_within(self, id: Size, ids: [Size]) -> Bool {
  any other in ids { @includes(other, id) }
}

// Each inner group is wholly inside one of the outer ones.
pub spec fn Forest.nests(self, outer: [Size], inner: [Size]) -> Bool {
  every id in inner { @is_within(id, outer) }
}

// Whether a group is half of one that was made since the forest had `earlier_size` groups.
pub spec fn Forest.was_merged(self, id: Size, earlier_size: Size) -> Bool {
  any later in earlier_size..@groups.size {
    @groups[later].merge is some(merge) and (merge.first == id or merge.second == id)
  }
}

// No two of these groups' badges touch.
pub spec fn Forest.are_apart(self, ids: [Size], units_per_pixel: F64) -> Bool {
  @has_all(ids) and every at, id in ids {
    every other in ids[..at] {
      not @groups[id].footprint(units_per_pixel).touches(@groups[other].footprint(units_per_pixel))
    }
  }
}

// A badge touches itself, so no group can be listed twice.
pub proof fn Forest.apart_means_distinct(self, ids: [Size], units_per_pixel: F64, id: Size) {
  require @are_apart(ids, units_per_pixel)

  claim ids.count_of(id) <= 1
}

// A group is either the one that it started as, or a larger one that was made at this zoom.
pub spec fn Forest.grew_from(self, id: Size, start: Size, zoom: Int) -> Bool {
  @includes(id, start)
    and (id == start
      or (@groups[id].count > @groups[start].count and @groups[id].merge?.zoom == zoom))
}

pub spec fn Forest.all_grew_from(self, outer: [Size], inner: [Size], zoom: Int) -> Bool {
  every id in outer {
    any start in inner { @grew_from(id, start, zoom) }
  }
}

pub proof fn Forest.keeps_growth(self, earlier: Forest, outer: [Size], inner: [Size], zoom: Int) {
  require @extends(earlier), earlier.nests(outer, inner), earlier.all_grew_from(outer, inner, zoom)

  claim @nests(outer, inner) and @all_grew_from(outer, inner, zoom)
}

// A group that has grown doesn't fit in any one group of the level that it grew from.
pub proof fn Forest.outgrows(
  self,
  outer: [Size],
  inner: [Size],
  shown: [Bool],
  id: Size,
  start: Size,
  other: Size,
) {
  require @is_partition(outer, shown), @is_partition(inner, shown)
  require outer.has(id), inner.has(start), inner.has(other)
  require @includes(id, start), @groups[id].count > @groups[start].count

  claim not @includes(other, id)

  if other != start {
    @tallies_both(inner, start, other, @groups[start].points[0])
  } else if @includes(start, id) {
    prove every point in @groups[id].points { @tally(id, point) <= 1 } by {
      @tallies_one(outer, id, point)
    }

    pigeonhole(@groups[id].points, point => point, @groups[start].points)
  }
}

pub proof fn Forest.tallies_one(self, ids: [Size], id: Size, point: Int) {
  require ids.has(id)

  claim @tally(id, point) <= @tally_all(ids, point)
}

proof fn Forest.tallies_both(self, ids: [Size], first: Size, second: Size, point: Int) {
  require ids.has(first), ids.has(second), first != second

  claim @tally(first, point) + @tally(second, point) <= @tally_all(ids, point)

  rest = ids[..ids.size - 1]
  if rest.has(first) and rest.has(second) { @tallies_both(rest, first, second, point) }
}
