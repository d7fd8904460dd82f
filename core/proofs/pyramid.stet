// The definitions and lemmas for the claims about a pyramid's levels.

part of pyramid

spec fn is_next_out(forest: Forest, outer: RectTree, inner: RectTree, zoom: Int) -> Bool {
  forest.nests(outer.ids(), inner.ids()) and forest.all_grew_from(outer.ids(), inner.ids(), zoom)
}

// Each of these groups is a pin, or was made at this zoom.
spec fn were_made_at(forest: Forest, ids: [Size], zoom: Int) -> Bool {
  every id in ids {
    id < forest.groups.size and (forest.groups[id].merge?.zoom else zoom) == zoom
  }
}

// Whether looking a group up leads to a marker of the level that has all of its points.
spec fn leads_into(forest: Forest, holders: Map<Size, Size>, id: Size, outer: RectTree) -> Bool {
  holder = holders.get(id) else id
  outer.ids().has(holder) and forest.includes(holder, id)
}

// Each shown pin leads into the first level, and each level's markers lead into the next one out.
spec fn lead_outward(
  forest: Forest,
  shown: [Bool],
  placed: [RectTree],
  merged_into: [Map<Size, Size>],
) -> Bool {
  merged_into.size == placed.size and every depth in 0..placed.size {
    every id: Size {
      if is_merged_from(shown, placed, depth, id) {
        leads_into(forest, merged_into[depth], id, placed[depth])
      }
    }
  }
}

// Whether a group is one of those that the level at some depth starts with.
spec fn is_merged_from(shown: [Bool], placed: [RectTree], depth: Int, id: Size) -> Bool {
  if 0 < depth <= placed.size {
    placed[depth - 1].ids().has(id)
  } else {
    id < shown.size and shown[id]
  }
}

proof fn still_lead_outward(
  earlier: Forest,
  later: Forest,
  shown: [Bool],
  placed: [RectTree],
  merged_into: [Map<Size, Size>],
  ids: [Size],
  tree: RectTree,
  holders: Map<Size, Size>,
) {
  require later.extends(earlier), lead_outward(earlier, shown, placed, merged_into)
  require earlier.has_all(ids)
  require every id: Size {
    if is_merged_from(shown, placed, placed.size, id) { ids.has(id) }
  }

  require level.drops_none(later, tree.slots, ids, earlier.groups.size)
  require every id: Size { holders.has(id) == later.was_merged(id, earlier.groups.size) }
  require every id, holder in holders {
    earlier.groups.size <= holder and later.includes(holder, id) and not holders.has(holder)
  }

  claim lead_outward(later, shown, placed + [tree], merged_into + [holders])

  prove every id in ids { leads_into(later, holders, id, tree) }
}

pub proof fn Pyramid.lists_no_hidden_pin(self, zoom: Int) {
  claim every id in @level_at(zoom).ids() { @has(id) }

  prove every id in @level_at(zoom).ids() { @has(id) } by {
    @forest.tallies_one(@level_at(zoom).ids(), id, id)
  }
}

pub proof fn Pyramid.badges_are_apart(self, zoom: Int) {
  claim @forest.are_apart(
    @level_at(zoom).ids(),
    @levels.scale_at(@nearest_level(zoom)).units_per_pixel,
  )

  level.clear_means_apart(@forest, @level_at(zoom), @levels.scale_at(@nearest_level(zoom)))
}

// The zoom at which a group was made. A pin counts as made at max_zoom.
pub spec fn Pyramid.made_at(self, id: Size) -> Int {
  if @forest.groups.get(id) is some(group) and group.merge is some(merge) {
    merge.zoom
  } else {
    @levels.max_zoom
  }
}

// A group's points are together at the zoom where it was made and further out, and nowhere else.
pub proof fn Pyramid.splits_past_where_made(self, zoom: Int, id: Size, other_zoom: Int) {
  require @level_at(zoom).ids().has(id)

  claim @nearest_level(zoom) <= @made_at(id) <= @levels.max_zoom
  claim @forest.is_within(id, @level_at(other_zoom).ids())
    == (@nearest_level(other_zoom) <= @made_at(id))

  @first_appears_where_made(@levels.max_zoom - @nearest_level(zoom), id)
  made = @levels.max_zoom - @made_at(id)
  other = @levels.max_zoom - @nearest_level(other_zoom)
  if other >= made {
    @stays_together(id, made, other)
  } else {
    @is_apart_further_in(made, id)

    // If they were together any further in, they'd still be together there.
    @stays_together(id, other, made - 1)
  }
}

proof fn Pyramid.first_appears_where_made(self, depth: Int, id: Size) {
  require 0 <= depth < @placed.size, @placed[depth].ids().has(id)

  claim 0 <= @levels.max_zoom - @made_at(id) <= depth
    and @placed[@levels.max_zoom - @made_at(id)].ids().has(id)

  if depth > 0 and @placed[depth - 1].ids().has(id) { @first_appears_where_made(depth - 1, id) }
}

proof fn Pyramid.stays_together(self, id: Size, inner: Int, outer: Int) {
  require 0 <= inner <= outer < @placed.size

  claim if @forest.is_within(id, @placed[inner].ids()) {
    @forest.is_within(id, @placed[outer].ids())
  }

  if outer > inner { @stays_together(id, inner, outer - 1) }
}

proof fn Pyramid.is_apart_further_in(self, depth: Int, id: Size) {
  require 0 < depth < @placed.size, @placed[depth].ids().has(id)
  require @made_at(id) == @levels.max_zoom - depth

  claim not @forest.is_within(id, @placed[depth - 1].ids())

  inner = @placed[depth - 1].ids()
  if inner.has(id) {
    @first_appears_where_made(depth - 1, id)
  } else if inner.first_where(start => @forest.grew_from(id, start, @levels.max_zoom - depth))
      is some(start) {
    prove every other in inner { not @forest.includes(other, id) } by {
      @forest.outgrows(@placed[depth].ids(), inner, @shown, id, start, other)
    }
  }
}
