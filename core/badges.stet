// The badge for each count. Measuring one may be slow, so each is kept.

import ./rect { Badge }

pub data InvalidBadge { count: Size }

pub type Badges { by_count: Map<Size, Badge> }

pub fn Badges.new() -> Badges { Badges { by_count: Map() } }

// Whether each badge that's kept is what `measure` gives for its count.
pub spec fn Badges.agree_with(self, measure: fn(Int) -> Badge) -> Bool {
  every count, badge in @by_count { identical(badge, measure(count)) }
}

pub fn Badges.for_count(edit self, count: Size, measure: fn(Int) -> Badge) -> Badge
    fails InvalidBadge {
  claim if succeeds and (old self).agree_with(measure) {
    @agree_with(measure) and identical(result, measure(count))
  }

  badge = @by_count.get_or_insert_by(count, () => measure(count))
  if not badge.is_valid() { fail InvalidBadge { count } }
  badge
}
