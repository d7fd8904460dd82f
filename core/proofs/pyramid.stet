// The definitions and lemmas for the claims about a pyramid's levels.

part of pyramid

pub proof fn Pyramid.badges_are_apart(self, zoom: Int) {
  claim @forest.are_apart(
    @level_at(zoom).ids(),
    @levels.scale_at(@nearest_level(zoom)).units_per_pixel,
  )

  level.clear_means_apart(@forest, @level_at(zoom), @levels.scale_at(@nearest_level(zoom)))
}
