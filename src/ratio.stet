// Fractions for claims to use. They're never reduced, so compare them with `is_equal_to`.

pub spec data Ratio { top: Int, bottom: Int } where bottom > 0

pub spec fn Ratio.is_equal_to(self, other: Ratio) -> Bool {
  @top * other.bottom == other.top * @bottom
}

pub spec fn Ratio.is_at_most(self, other: Ratio) -> Bool {
  @top * other.bottom <= other.top * @bottom
}

pub spec fn Ratio.plus(self, other: Ratio) -> Ratio {
  Ratio { top: @top * other.bottom + other.top * @bottom, bottom: @bottom * other.bottom }
}

pub spec fn Ratio.times(self, other: Ratio) -> Ratio {
  Ratio { top: @top * other.top, bottom: @bottom * other.bottom }
}

pub proof fn equality_passes_on(a: Ratio, b: Ratio, c: Ratio) {
  require a.is_equal_to(b), b.is_equal_to(c)
  claim a.is_equal_to(c)
}

pub proof fn products_are_equal(a: Ratio, b: Ratio, like_a: Ratio, like_b: Ratio) {
  require a.is_equal_to(like_a), b.is_equal_to(like_b)
  claim a.times(b).is_equal_to(like_a.times(like_b))
}

// Ratios that can be written with the same bottom add up as their tops do.
pub proof fn tops_add_up(sum: Ratio, a: Ratio, b: Ratio, a_top: Int, b_top: Int, bottom: Int) {
  require bottom > 0, sum.is_equal_to(a.plus(b))
  require a.is_equal_to(Ratio { top: a_top, bottom }), b.is_equal_to(Ratio { top: b_top, bottom })
  claim sum.is_equal_to(Ratio { top: a_top + b_top, bottom })
}
